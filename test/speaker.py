#!/usr/bin/env python3
"""Records what the built page really plays, which the page tests' fake speaker can't.

The page is given an offline audio context, so that nothing here depends on timing.
"""
import functools, http.server, json, os, shutil, signal, subprocess, tempfile, threading

SETUP = """
localStorage.clear()
const winter = { end: { place: { x: 2000, y: 1300 }, heading: 0 }, leaves: 0, trail: [] }
localStorage.checkpoint = JSON.stringify({ seed: 7, seasons: Array(7).fill(winter) })
window.AudioContext = function () { return window.audio = new OfflineAudioContext(1, 40000, 8000) }

window.choose = async label => {
  const find = () => [...document.querySelectorAll("button")].find(it => it.textContent == label)
  while (!find()) await new Promise(done => setTimeout(done, 20))
  find().click()
}

window.pressM = () => document.activeElement.dispatchEvent(
  new KeyboardEvent("keydown", { key: "m", code: "KeyM", bubbles: true, cancelable: true }))

// Takes wing, takes these steps half a second into the tune, and says which seconds have sound.
window.record = async steps => {
  await choose("Continue from winter 7")
  await choose("Take wing")
  audio.suspend(0.5).then(steps).then(() => audio.resume())
  const samples = (await audio.startRendering()).getChannelData(0)
  return [0, 1, 2, 3].map(second => samples.slice(8000 * second, 8000 * (second + 1)).some(Boolean))
}
"""

CASES = [
    ("", [True, True, True, True]),
    ("pressM()", [True, False, False, False]),
    ("pressM(); pressM()", [True, False, False, False]),
    ("pressM(); pressM(); await choose('Skip'); await choose('Fly again')", [True] * 4),
]


class Chromium:
    """Speaks the DevTools protocol over the pipes that Chromium expects as files 3 and 4."""

    def __init__(self, profile):
        program = os.environ.get("CHROME_PATH") or shutil.which("chromium")
        self.process = subprocess.Popen(
            ["sh", "-c", 'exec "$@" 3<&0 4>&1 >/dev/null 2>&1', "sh", program, "--headless",
             "--no-sandbox", "--remote-debugging-pipe", f"--user-data-dir={profile}"],
            stdin=subprocess.PIPE, stdout=subprocess.PIPE)
        self.session = {}
        page = self.call("Target.createTarget", url="about:blank")
        self.session = self.call("Target.attachToTarget", flatten=True, **page)
        self.call("Page.enable")

    def wait_for(self, is_wanted):
        while True:
            message = json.loads(b"".join(iter(self.read_byte, b"\0")))
            if is_wanted(message):
                return message

    def read_byte(self):
        byte = self.process.stdout.read(1)
        assert byte, "Chromium has stopped"
        return byte

    def call(self, method, **params):
        request = {"id": 1, "method": method, "params": params, **self.session}
        self.process.stdin.write(json.dumps(request).encode() + b"\0")
        self.process.stdin.flush()
        return self.wait_for(lambda message: "id" in message)["result"]

    def visit(self, url):
        self.call("Page.navigate", url=url)
        self.wait_for(lambda message: message.get("method") == "Page.loadEventFired")

    def evaluate(self, code):
        reply = self.call("Runtime.evaluate", expression=code, awaitPromise=True, returnByValue=True)
        assert "exceptionDetails" not in reply, reply
        return reply["result"].get("value")


def main():
    signal.alarm(120)
    files = functools.partial(http.server.SimpleHTTPRequestHandler, directory=os.environ["SITE"])
    server = http.server.ThreadingHTTPServer(("127.0.0.1", 0), files)
    threading.Thread(target=server.serve_forever, daemon=True).start()
    with tempfile.TemporaryDirectory(ignore_cleanup_errors=True) as profile:
        browser = Chromium(profile)

        # Chromium ends when its pipes are closed.
        with browser.process:
            browser.call("Page.addScriptToEvaluateOnNewDocument", source=SETUP)
            for steps, expected in CASES:
                browser.visit(f"http://127.0.0.1:{server.server_port}/")
                heard = browser.evaluate(f"record(async () => {{ {steps} }})")
                assert heard == expected, f"after `{steps}`, the seconds with sound were {heard}"


if __name__ == "__main__":
    main()
