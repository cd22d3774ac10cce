"""Opens the built page in Chromium, for the scripts that need more than a page test can do."""
import contextlib, functools, http.server, json, os, shutil, signal, subprocess, tempfile, threading


class Chromium:
    """Speaks the DevTools protocol over the pipes that Chromium expects as files 3 and 4."""

    def __init__(self, profile, address, flags):
        program = os.environ.get("CHROME_PATH") or shutil.which("chromium")
        self.process = subprocess.Popen(
            ["sh", "-c", 'exec "$@" 3<&0 4>&1 >/dev/null 2>&1', "sh", program, "--headless",
             "--no-sandbox", "--remote-debugging-pipe", f"--user-data-dir={profile}", *flags],
            stdin=subprocess.PIPE, stdout=subprocess.PIPE)
        self.address = address
        self.tab = None

    def wait_for(self, is_wanted):
        while True:
            message = json.loads(b"".join(iter(self.read_byte, b"\0")))
            if is_wanted(message):
                return message

    def read_byte(self):
        byte = self.process.stdout.read(1)
        assert byte, "Chromium has stopped"
        return byte

    def call(self, method, **params):
        request = {"id": 1, "method": method, "params": params, **self.session}
        self.process.stdin.write(json.dumps(request).encode() + b"\0")
        self.process.stdin.flush()
        reply = self.wait_for(lambda message: "id" in message)
        assert "result" in reply, reply
        return reply["result"]

    def visit(self, setup, touch_screen=None):
        """Opens the page in a new tab, which runs `setup` first. A touch screen is given by its size."""
        self.session = {}
        if self.tab:
            self.call("Target.closeTarget", **self.tab)
        self.tab = self.call("Target.createTarget", url="about:blank")
        self.session = self.call("Target.attachToTarget", flatten=True, **self.tab)
        self.call("Page.enable")
        self.call("Page.addScriptToEvaluateOnNewDocument", source=setup)
        if touch_screen:
            width, height = touch_screen
            self.call("Emulation.setDeviceMetricsOverride",
                      width=width, height=height, deviceScaleFactor=1, mobile=True)
            self.call("Emulation.setTouchEmulationEnabled", enabled=True, maxTouchPoints=5)
        self.call("Page.navigate", url=self.address)
        self.wait_for(lambda message: message.get("method") == "Page.loadEventFired")

    def evaluate(self, code):
        reply = self.call("Runtime.evaluate", expression=code, awaitPromise=True, returnByValue=True)
        assert "exceptionDetails" not in reply, reply
        return reply["result"].get("value")

    def wait_until(self, condition):
        is_met = self.evaluate(f"""(async () => {{
          for (let tries = 0; tries < 1000; tries++) {{
            if ({condition}) return true
            await new Promise(done => setTimeout(done, 20))
          }}
        }})()""")
        assert is_met, f"`{condition}` never came true"

    def wait_for_frames(self, count):
        for _ in range(count):
            self.evaluate("new Promise(requestAnimationFrame)")


@contextlib.contextmanager
def open_browser(seconds, flags=()):
    """Serves the built page, and ends the script if it takes longer than `seconds`."""
    signal.alarm(seconds)
    files = functools.partial(http.server.SimpleHTTPRequestHandler, directory=os.environ["SITE"])
    server = http.server.ThreadingHTTPServer(("127.0.0.1", 0), files)
    threading.Thread(target=server.serve_forever, daemon=True).start()
    with tempfile.TemporaryDirectory(ignore_cleanup_errors=True) as profile:
        browser = Chromium(profile, f"http://127.0.0.1:{server.server_port}/", flags)

        # Chromium ends when its pipes are closed.
        with browser.process:
            yield browser
