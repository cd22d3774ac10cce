"""JavaScript that the scripts run before the page loads."""

# The page then gets a frame only when a script gives it one, so pictures can be compared exactly.
STEPPING = """
const sleep = time => new Promise(done => setTimeout(done, time))

let waiting = [], now = 0
window.requestAnimationFrame = wake => waiting.push(wake)

// Each frame is a quarter of a day.
window.pass = async count => {
  for (let i = 0; i < count; i++) {
    now += 250
    for (const wake of waiting.splice(0)) wake(now)
    await sleep(0)
  }
}

window.choose = async selector => {
  while (!document.querySelector(selector)) await sleep(20)
  document.querySelector(selector).click()
  await sleep(0)
}
"""


def saved_life(winters):
    """Leaves just a save of this many summers, if any. Each froze where it thaws on June 23."""
    if winters == 0:
        return "localStorage.clear()\n"
    return f"""
localStorage.clear()
const winter = {{ end: {{ place: {{ x: 2000, y: 1300 }}, heading: 0 }}, leaves: 0, trail: [] }}
localStorage.checkpoint = JSON.stringify({{ seed: 7, seasons: Array({winters}).fill(winter) }})
"""
