"""What the scripts share: a real Chromium that shows the built page, and ways to use the page."""
import contextlib
import functools
import http.server
import json
import os
import shutil
import signal
import subprocess
import sys
import tempfile
import threading

# Every page gets these, and then the script's own helpers.
PAGE_HELPERS = """
const frame = () => new Promise(requestAnimationFrame)
const sleep = ms => new Promise(resolve => setTimeout(resolve, ms))
const find = selector => document.querySelector(selector)
const all = selector => [...document.querySelectorAll(selector)]
const button = label => all("button").find(it => (it.ariaLabel ?? it.textContent) === label)
const press = label => button(label).click()

// It doesn't count on frames, since a hidden tab has none.
async function until(condition) {
  while (!condition()) await sleep(10)
}

function placesOn(paper, points) {
  const toScreen = find(paper).getScreenCTM()
  return points.map(([x, y]) => new DOMPoint(x, y).matrixTransform(toScreen)).map(it => [it.x, it.y])
}
"""


def run_check(check, helpers, seconds=300):
    """Calls check(browser) on a first visit to the built page, and gives up after `seconds`."""
    program = find_or_skip()
    signal.alarm(seconds)
    with tempfile.TemporaryDirectory(ignore_cleanup_errors=True) as profile:
        browser = Chromium(program, profile, helpers)
        try:
            browser.open_first_visit()
            check(browser)
        finally:
            browser.close()


def find_or_skip():
    program = os.environ.get("CHROME_PATH") or os.environ.get("CHROME") or shutil.which("chromium")
    if not program:
        with open(os.environ["SKIP_FILE"], "w") as reason:
            reason.write("Chromium isn't installed.")
        sys.exit()
    return program


def serve(folder):
    handler = functools.partial(http.server.SimpleHTTPRequestHandler, directory=folder)
    server = http.server.ThreadingHTTPServer(("127.0.0.1", 0), handler)
    threading.Thread(target=server.serve_forever, daemon=True).start()
    return f"http://127.0.0.1:{server.server_port}/"


class Chromium:
    """Speaks the DevTools protocol, which Chromium reads from file 3 and writes to file 4."""

    def __init__(self, program, profile, helpers):
        flags = ["--headless", "--no-sandbox", "--remote-debugging-pipe", "--mute-audio"]
        shell = ["sh", "-c", 'exec "$@" 3<&0 4>&1 >/dev/null 2>&1', "sh"]
        self.command = [*shell, program, *flags, f"--user-data-dir={profile}"]
        self.helpers = helpers
        self.url = None
        self.start()

    def start(self):
        self.process = subprocess.Popen(self.command, stdin=subprocess.PIPE, stdout=subprocess.PIPE)
        self.session = {}

    def read_until(self, is_wanted):
        while True:
            text = bytearray()
            while (byte := self.process.stdout.read(1)) not in (b"\0", b""):
                text += byte
            if is_wanted(message := json.loads(text)):
                return message

    def send(self, method, **params):
        message = {"id": 1, "method": method, "params": params, **self.session}
        self.process.stdin.write(json.dumps(message).encode() + b"\0")
        self.process.stdin.flush()

    def call(self, method, **params):
        self.send(method, **params)
        return self.read_until(lambda message: "id" in message)["result"]

    def open_first_visit(self):
        # Each server is a new site to the browser, for which nothing is saved.
        self.url = serve(os.environ["SITE"])
        self.open_tab()

    def open_tab(self):
        target = self.call("Target.createTarget", url="about:blank")
        self.session = self.call("Target.attachToTarget", flatten=True, **target)
        screen = {"width": 1280, "height": 800, "deviceScaleFactor": 1, "mobile": False}
        self.call("Emulation.setDeviceMetricsOverride", **screen)
        self.call("Page.enable")
        self.call("Page.navigate", url=self.url)
        self.read_until(lambda message: message.get("method") == "Page.loadEventFired")
        self.run(PAGE_HELPERS + self.helpers)
        self.run("until(() => find('#face .stroke'))")

    def close_tab(self):
        self.call("Page.close")
        self.session = {}

    def run(self, script):
        options = {"awaitPromise": True, "returnByValue": True, "userGesture": True}
        answer = self.call("Runtime.evaluate", expression=script, **options)
        assert "exceptionDetails" not in answer, answer
        return answer["result"].get("value")

    def press(self, *labels):
        self.run(f"{json.dumps(labels)}.forEach(press)")

    def places_on(self, paper, points):
        """Turns points in a paper's own units into places on the screen."""
        return self.run(f"placesOn({paper!r}, {json.dumps(points)})")

    def mouse(self, event, place, is_held):
        button = "left" if is_held or event != "mouseMoved" else "none"
        options = {"x": place[0], "y": place[1], "button": button, "buttons": int(is_held)}
        self.call("Input.dispatchMouseEvent", type=event, clickCount=1, **options)

    def begin_line(self, places):
        """Presses at the first place and drags through the rest, without letting go."""
        self.mouse("mousePressed", places[0], is_held=True)
        for place in places[1:]:
            self.mouse("mouseMoved", place, is_held=True)

    def drag(self, places):
        self.begin_line(places)
        self.mouse("mouseReleased", places[-1], is_held=False)

    def draw(self, paper, points):
        self.drag(self.places_on(paper, points))

    def kill(self):
        """Ends each of this browser's processes with no chance to save, as a crash would."""
        self.session = {}
        for process in self.call("SystemInfo.getProcessInfo")["processInfo"]:
            with contextlib.suppress(ProcessLookupError):
                os.kill(process["id"], signal.SIGKILL)
        self.process.wait()

    def close(self):
        self.process.terminate()
        self.process.wait()
