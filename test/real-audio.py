#!/usr/bin/env python3
"""Checks the built page's lips against Chromium's real audio clock, which page tests fake.

It presses "Say it!", and then keeps pausing the audio. Each time, the mouth has to be open if and
only if there's sound at that point of the buffer that the page is playing. Because the clock is
paused for each look, a slow machine only takes fewer of them.
"""
import functools
import http.server
import json
import os
import shutil
import signal
import subprocess
import tempfile
import threading

WATCH = """(async () => {
  const frame = () => new Promise(requestAnimationFrame)
  while (!document.querySelector(".say")) await frame()

  const { node, when } = await new Promise(resolve => {
    const start = AudioBufferSourceNode.prototype.start
    AudioBufferSourceNode.prototype.start = function (when) {
      start.call(this, when)
      resolve({ node: this, when })
    }
    document.querySelector(".say").click()
  })

  const { context, buffer } = node
  const looks = []
  while (context.currentTime < when + buffer.duration) {
    await context.suspend()
    for (let i = 0; i < 3; i++) await frame()
    const ms = Math.max(Math.trunc(1000 * (context.currentTime - when - context.outputLatency)), 0)
    looks.push({ ms, is_open: document.querySelector(".inside") !== null })
    await context.resume()
    await new Promise(resolve => setTimeout(resolve, 60))
  }

  const loud = new Set()
  buffer.getChannelData(0).forEach((sample, i) => {
    if (sample !== 0) loud.add(Math.floor(1000 * i / buffer.sampleRate))
  })
  return { looks, loud: [...loud] }
})()"""


class Chromium:
    """Speaks the DevTools protocol, which Chromium reads from file 3 and writes to file 4."""

    def __init__(self, program, profile):
        flags = ["--headless", "--no-sandbox", "--remote-debugging-pipe", "--mute-audio"]
        command = ["sh", "-c", 'exec "$@" 3<&0 4>&1 >/dev/null 2>&1', "sh", program, *flags]
        self.process = subprocess.Popen(
            [*command, f"--user-data-dir={profile}"], stdin=subprocess.PIPE, stdout=subprocess.PIPE
        )
        self.session = {}

    def read_until(self, is_wanted):
        while True:
            text = bytearray()
            while (byte := self.process.stdout.read(1)) not in (b"\0", b""):
                text += byte
            if is_wanted(message := json.loads(text)):
                return message

    def send(self, method, **params):
        message = {"id": 1, "method": method, "params": params, **self.session}
        self.process.stdin.write(json.dumps(message).encode() + b"\0")
        self.process.stdin.flush()

    def call(self, method, **params):
        self.send(method, **params)
        return self.read_until(lambda message: "id" in message)["result"]

    def open(self, url):
        target = self.call("Target.createTarget", url="about:blank")
        self.session = self.call("Target.attachToTarget", flatten=True, **target)
        self.call("Page.enable")
        self.call("Page.navigate", url=url)
        self.read_until(lambda message: message.get("method") == "Page.loadEventFired")

    def run(self, script):
        options = {"awaitPromise": True, "returnByValue": True, "userGesture": True}
        answer = self.call("Runtime.evaluate", expression=script, **options)
        assert "exceptionDetails" not in answer, answer
        return answer["result"].get("value")

    def close(self):
        self.process.terminate()
        self.process.wait()


def serve(folder):
    handler = functools.partial(http.server.SimpleHTTPRequestHandler, directory=folder)
    server = http.server.ThreadingHTTPServer(("127.0.0.1", 0), handler)
    threading.Thread(target=server.serve_forever, daemon=True).start()
    return f"http://127.0.0.1:{server.server_port}/"


def is_within_speech(ms, loud):
    # A p, a t or a k begins with up to 35 ms of silence, which is part of its syllable.
    return any(ms - gap in loud for gap in range(40)) and any(ms + gap in loud for gap in range(40))


def main():
    program = os.environ.get("CHROME_PATH") or os.environ.get("CHROME") or shutil.which("chromium")
    if not program:
        with open(os.environ["SKIP_FILE"], "w") as reason:
            reason.write("Chromium isn't installed.")
        return

    signal.alarm(120)
    with tempfile.TemporaryDirectory(ignore_cleanup_errors=True) as profile:
        browser = Chromium(program, profile)
        try:
            browser.open(serve(os.environ["SITE"]))
            seen = browser.run(WATCH)
        finally:
            browser.close()

    looks, loud = seen["looks"], set(seen["loud"])
    wrong = [look for look in looks if look["is_open"] != is_within_speech(look["ms"], loud)]
    assert any(look["is_open"] for look in looks), "The mouth never opened."
    assert not wrong, f"The lips and the sound disagree: {wrong}"
    print(f"The lips agreed with the sound all {len(looks)} times.")


if __name__ == "__main__":
    main()
