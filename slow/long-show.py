#!/usr/bin/env python3
"""Plays six lines that each use a whole breath, on Chromium's real audio. It takes four minutes.

    stet build && SITE=site/tmp/site slow/long-show.py

The show has to start within 2 seconds, and leave 0.5 to 1.5 seconds of silence after each reply.
On every frame, a mouth has to be open if and only if there's sound, and has to be the right face's.
"""
import json
import os
import sys

sys.path.insert(0, os.path.join(os.path.dirname(__file__), "..", "test"))
from chromium import run_check

HELPERS = """
const tracks = []
const { start } = AudioBufferSourceNode.prototype
AudioBufferSourceNode.prototype.start = function (when) {
  start.apply(this, arguments)
  tracks.push({ context: this.context, buffer: this.buffer, when, at: performance.now() })
}

// The runs of sound in a track, in seconds. It has two, the line and the reply.
function speechesOf({ buffer, when }) {
  const runs = []
  buffer.getChannelData(0).forEach((sample, i) => {
    if (!sample) return
    const time = when + i / buffer.sampleRate
    if (!runs.length || time - runs.at(-1)[1] > 0.3) runs.push([time, time])
    runs.at(-1)[1] = time
  })

  return runs
}

// A message is handled once a frame has been drawn, so it sees what that frame showed.
const drawn = () => new Promise(resolve => requestAnimationFrame(() => {
  const channel = new MessageChannel(), { context } = tracks.at(-1) ?? {}
  const time = context ? context.currentTime - context.outputLatency : 0
  channel.port1.onmessage = () => resolve(time)
  channel.port2.postMessage(null)
}))

async function watchShow() {
  tracks.length = 0
  const pressedAt = performance.now(), looks = []
  press("Play it all")
  await frame()
  while (button("Shush!")) {
    const time = await drawn()
    looks.push([time, all(".cast > :has(.inside)").map(it => Number(it.dataset.seat))])
  }

  return { delay: (tracks[0].at - pressedAt) / 1000, speeches: tracks.flatMap(speechesOf), looks }
}
"""

# Sweeps are the fewest syllables for a breath, and a fine zigzag is the most, and slowest to record.
SWEEPS = [(50 + i % 2 * 700, 40 + 20 * i) for i in range(9)]
ZIGZAG = [(40 + abs(10 * i % 1400 - 700), 100 + i % 2 * 25) for i in range(200)]

# The first breath of a line, and the notice that the speaker is given.
LEAD_IN = 0.2

# A consonant can begin with 35 ms of silence, and the lips change only once a frame.
SLACK = 0.1


def check_page(browser):
    browser.press("Add a friend")
    for i, line in enumerate([ZIGZAG, SWEEPS, SWEEPS, SWEEPS, SWEEPS, ZIGZAG]):
        if i > 0:
            browser.press("Add a line")
        browser.draw("#speech", line)
        browser.press("Shush!")

    show = browser.run("watchShow()")
    speeches = show["speeches"]
    silences = [round(speeches[i + 1][0] - speeches[i][1], 2) for i in range(1, 11, 2)]
    print(f"It began after {show['delay'] + LEAD_IN:.2f} s. The silences were {json.dumps(silences)}.")
    assert len(speeches) == 12 and show["delay"] + LEAD_IN < 2
    assert all(0.5 <= silence <= 1.5 for silence in silences)

    talkers, watched = [0, 1, 1, 0] * 3, set()
    for time, mouths in show["looks"]:
        if any(abs(time - edge) < SLACK for speech in speeches for edge in speech):
            continue
        heard = [i for i, (start, end) in enumerate(speeches) if start < time < end]
        assert mouths == [talkers[i] for i in heard], f"At {time} s, the open mouths were {mouths}."
        watched.update(heard)
    assert len(watched) == 12
    print(f"The lips agreed with the sound for all {len(show['looks'])} frames.")


if __name__ == "__main__":
    run_check(check_page, HELPERS, seconds=600)
