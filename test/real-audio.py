#!/usr/bin/env python3
"""Checks the built page's lips against Chromium's real audio, which page tests fake.

It draws a line with every vowel, has it said, and keeps pausing the audio. Each time, the mouth has
to be open if and only if there's sound at that point of the buffer that the page is playing, and
have the shape of the vowel that's measured there. Because the clock is paused for each look, a slow
machine only takes fewer of them.

Then it checks that the buffer, and nothing else, reaches the output on time, until "Shush!". That
part is never paused, since a pause can make Chromium's output slip behind its clock.
"""
import cmath
import math

from chromium import run_check

# The two lowest resonances of a deep voice's ah, oh, ee, oo and eh, in hertz.
RESONANCES = {
    "gape": (670, 1040),
    "round": (420, 720),
    "grin": (255, 2000),
    "pucker": (270, 670),
    "ajar": (490, 1600),
}

WIRETAP = """
const shape = () => find(".inside")?.dataset.shape ?? null

let tap, onStart
const { connect } = AudioNode.prototype
AudioNode.prototype.connect = function (target) {
  tap ??= new AnalyserNode(this.context, { fftSize: 256 })
  if (target === this.context.destination) connect.call(this, tap)
  return connect.apply(this, arguments)
}

const { start } = AudioBufferSourceNode.prototype
AudioBufferSourceNode.prototype.start = function (when) {
  start.apply(this, arguments)
  onStart?.({ context: this.context, buffer: this.buffer, when })
}

function latestOutput() {
  const samples = new Float32Array(256)
  tap?.getFloatTimeDomainData(samples)
  return [...samples]
}

const contentsOf = buffer => ({ rate: buffer.sampleRate, samples: [...buffer.getChannelData(0)] })
const startBy = label => new Promise(resolve => { onStart = resolve; press(label) })

async function watch(label, latency) {
  const { context, buffer, when } = await startBy(label)
  if (latency) Object.defineProperty(context, "outputLatency", { value: latency })
  const looks = []
  while (context.currentTime < when + buffer.duration + context.outputLatency) {
    await context.suspend()
    for (let i = 0; i < 3; i++) await frame()
    const ms = Math.max(Math.trunc(1000 * (context.currentTime - when - context.outputLatency)), 0)
    looks.push({ ms, shape: shape() })
    await context.resume()
    await sleep(60)
  }

  return { looks, ...contentsOf(buffer) }
}

async function interrupt() {
  const { context } = await startBy("Question")
  const listenFor = async seconds => {
    const end = context.currentTime + seconds
    while (context.currentTime < end) await sleep(10)
  }

  await listenFor(0.3)
  const { buffer, when } = await startBy("Complaint")
  let playing
  do {
    await listenFor(0.3)
    const from = context.currentTime - when
    playing = { from, output: latestOutput(), to: context.currentTime - when }
  } while (!playing.output.some(Boolean) && playing.to < buffer.duration)

  if (playing.to < buffer.duration) press("Shush!")
  await listenFor(0.1)
  await frame()
  return { playing, shushed: { shape: shape(), output: latestOutput() }, ...contentsOf(buffer) }
}

// Keeps the audio asleep until the page has been shushed, or has begun to mime.
async function startsAfterGivingUp(isShushed) {
  const { context } = tap
  await context.suspend()
  let wake, hasStarted = false
  context.resume = () => new Promise(resolve => { wake = resolve })
  startBy("Question").then(() => { hasStarted = true })
  await frame()
  if (isShushed) press("Shush!")
  else while (!shape()) await frame()
  delete context.resume
  wake(await context.resume())
  await sleep(200)
  return hasStarted
}
"""


def draw_four_loops(browser):
    def point_at(step):
        angle = math.tau * step / 24
        return 800 * (0.1 + step / 192 + 0.053 * math.sin(angle)), 330 * (0.5 + 0.17 * math.cos(angle))

    browser.draw("#speech", [point_at(step) for step in range(96)])


def lowest_resonances(wave, rate):
    """Fits a filter to the wave by linear prediction, and finds that filter's first two peaks."""
    wave = [
        (wave[i] - 0.98 * wave[i - 1]) * math.sin(math.pi * i / len(wave)) ** 2
        for i in range(1, len(wave))
    ]
    # It takes this many weights to part the two resonances of oh, which are close.
    likeness = [sum(a * b for a, b in zip(wave, wave[lag:])) for lag in range(37)]
    weights, error = [1.0], likeness[0]
    for order in range(1, len(likeness)):
        reflection = -sum(weight * likeness[order - i] for i, weight in enumerate(weights)) / error
        weights = [a + reflection * b for a, b in zip([*weights, 0], [0, *reversed(weights)])]
        error *= 1 - reflection**2

    def damping(hertz):
        turn = cmath.exp(-1j * math.tau * hertz / rate)
        return abs(sum(weight * turn**i for i, weight in enumerate(weights)))

    return [f for f in range(150, 3000, 10) if damping(f - 10) > damping(f) < damping(f + 10)][:2]


class Recording:
    """What an ear could tell from the samples, knowing nothing of the score."""

    def __init__(self, samples, rate):
        self.samples, self.rate = samples, rate
        self.loud = {1000 * i // rate for i, sample in enumerate(samples) if sample}

        # A syllable fades to nothing, and the next one starts from nothing.
        ends = [ms + 1 for ms in sorted(self.loud) if not any(self.around(ms + 1))]
        self.shapes = {end: self.shape_of(self.between(end - 110, end - 30)) for end in ends}

    def around(self, ms):
        at = ms * self.rate // 1000
        return self.samples[at - 1 : at + 1]

    def between(self, start, end):
        return self.samples[start * self.rate // 1000 : end * self.rate // 1000]

    def shape_of(self, wave):
        heard = [math.log(hertz) for hertz in lowest_resonances(wave, self.rate)]
        return min(RESONANCES, key=lambda it: math.dist(heard, [*map(math.log, RESONANCES[it])]))

    def shape_at(self, ms):
        # A p, a t or a k begins with up to 35 ms of silence, which is part of its syllable.
        if all(any(ms + way * gap in self.loud for gap in range(40)) for way in (-1, 1)):
            return next(shape for end, shape in self.shapes.items() if end > ms)


def check_performance(browser, button, latency):
    """Returns the shape that the mouth had at each look."""
    seen = browser.run(f"watch({button!r}, {latency})")
    sound = Recording(seen["samples"], seen["rate"])
    assert [*sound.shapes.values()] == 2 * [*RESONANCES], f"The vowels are wrong: {sound.shapes}"
    for look in seen["looks"]:
        ms, shown, heard = look["ms"], look["shape"], sound.shape_at(look["ms"])
        assert shown == heard, f"At {ms} ms the mouth was {shown}, and the sound was {heard}."
    return [look["shape"] for look in seen["looks"]]


def check_output(browser):
    seen = browser.run("interrupt()")
    output, shushed = seen["playing"]["output"], seen["shushed"]
    assert any(output), "Nothing reached the output."

    # The clock moves on after each block of 128 samples has been made.
    first, last = (round(seen["playing"][edge] * seen["rate"]) for edge in ("from", "to"))
    due = [seen["samples"][end - len(output) : end] for end in range(first, last + 129, 128)]
    assert any(math.dist(output, it) < 0.001 for it in due), "The output wasn't the soundtrack."
    assert not shushed["shape"] and not any(shushed["output"]), "Shush! didn't stop it."


def check_page(browser):
    draw_four_loops(browser)

    # A deep voice has its overtones close together, which makes its resonances easy to find.
    browser.run("startBy('Giant').then(() => null)")
    shapes = check_performance(browser, "Question", latency=0)

    # Wireless headphones are about this late.
    shapes += check_performance(browser, "Complaint", latency=0.25)
    assert set(shapes) == {None, *RESONANCES}, f"The mouth was only ever {set(shapes)}."

    check_output(browser)
    assert not browser.run("startsAfterGivingUp(true)"), "A late sound started after Shush!"
    assert not browser.run("startsAfterGivingUp(false)"), "A late sound started during the mime."
    print(f"The lips agreed with the sound all {len(shapes)} times.")


if __name__ == "__main__":
    run_check(check_page, WIRETAP)
