// The timetable of one line and its reply. The voice and the lips both work from it, which is what
// keeps them together. Times are in milliseconds from its start.
import ./reply { Mood, reply_to }
import ./syllable { MouthShape, Syllable }

const first_breath = 150
const pause_for_effect = 700
const last_look = 600

pub data Cue { start: Int, syllable: Syllable }

pub fn Cue.end(self) -> Int { @start + @syllable.length }

pub fn Cue.covers(self, time: Int) -> Bool {
  // These are the same milliseconds that the soundtrack gives to the syllable.
  claim result == (0 <= time - @start < @syllable.length)

  @start <= time < @end()
}

// The first half of the cues say the line, and the second half answer it.
pub type Score { pub readonly cues: List<Cue>, pub readonly mood: Mood }
  claim every cue in @cues { cue.start >= 0 }
  // No two syllables are ever said at once.
  claim every later in 0..@cues.size {
    every earlier in 0..later { @cues[earlier].end() <= @cues[later].start }
  }
  // However a score is made, its reply keeps the number and the order of the syllables.
  claim @cues.size % 2 == 0 and every i in 0..@cues.size / 2 {
    @cues[@cues.size / 2 + i].syllable.sound == @cues[i].syllable.sound
  }

pub fn Score.new(said: [Syllable], mood: Mood) -> Score {
  claim result.cues.size == 2 * said.size and result.mood == mood
  claim every i in 0..said.size { result.cues[i].syllable == said[i] }
  claim every i in 0..said.size {
    result.cues[said.size + i].syllable == reply_to(said, mood)[i]
  }

  var cues = List<Cue>(), start = first_breath
  for i, syllable in said + reply_to(said, mood) {
    if i == said.size { start += pause_for_effect }
    cues.push(Cue { start, syllable })
    start += syllable.length
  }

  Score { cues, mood }
}

// The position of the reply's first cue, which is also the number of syllables in each half.
pub fn Score.reply_start(self) -> Int { @cues.size / 2 }

pub fn Score.line_cues(self) -> [Cue] { @cues[..@reply_start()] }
pub fn Score.reply_cues(self) -> [Cue] { @cues[@reply_start()..] }

// The position of the cue that's being said, or none in a silence.
pub fn Score.index_at(self, time: Int) -> Int? {
  claim every i in 0..@cues.size { (result == i) == @cues[i].covers(time) }

  @cues.find_where(cue => cue.covers(time))
}

pub fn Score.shape_at(self, time: Int) -> MouthShape? {
  // A syllable has its one shape for as long as it lasts, and in a silence there's no shape.
  claim every cue in @cues {
    if cue.covers(time) { result == cue.syllable.sound.vowel.shape }
  }

  claim (result is none) == not any cue in @cues { cue.covers(time) }

  @cues[try @index_at(time)].syllable.sound.vowel.shape
}

// The face pulls its expression as soon as the line is over, while it thinks of its answer.
pub fn Score.is_replying(self, time: Int) -> Bool {
  claim every i, cue in @cues {
    if 0 <= time - cue.start < cue.syllable.length { result == (i >= @cues.size / 2) }
  }

  @line_cues().all(cue => cue.end() <= time)
}

pub fn Score.length(self) -> Int {
  // The curtain never falls on a syllable.
  claim every cue in @cues { cue.end() <= result }

  if @cues.is_empty() { 0 } else { @last_sound() + last_look }
}

pub fn Score.last_sound(self) -> Int {
  claim every cue in @cues { cue.end() <= result }

  ending = @cues.last() else return 0
  ending.end()
}

pub fn Score.reply(self) -> List<Syllable> { @reply_cues().map(cue => cue.syllable) }

// The second bubble is given just the reply that's in the score.
pub proof fn shows_the_whole_reply(said: [Syllable], mood: Mood) {
  claim Score(said, mood).reply() == reply_to(said, mood)
}
