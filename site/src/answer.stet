// The second bubble, which shows how the face answers back.
import ./geometry { Point }
import ./performance
import ./portrait { SaidBy }
import ./reply { Mood }
import ./studio
import ./syllable { Pitch, Syllable }
import ./words { Words }

live reply = performance.score.reply()

pub view Answer() {
  <div class="bar">
    <h2><span class="step">"3"</span>"It talks back"</h2>
    <div class="bar" role="group" aria-label="Its tone">
      <MoodButton mood={none} label="Contrary"/>
      <MoodButton mood={:question} label="Question"/>
      <MoodButton mood={:complaint} label="Complaint"/>
    </div>
  </div>
  <div class="mount bubble answer" data-mood={performance.score.mood.name}>
    <svg id="melody" viewBox="0 0 800 130" role="img" aria-label="The tune of the reply">
      for i, curve in melody_of(@reply) key i {
        <path
          class="ink piece"
          class.heard={performance.reply_index == i}
          data-vowel={@reply[i].sound.vowel.name}
          d={curve}
        />
      }
      <text class="big-mark" x="750" y="100">{performance.score.mood.mark}</text>
    </svg>
    <SaidBy seat={performance.scene.answerer}>
      <Words
        id="reply"
        syllables={@reply}
        heard={performance.reply_index}
        mark={performance.score.mood.mark}
      />
    </SaidBy>
  </div>
}

view MoodButton(mood: Mood?, label: Str) {
  <button aria-pressed={studio.turn.mood == mood} on.click={performance.choose_mood(mood)}>
    {label}
  </button>
}

// A path through each syllable's three notes, with time running to the right.
fn melody_of(syllables: [Syllable]) -> List<Text> {
  total = syllables.sum(syllable => Int(syllable.length))
  var curves = List<Text>(), time = 0
  for syllable in syllables {
    first = place_note(time, total, syllable.tune.first)
    middle = place_note(time + syllable.length / 2, total, syllable.tune.middle)
    last = place_note(time + syllable.length, total, syllable.tune.last)
    pull = middle * 2.0 - (first + last) / 2.0
    curves.push("M{first.x} {first.y}Q{pull.x} {pull.y} {last.x} {last.y}")
    time += syllable.length
  }

  curves
}

fn place_note(time: Int, total: Int, pitch: Pitch) -> Point {
  Point { x: F64(40 + 660 * time / total), y: F64(118 - pitch) }
}
