// A child draws a face and a line of speech. The face says the line, and then answers back.
import icons { Icon }
import widgets/dialog
import widgets/shortcuts
import widgets/toasts
import ./answer { Answer }
import ./bubble { Bubble }
import ./controls { Controls }
import ./easel { Easel }
import ./performance
import ./play { Play }
import ./samples { is_childs_own }
import ./script { Script }
import ./sharing { ShareButton }
import ./speaker { BrowserSpeaker, Speaker }
import ./studio

with Speaker = BrowserSpeaker {}

// Only a performance makes a sound, so no handler can make one behind the lips' back.
claim never uses Speaker.play except [performance.perform]

// A child's own face is never replaced without a yes, whichever button or link would do it.
claim before studio.replace_face(seen, _) {
  not is_childs_own(seen.face) or dialog.confirm returned true
}

claim before studio.remove_friend(seen) {
  not is_childs_own(seen.face) or dialog.confirm returned true
}

// A link also needs a yes to replace a friend or a second line.
claim before studio.replace_play(seen, _) {
  not has_work_to_lose(seen) or dialog.confirm returned true
}

spec fn has_work_to_lose(play: Play) -> Bool {
  play.cast.size > 1 or play.lines.size > 1 or any actor in play.cast { is_childs_own(actor.face) }
}

type Command = undo | redo

const commands: List<shortcuts.Command<Command>> = [
  shortcuts.Command { id: :undo, label: "Undo", keys: "mod+z" },
  shortcuts.Command { id: :redo, label: "Redo", keys: "mod+shift+z" },
]

var keyboard = shortcuts.Listener()

fn press_key(event: KeyEvent) {
  match @keyboard.press(event, commands) {
    some(:undo) => studio.step_back()
    some(:redo) => studio.step_forward()
    none => {}
  }
}

view Page() {
  <main class="theater light" class.duet={studio.has_friend} on.keydown={press_key(event)}>
    <header class="bar">
      <h1>"The Doodle " <span>"Talks Back"</span></h1>
      <button disabled={not studio.history.can_undo()} on.click={studio.step_back()}>
        <Icon name={icons.undo_2}/><span class="caption">"Undo"</span>
      </button>
      <button disabled={not studio.history.can_redo()} on.click={studio.step_forward()}>
        <Icon name={icons.redo_2}/><span class="caption">"Redo"</span>
      </button>
      <ShareButton/>
    </header>
    <div class="acts">
      <Easel/>
      <section class="act">
        <Bubble/>
        <Answer/>
        <Controls/>
      </section>
    </div>
    <Script/>
    <dialog.ConfirmDialog/>
    <toasts.ToastList/>
  </main>
}
