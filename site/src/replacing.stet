// The buttons that put another face, or none, in the place of the one that's saved.
import widgets/dialog
import ./face { Face }
import ./samples
import ./studio

pub action another_face() {
  skip if running

  await replace_face(seen => samples.after(seen, samples.faces))
}

pub action blank_page() {
  skip if running

  await replace_face(_ => Face())
}

// Undo doesn't outlast a reload, so it isn't enough to protect a child's own face.
fn replace_face(replacement_for: fn(Face) -> Face) {
  id = studio.actor.id
  studio.catch_up()
  seen = studio.play.cast.first_where(actor => actor.id == id) else return
  if not samples.is_childs_own(seen.face) or await agrees_to_replace() {
    studio.replace_face(seen, replacement_for(seen.face))
  }
}

fn agrees_to_replace() -> Bool {
  await dialog.confirm(
    "Replace the face that you made?",
    accept: "Replace it",
    decline: "Keep mine",
    is_destructive: true,
  )
}
