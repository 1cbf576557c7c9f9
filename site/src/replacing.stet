// The buttons that put another face, or none, in the place of one that's saved.
import widgets/dialog
import ./face { Face }
import ./play { Actor }
import ./samples
import ./studio

pub action another_face() {
  skip if running

  await replace_face(seen => samples.after(seen, samples.faces))
}

pub action blank_page() {
  skip if running

  await replace_face(_ => Face())
}

pub action remove_friend() {
  skip if running

  seen = as_saved(studio.play.cast.get(1)?.id else return) else return
  if not samples.is_childs_own(seen.face) or await agrees_to_remove() { studio.remove_friend(seen) }
}

fn as_saved(id: Int) -> Actor? {
  studio.catch_up()
  studio.play.cast.first_where(actor => actor.id == id)
}

// Undo doesn't outlast a reload, so it isn't enough to protect a child's own face.
fn replace_face(replacement_for: fn(Face) -> Face) {
  seen = as_saved(studio.actor.id) else return
  if not samples.is_childs_own(seen.face) or await agrees_to_replace() {
    studio.replace_face(seen, replacement_for(seen.face))
  }
}

fn agrees_to_replace() -> Bool {
  await dialog.confirm(
    "Replace the face that you made?",
    accept: "Replace it",
    decline: "Keep mine",
    is_destructive: true,
  )
}

fn agrees_to_remove() -> Bool {
  await dialog.confirm(
    "Remove the friend that you made?",
    accept: "Remove it",
    decline: "Keep mine",
    is_destructive: true,
  )
}
