// Sends a play to a friend as a link, and opens one that was sent.
import browser
import icons { Icon }
import router
import widgets/dialog
import widgets/toasts
import ./link
import ./play { Play }
import ./samples
import ./studio

pub view ShareButton() {
  <button on.click={copy_link()}>
    <Icon name={icons.link}/><span class="caption">"Copy link"</span>
  </button>
}

action copy_link() {
  skip if running

  page_address = window.location.href
  if await Clipboard.write("{page_address.cut('#').0}#doodle={link.encode(studio.play)}") {
    toasts.show("Link copied. Send it to a friend!", kind: :success)
  } else {
    toasts.show("This browser wouldn't copy the link.", kind: :error)
  }
}

task open_links {
  restart on router.fragment()

  fragment = router.fragment()
  await open_link(fragment.strip_prefix("doodle=") else return)

  // Otherwise a reload would open it again, over whatever had been drawn since.
  router.replace("/")
}

fn open_link(text: Str) {
  sent = link.decode(text)
    else return toasts.show("That link is broken. Was some of it cut off?", kind: :error)
  studio.catch_up()
  seen = studio.play
  if sent.is_like(seen) { return }
  if is_ready_made(seen) or await agrees_to_replace() { studio.replace_play(seen, sent) }
}

fn is_ready_made(play: Play) -> Bool {
  if play.cast.size > 1 or play.lines.size > 1 { return false }
  samples.faces.has(play.cast[0].face) and samples.lines.has(play.lines[0].speech)
}

fn agrees_to_replace() -> Bool {
  await dialog.confirm(
    "Open your friend's doodle?",
    detail: "It will take the place of yours.",
    accept: "Open it",
    decline: "Keep mine",
  )
}
