// The face that isn't being drawn on, and the button that brings or removes the friend.
import icons { Icon }
import ./face { face_size }
import ./performance
import ./play { Seat }
import ./puppet { Puppet }
import ./replacing
import ./studio

pub table name_of(seat: Seat) -> Str {
  0 => "the first face"
  _ => "the friend"
}

// A press only chooses it, and leaves no mark.
pub view OtherFace(seat: Seat) {
  actor = studio.play.cast.get(seat) else return

  <button
    class="other-face"
    data-seat={seat}
    aria-label="Choose {name_of(seat)}"
    on.pointerdown={performance.hold_still()}
    on.click={performance.choose_face(actor.id)}
  >
    <svg id="other-face" viewBox="0 0 {face_size} {face_size}" aria-hidden="true">
      <Puppet key={actor.id} face={actor.face} seat={seat}/>
    </svg>
    if studio.mouthless.has(seat) {
      <strong>"I need a mouth!"</strong>
    } else {
      <span><Icon name={icons.pencil}/>"Pick me"</span>
    }
  </button>
}

// It's one button, so that it keeps the focus.
pub view FriendButton() {
  <button
    on.click={if studio.has_friend { replacing.remove_friend() } else { studio.add_friend() }}
  >
    if studio.has_friend {
      <Icon name={icons.user_minus}/>"Remove friend"
    } else {
      <Icon name={icons.user_plus}/>"Add a friend"
    }
  </button>
}
