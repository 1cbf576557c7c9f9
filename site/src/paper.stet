// A sheet to draw on with a mouse, a finger or a stylus.
import browser
import ./geometry { Point }
import ./hand { Sheet }

// It tells the hand what the pointer does. `on.finish` hears of each stroke that isn't dropped. One
// pointer draws at a time, so a second finger can't drag the line about. There's no context menu,
// which would swallow the pen's lift.
pub view Paper(sheet: Sheet, on.begin, on.finish, children: view(), ...svg) {
  live pointer = hand.pointer_on(sheet)

  fn place_of(event: PointerEvent) -> Point {
    Point {
      x: (event.x * sheet.width / event.width).clamp(0.0, sheet.width),
      y: (event.y * sheet.height / event.height).clamp(0.0, sheet.height),
    }
  }

  fn press(event: PointerEvent) {
    if event.button != 0 or (@pointer else event.id) != event.id { return }
    on.begin()
    hand.press(sheet, event.id, place_of(event))
  }

  fn lift() {
    if hand.lift(sheet) { on.finish() }
  }

  // A button that's let go in another tab or window is never reported. The mouse may come back
  // anywhere on the page, and these hear of it before the paper does.
  task notice_missed_lift {
    run while @pointer is not none

    // The paper still has hold of the pointer, and would take a press anywhere for a new stroke.
    window.on_pointerdown(event => {
      if @pointer != event.pointer_id { return }
      event.stop_propagation()
      lift()
    }, capture: true)

    window.on_pointermove(event => {
      is_let_go = event.pointer_type != "touch" and event.buttons == 0
      if is_let_go and @pointer == event.pointer_id { lift() }
    }, capture: true)

    while Window.is_visible() { await Window.wait_for(["visibilitychange"]) }
    lift()
  }

  <svg
    class="paper"
    viewBox="0 0 {sheet.width} {sheet.height}"
    on.pointerdown={press(event)}
    on.pointermove={if @pointer == event.id { hand.drag(sheet, place_of(event)) }}
    on.pointerup={if @pointer == event.id { lift() }}
    on.pointercancel={if @pointer == event.id { hand.cancel(sheet) }}
    on.contextmenu={event.prevent_default()}
    ...
  >
    children()
  </svg>
}

// The `d` of an SVG path. The first point is there twice, so that a line of one point shows as a
// dot.
pub fn path_of(points: [Point]) -> Text {
  pairs = points.map(point => "{point.x.round_to(1)} {point.y.round_to(1)}")
  first = pairs.first() else return ""
  "M{first}L{pairs.join("L")}"
}
