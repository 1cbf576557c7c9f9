// A sheet to draw on with a mouse, a finger or a stylus.
import browser
import ./geometry { Dot, Line, Point }
import ./pen { Pen }

// `draft` holds the line so far, for the caller to show. One pointer draws at a time, so a second
// finger can't drag the line about. There's no context menu, which would swallow the pen's lift.
pub view Paper(
  width: F64,
  height: F64,
  ink: F64 = F64.infinity(),
  edit draft: List<Dot>,
  on.begin,
  on.finish: Line,
  children: view(),
  ...svg,
) {
  var pen: Pen? = none

  fn place_of(event: PointerEvent) -> Point {
    Point {
      x: (event.x * width / event.width).clamp(0.0, width),
      y: (event.y * height / event.height).clamp(0.0, height),
    }
  }

  fn press(event: PointerEvent) {
    if event.button != 0 or (@pen?.pointer else event.id) != event.id { return }
    on.begin()
    @pen = Pen(event.id, place_of(event), ink)
    drag(event)
  }

  fn drag(event: PointerEvent) {
    place = place_of(event)
    if edit @pen is some(held) and held.pointer == event.id { held.move_to(place) }
    @draft = @pen?.line else []
  }

  fn take_line() -> Line? {
    @draft = []
    @pen.take()?.line
  }

  fn lift() {
    if take_line() is some(line) { on.finish(line) }
  }

  // A button that's let go in another tab or window is never reported. The mouse may come back
  // anywhere on the page, and these hear of it before the paper does.
  task notice_missed_lift {
    run while @pen is not none

    // The paper still has hold of the pointer, and would take a press anywhere for a new stroke.
    window.on_pointerdown(event => {
      if @pen?.pointer != event.pointer_id { return }
      event.stop_propagation()
      lift()
    }, capture: true)

    window.on_pointermove(event => {
      is_let_go = event.pointer_type != "touch" and event.buttons == 0
      if is_let_go and @pen?.pointer == event.pointer_id { lift() }
    }, capture: true)

    while Window.is_visible() { await Window.wait_for(["visibilitychange"]) }
    lift()
  }

  <svg
    class="paper"
    viewBox="0 0 {width} {height}"
    on.pointerdown={press(event)}
    on.pointermove={drag(event)}
    on.pointerup={if @pen?.pointer == event.id { lift() }}
    on.pointercancel={if @pen?.pointer == event.id { _ = take_line() }}
    on.contextmenu={event.prevent_default()}
    ...
  >
    children()
  </svg>
}

// The `d` of an SVG path. The first point is there twice, so that a line of one point shows as a
// dot.
pub fn path_of(points: [Point]) -> Text {
  pairs = points.map(point => "{point.x.round_to(1)} {point.y.round_to(1)}")
  first = pairs.first() else return ""
  "M{first}L{pairs.join("L")}"
}
