// Tells a finger that drags a slider from one that scrolls the page. Chromium moves a slider as
// soon as a finger lands on it, before anyone knows which it is.
import browser

type Finger = away | landed(x: F64, y: F64) | dragging | scrolling

// Passes on a slider's moves, apart from those of a finger that hasn't set off sideways. `at` is
// the part of the plan that the slider sets.
pub helper grip<T: Equal + Copy + Owned>(at: T, on.slide: T) {
  var finger = Finger.away
  var before = at

  // Returns false if the move doesn't count.
  pub fn slide(to: T) -> Bool {
    counts = @finger is :away | :dragging
    if counts { on.slide(to) }
    counts
  }

  pub fn land(x: F64, y: F64) {
    @finger = :landed(x, y)
    @before = at
  }

  pub fn move(x: F64, y: F64) {
    :landed(first_x, first_y) = @finger else return
    if (x - first_x).abs() > (y - first_y).abs() { @finger = :dragging }
  }

  // The browser has the last word, and may scroll with a finger that seemed to be dragging.
  pub fn scroll() {
    if @finger is :dragging and at != @before { on.slide(@before) }
    if @finger is not :away { @finger = :scrolling }
  }

  pub fn lift() { @finger = :away }
}

// This follows touch events, since a slider still moves with them after its pointer is canceled.
pub view Track<T: Equal + Copy + Owned>(held: grip<T>, children: view()) {
  <div
    on.touchstart={if touch_in(event.handle) is some(it) { held.land(it.client_x, it.client_y) }}
    on.touchmove={if touch_in(event.handle) is some(it) { held.move(it.client_x, it.client_y) }}
    on.pointercancel={held.scroll()}
    on.touchend={held.lift()}
    on.touchcancel={held.lift()}
  >
    children()
  </div>
}

fn touch_in(event: EventHandle) -> Touch? {
  (try browser.event_of(event)?.as<TouchEvent>()).changed_touches.first()
}
