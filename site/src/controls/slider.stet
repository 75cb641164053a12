// The browser's slider jumps to a finger as soon as that lands, even if it goes on to scroll. This
// one waits to see what the finger does. The mouse and the keys move it at once.
import browser

// In pixels, how much farther sideways than up or down a finger has to go to be dragging. The
// browser may take anything nearer the diagonal for a scroll.
const drag_margin = 6.0

// `position` is where the slider goes if the finger lifts now.
type Finger = absent | undecided(x: F64, y: F64, position: Int?) | dragging | scrolling

pub view Slider(position: Int, on.move: Int, ...input) {
  var finger = Finger.absent

  // A touch can't be canceled if it lands while the page is scrolling, as one that stops it does.
  var has_landed_on_scroll = false

  // These capture, so as to hear each touch before the slider acts on it.
  fn follow_fingers(slider: HTMLElement) {
    slider.on_touchstart(event => land(event), capture: true, passive: false)
    slider.on_touchmove(event => slide(event), capture: true, passive: true)
    slider.on_pointercancel(_ => if @finger is not :absent { @finger = :scrolling })
    slider.on_touchend(_ => lift())
    slider.on_touchcancel(_ => @finger = :absent)
  }

  fn land(event: TouchEvent) {
    touch = event.changed_touches.first() else return
    @finger = :undecided(touch.client_x, touch.client_y, none)
    @has_landed_on_scroll = not event.cancelable
  }

  fn slide(event: TouchEvent) {
    :undecided(x, y, _) = @finger else return
    touch = event.changed_touches.first() else return
    is_sideways = (touch.client_x - x).abs() > (touch.client_y - y).abs() + drag_margin
    @finger = if is_sideways { :dragging } else { :undecided(x, y, none) }
  }

  fn lift() {
    if @finger is :undecided(_, _, some(tapped)) and not @has_landed_on_scroll {
      move_by_finger(tapped)
    }

    @finger = :absent
  }

  // Unlike the mouse, a finger leaves the focus in a field, whose entry then wouldn't be taken.
  fn move_by_finger(next: Int) {
    if document.query_selector("input:read-write:focus")?.as<HTMLElement>() is some(field) {
      field.blur()
    }

    on.move(next)
  }

  // Unless `on.move` changes the position, the handle goes back to it.
  fn hear(next: Int) {
    match @finger {
      :absent => on.move(next)
      :dragging => move_by_finger(next)
      :undecided(x, y, _) => @finger = :undecided(x, y, next)
      :scrolling => {}
    }
  }

  <input
    type="range"
    value={position}
    on.input={hear(value)}
    on.mount={follow_fingers(element)}
    ...
  />
}
