// A press takes the entry that was being typed, which can reflow the page. The control that she
// pressed may then have moved by the release, and the browser would give its click to whatever
// encloses the two places. This gives it to the control.
import browser

type Press { control: HTMLElement, place: DOMRect }

var press: Press? = none

pub fn keep_clicks_on_target() {
  document.on_pointerdown(event => @press = press_on(event.target), capture: true)
  document.on_click(event => release(event), capture: true)
}

fn press_on(target: EventTarget?) -> Press? {
  pressed = try target?.as<Element>()
  control = try pressed.closest("button, label")?.as<HTMLElement>()
  Press { control, place: control.get_bounding_client_rect() }
}

fn release(event: browser.PointerEvent) {
  Press { control, place } = @press.take() else return
  if control.contains(event.target?.as<Node>()) or not control.is_connected { return }

  // She can still change her mind, by sliding off the place where the control was.
  if place.left <= event.client_x <= place.right and place.top <= event.client_y <= place.bottom {
    event.prevent_default()
    event.stop_propagation()
    click(control)
  }
}

action click(control: HTMLElement) {
  queue if running

  await control.click()
}
