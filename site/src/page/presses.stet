// Holds every click and tap on the page to the rule in play/taps.stet, so that no button has to.
import browser
import ../play/taps { Contact, Control, Taps }

var taps = Taps()

// The time is the event's own, since a busy page may hear of it much later.
fn contact_of(event: PointerEvent) -> Contact {
  Contact { ms: event.time_stamp, x: event.client_x, y: event.client_y }
}

fn is_in(event: Event, selector: Str) -> Bool {
  event.target_element?.closest(selector) is not none
}

// A dialog counts, because a click on its backdrop closes it.
fn element_of(event: Event) -> Element? { event.target_element?.closest("button, label, dialog") }

// A control whose words change needs an id, to stay the same control.
fn control_of(event: Event) -> Control {
  element = element_of(event) else return :nothing
  name =
    element.get_attribute("id") else element.get_attribute("aria-label") else element.text_content
  :named("{element.tag_name} {name}")
}

pub fn begin(event: PointerEvent) {
  raw = browser.event_of(event.handle) else return

  // The board begins its own presses, since only it knows where its markers are.
  if not is_in(raw, "canvas") { begin_on(control_of(raw), event) }

  // Stet's own rule for double presses reaches further, and would drop some that are meant.
  element_of(raw)?.set_attribute("data-allow-double-press", "")
}

pub fn begin_on(control: Control, event: PointerEvent) {
  if event.button == 0 { @taps.press(contact_of(event), control) }
}

pub fn end(event: PointerEvent) { @taps.lift(contact_of(event)) }
pub fn cancel() { @taps.cancel() }
pub fn allows(control: Control) -> Bool { @taps.allows(control) }

// A finger enters a control before it presses it, so this says ahead of time if that won't count.
pub fn is_stray_finger(event: PointerEvent) -> Bool {
  control = control_of(browser.event_of(event.handle) else return false)
  event.touch and @taps.allowed_at(contact_of(event), control) != control
}

// The handlers on <main> don't hear a press in a dialog or on a notice.
task watch_the_popups {
  window.on_pointerdown(raw => {
    if in_popup(raw) is some(event) { begin_on(control_of(raw), event) }
  }, capture: true)

  window.on_pointerup(raw => {
    if in_popup(raw) is some(event) { end(event) }
  }, capture: true)

  await until false
}

// The browser's own time stamp isn't on a test's clock, so this takes the time that it's heard.
fn in_popup(raw: browser.PointerEvent) -> PointerEvent? {
  if is_in(raw, "main") and not is_in(raw, "dialog") { return none }
  PointerEvent {
    time_stamp: window.performance.now(),
    client_x: raw.client_x,
    client_y: raw.client_y,
    button: raw.button,
  }
}

// A stray press is stopped on its way down, before it can take the focus or reach a handler.
task stop_strays {
  window.on_mousedown(event => stop_if_stray(event), capture: true)
  window.on_click(event => stop_if_stray(event), capture: true)
  await until false
}

fn stop_if_stray(event: MouseEvent) {
  // A key's click has a count of 0.
  if event.detail == 0 or event.button != 0 or allows(control_of(event)) { return }

  // A click on a marker still moves the focus. Whether it lays a piece is up to the board.
  if is_in(event, "canvas") and @taps.allowed is :marker(_) { return }
  event.prevent_default()
  event.stop_immediate_propagation()
}
