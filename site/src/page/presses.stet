// Decides which clicks and taps count, by the two rules in play/taps.stet.
//
// A run keeps to the control that it began on. That holds for the whole page, in two steps:
// 1. Each press is heard as it goes down and comes up, which settles the control that it may act
//    on. <main> hears most. The board hears its own, since only it knows its markers and can tell a
//    drag from a tap. The window hears those in a dialog or on a notice, which miss <main>.
// 2. A click on any other control is then stopped at the window, so a plain button needs no guard.
//    A marker isn't an element, so the board asks before it lays a piece.
//
// A double click takes only one turn. That holds for a TurnButton, at the end of this file.
//
// A key always counts, though commands.stet ignores the repeats of one that's held down.
import browser
import ../play/taps { Contact, Control, Taps, takes_a_turn }
import ../rules/track { Move }
import ./state

var taps = Taps()

// The time is the event's own, since a busy page may hear of it much later.
fn contact_of(event: PointerEvent) -> Contact {
  Contact { ms: event.time_stamp, x: event.client_x, y: event.client_y }
}

fn is_in(event: Event, selector: Str) -> Bool {
  event.target_element?.closest(selector) is not none
}

// A dialog counts, because a click on its backdrop closes it.
fn element_of(event: Event) -> Element? { event.target_element?.closest("button, label, dialog") }

// A control is known by its words. One whose words change says who it is with `data-control`.
fn control_of(event: Event) -> Control {
  element = element_of(event) else return :nothing
  name = element.get_attribute("data-control")
    else element.get_attribute("aria-label")
    else element.text_content
  :named("{element.tag_name} {name}")
}

fn down_on(control: Control, event: PointerEvent) {
  if event.button == 0 { @taps.press(contact_of(event), control) }
}

// Step 1, for <main>.
pub fn down_on_the_page(event: PointerEvent) {
  raw = browser.event_of(event.handle) else return
  if not is_in(raw, "canvas") { down_on(control_of(raw), event) }

  // Stet's own rule for double presses reaches further, and would drop some that are meant.
  element_of(raw)?.set_attribute("data-allow-double-press", "")
}

pub fn up(event: PointerEvent) { @taps.lift(contact_of(event)) }

// Step 1, for the board. `marker` is the one that's under the pointer.
pub fn down_on_the_board(marker: Move?, event: PointerEvent) {
  down_on(if marker is some(move) { :marker(move) } else { :nothing }, event)
}

pub fn was_a_drag() { @taps.cancel() }

// Step 1, for dialogs and notices.
task hear_the_popups {
  window.on_pointerdown(raw => {
    if in_popup(raw) is some(event) { down_on(control_of(raw), event) }
  }, capture: true)

  window.on_pointerup(raw => {
    if in_popup(raw) is some(event) { up(event) }
  }, capture: true)

  await until false
}

// The browser's own time stamp isn't on a test's clock, so this takes the time that it's heard.
fn in_popup(raw: browser.PointerEvent) -> PointerEvent? {
  if is_in(raw, "main") and not is_in(raw, "dialog") { return none }
  PointerEvent {
    time_stamp: window.performance.now(),
    client_x: raw.client_x,
    client_y: raw.client_y,
    button: raw.button,
  }
}

// Step 2. A stray press is stopped on its way down, before it can take the focus or reach a
// handler.
task stop_strays {
  window.on_mousedown(event => stop_if_stray(event), capture: true)
  window.on_click(event => stop_if_stray(event), capture: true)
  await until false
}

fn stop_if_stray(event: MouseEvent) {
  // A key's click has a count of 0.
  if event.detail == 0 or event.button != 0 or @taps.allows(control_of(event)) { return }

  // A click on a marker still moves the focus.
  if is_in(event, "canvas") and @taps.allowed is :marker(_) { return }
  event.prevent_default()
  event.stop_immediate_propagation()
}

// Step 2, for the board.
pub fn allows_marker(move: Move) -> Bool { @taps.allows(:marker(move)) }

// A button that passes the turn to the other side. `on.point` hears a pointer enter it.
pub view TurnButton(children: view(), on.press, on.point, ...button) {
  <button
    ...
    on.click={if takes_a_turn(event.click_count, state.race.setup) { on.press() }}
    on.pointerenter={if not is_stray_finger(event) { on.point() }}
  >
    children()
  </button>
}

// A finger enters a control before it presses it, so this says ahead of time if that won't count.
fn is_stray_finger(event: PointerEvent) -> Bool {
  control = control_of(browser.event_of(event.handle) else return false)
  event.touch and @taps.allowed_at(contact_of(event), control) != control
}
