// The two rules for which clicks and taps count. page/presses.stet holds the page to them.
//
// A run is a series of clicks or taps, each soon after the one before and close to it, and it may
// press only the control that it began on. On that control, a double click takes only one turn.
import ../rules/track { Move }
import ./race { Setup }

const pause_ms = 1000.0
const reach_pixels = 20.0

// A control that's drawn again is still the same one, so it's known by its name.
pub type Control = nothing | named(Text) | marker(Move)

// When and where a pointer went down or came up.
pub data Contact { ms: F64, x: F64, y: F64 }

fn Contact.follows(self, earlier: Contact) -> Bool {
  (dx, dy) = (@x - earlier.x, @y - earlier.y)
  @ms - earlier.ms < pause_ms and dx * dx + dy * dy <= reach_pixels * reach_pixels
}

type Run { began_on: Control, last_lift: Contact }

pub type Taps {
  run: Run? = none,

  // What the latest press may act on. It joins a run only when it's lifted, as it may be a drag.
  pub readonly allowed: Control = :nothing,
  is_down: Bool = false,
}

pub fn Taps.new() -> Taps { Taps {} }

// What a press here may act on, if it lands on this control.
pub fn Taps.allowed_at(self, contact: Contact, control: Control) -> Control {
  if @run is some(run) and contact.follows(run.last_lift) { run.began_on } else { control }
}

pub fn Taps.press(edit self, contact: Contact, control: Control) {
  claim @is_down

  @allowed = @allowed_at(contact, control)
  @is_down = true
}

pub fn Taps.lift(edit self, contact: Contact) {
  if @is_down { @run = Run { began_on: @allowed, last_lift: contact } }
  @is_down = false
}

// The press has turned out not to be a click or a tap.
pub fn Taps.cancel(edit self) { @is_down = false }

pub fn Taps.allows(self, control: Control) -> Bool { control == @allowed }

// A tap that follows another may press just what that one could, so however long a run lasts, it
// keeps to the control that it began on. Any other tap may press what it lands on.
pub proof fn a_run_keeps_to_one_control(
  pressed: Taps,
  lift: Contact,
  next: Contact,
  under: Control,
) {
  require pressed.is_down
  claim after_next(pressed, lift, next, under).allowed
    == if next.follows(lift) { pressed.allowed } else { under }
}

spec fn after_next(pressed: Taps, lift: Contact, next: Contact, under: Control) -> Taps {
  var taps = pressed
  taps.lift(lift)
  taps.press(next, under)
  taps
}

// Whether a click on a button that passes the turn counts. `click_count` is the browser's: 2 for
// the second half of a double click, and 0 for a key. Between friends, any click after the first
// would take the other side's turn. Against the page, a third is just someone who's waiting for
// theirs.
pub fn takes_a_turn(click_count: Int, setup: Setup) -> Bool {
  if setup.driver is none { click_count < 2 } else { click_count != 2 }
}
