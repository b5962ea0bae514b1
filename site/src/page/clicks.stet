// The second half of a double click. By then the first half has handed the turn to the other side,
// or put another button under the pointer, so a button that matters should ignore it.
pub fn is_echo(event: PointerEvent) -> Bool { event.click_count == 2 }
