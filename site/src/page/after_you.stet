// The button that gives the other side the first move. after_you.css has its place on a phone.
import icons { Icon }
import ./presses { TurnButton }
import ./state

pub view AfterYou() {
  // On an upright phone the button is at the top of the panel, which the lobby or a finish may have
  // scrolled. This waits for a race to come up and not for the button, which Undo also brings back,
  // or the panel would slide from under the finger.
  task scroll_to_the_top {
    run while not state.race.is_over()

    // The styles also ask for a narrow window. This needn't be kept in step with their width, since
    // in a wide upright window all that it does is bring the cards into sight.
    if state.can_hand_over and Window.matches_media("(orientation: portrait)") {
      Window.scroll("panel", 0, 0)
    }
  }

  if state.can_hand_over {
    <TurnButton class="after-you" on.press={state.hand_over()}>
      <Icon name={icons.arrow_right_left}/>"After you"
    </TurnButton>
  }
}
