import widgets/dialog
import widgets/tooltips { Tooltips }
import ./page/board { Board }
import ./page/cab { Cab }
import ./page/commands
import ./page/help { Help }
import ./page/lobby { Lobby }
import ./page/lookout { ViewButtons }
import ./page/presses
import ./page/sound { SoundButton }
import ./page/state

// No control replaces a race or a match that's under way, until the player has given it up.
claim before state.start(_, _) {
  not state.contest.is_under_way() or dialog.confirm returned true
}

view Page() {
  <main
    class="light"
    on.pointerdown={presses.down_on_the_page(event)}
    on.pointerup={presses.up(event)}
    on.keydown={commands.press(event)}
  >
    <div class="stage">
      <Board/>
      <div class="corner"><Help/><ViewButtons/><SoundButton/></div>
    </div>
    <div id="panel" class="panel">
      <header><h1>"Over Your Own Tail"</h1></header>
      if state.is_in_lobby { <Lobby/> } else { <Cab/> }
    </div>
    <dialog.ConfirmDialog/>
    <Tooltips/>
  </main>
}
