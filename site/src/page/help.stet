// The rules, as a player is told them.
import icons { Icon }
import widgets/dialog
import widgets/shortcuts
import ./commands

pub view Help() {
  var is_open = false

  <button on.click={@is_open = true}><Icon name={icons.book_open}/>"Rules"</button>
  if @is_open {
    <dialog.Dialog class="rules" aria-label="Rules" on.close={@is_open = false}>
      <header>
        <h2>"Rules of the line"</h2>
        <button class="icon ghost" aria-label="Close" on.click={@is_open = false}>
          <Icon name={icons.x}/>
        </button>
      </header>
      <div class="text">
        <Rules/>
        <shortcuts.Sheet commands={commands.all}/>
      </div>
    </dialog.Dialog>
  }
}

view Rules() {
  <div>
    <p>
      <strong>"The first engine into the station wins. "</strong>
      "On each turn, lay one piece of track, and your whole train moves up."
    </p>
    <p>
      <strong>"A climb has to follow a level piece. "</strong>
      "It gains half a level. Track never goes down, and a trestle can be at most 3 levels tall."
    </p>
    <p>
      <strong>"Cross a train a full level above or below it. "</strong>
      "That goes for your own train too. Once a tail has passed, its track is free for either side."
    </p>
    <p>
      <strong>"You can’t stop. "</strong>
      "A train with nowhere to go is stranded, and loses. Dead ends are closed while there’s another way, and “!” marks a move that could leave you trapped."
    </p>
    <p class="muted">
      "Click a gold marker to climb, or a white one to stay level. Left and right are the driver’s. Drag the board to turn it, and scroll or pinch to zoom."
    </p>
  </div>
}
