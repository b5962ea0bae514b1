// The rules, as a player is told them.
import icons { Icon }
import widgets/dialog
import widgets/shortcuts
import ./commands

pub view Help() {
  var is_open = false

  <button on.click={@is_open = true}><Icon name={icons.book_open}/>"Rules"</button>
  if @is_open {
    <dialog.Dialog class="rules" aria-label="Rules" on.close={@is_open = false}>
      <header>
        <h2>"Rules of the line"</h2>
        <button class="icon ghost" aria-label="Close" on.click={@is_open = false}>
          <Icon name={icons.x}/>
        </button>
      </header>
      <div class="text">
        <Rules/>
        <shortcuts.Sheet commands={commands.all}/>
      </div>
    </dialog.Dialog>
  }
}

view Rules() {
  <div>
    <p>
      <strong>"The first engine into the station wins. "</strong>
      "On each turn, lay one piece of track, and your whole train moves up."
    </p>
    <p>
      <strong>"A climb has to follow a level piece. "</strong>
      "It gains half a level. Track never goes down, and a trestle can be at most 3 levels tall."
    </p>
    <p>
      <strong>"Cross a train a full level above or below it. "</strong>
      "That goes for your own train too. Once a tail has passed, its track is free for either side."
    </p>
    <Bridge/>
    <p>
      <strong>"You can’t stop. "</strong>
      "A train with nowhere to go is stranded, and loses. Dead ends are closed while there’s another way, and “!” marks a move that could leave you trapped."
    </p>
    <p>
      <strong>"“After you” gives your rival the first move. "</strong>
      "Click it or press Y on your move, before any piece is laid. A friend may hand it back, but Undo won’t. Whoever lays the first piece has started, and the other side starts the rematch."
    </p>
    <p class="muted">
      "Click a gold marker to climb, or a white one to stay level. Left and right are the driver’s. Drag the board to turn it, and scroll or pinch to zoom."
    </p>
    <Matches/>
  </div>
}

view Matches() {
  <h3>"Matches"</h3>
  <p>
    <strong>"The most points after the last leg wins. "</strong>
    "A match is two legs on one gorge, and the Summit Cup is two on each. Every leg is played."
  </p>
  <p>
    <strong>"Each side starts once on each gorge. "</strong>
    "The side that didn’t start a leg has the first move in the next. It can say “After you” in a gorge’s first leg, but not in its second."
  </p>
  <p>
    <strong>"A bridge earns 2 points. "</strong>
    "That’s a piece laid with a car of your rival’s beneath it, and “+2” marks the moves that would be one. Going under your rival, over only yourself or over empty track earns nothing."
  </p>
  <p>
    <strong>"A leg’s winner earns the loser’s moves short, up to 10. "</strong>
    "It earns 10 if the loser is stranded or has no route in sight. The loser keeps its bridges."
  </p>
  <p class="muted">
    "Undo takes back a move’s points too, but never goes back into an earlier leg."
  </p>
}

// A side view of the least climbing that clears a train.
view Bridge() {
  <svg
    viewBox="0 0 400 98"
    role="img"
    aria-label="A climb, a level piece and another climb lead to a bridge over a train"
  >
    <path d="M0 77 H400" stroke="#8dba68" stroke-width="4"/>
    <path d="M160 47 V75 M240 47 V75 M320 21 V75 M398 21 V75" stroke="#6d4c39" stroke-width="2"/>
    <path d="M0 73 H80 M160 47 H240 M320 21 H400" stroke="#27303a" stroke-width="5"/>
    <path d="M80 73 L160 47 M240 47 L320 21" stroke="#f2b93b" stroke-width="5"/>
    <rect x="344" y="36" width="32" height="38" rx="7" fill="#2f74d0"/>
    <rect x="350" y="44" width="20" height="11" rx="2" fill="#fff6e0"/>
    for i, word in ["level", "climb", "level", "climb", "cross"] key i {
      <text x={40 + 80 * i} y="94" text-anchor="middle" font-size="12" fill="#27303a">{word}</text>
    }
  </svg>
}
