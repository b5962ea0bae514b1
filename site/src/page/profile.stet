// A gradient profile, such as railways print: each engine's height against the track it has laid.
import ../play/wording { levels }
import ../rules/game { Side }
import ./state

const width = 300
const height = 72

// This is the room that a number needs, at the size that profile.css gives it.
const number_height = 12

// The chart has room for this many moves, or more in a race that takes longer.
live span = max(40, (state.race.moves.size + 1) / 2)
live summit = state.race.game.gorge.summit()

fn points(side: Side) -> Text {
  laid = state.race.line(side)[state.race.setup.course.cars - 1..]
  List.filled_by(laid.size, i => "{width * i / @span},{y_of(laid[i].top())}").join(" ")
}

fn y_of(steps: Int) -> Int { height - height * steps / @summit }

// How many levels apart the numbers are. They're spaced evenly from 0 to the station's level, as
// closely as they can be without touching.
fn number_spacing(top_level: Int) -> Int {
  for spacing in 1..top_level {
    if top_level % spacing == 0 and height * spacing >= number_height * top_level { return spacing }
  }

  top_level
}

pub view Profile() {
  <figure>
    <figcaption>"Gradient profile"</figcaption>
    <svg
      viewBox="-14 -6 {width + 17} {height + 12}"
      role="img"
      aria-label="Each engine’s height after each move"
    >
      for steps in 0..=@summit by 2 {
        <line x1="-3" x2={width} y1={y_of(steps)} y2={y_of(steps)}/>
        if steps / 2 % number_spacing(@summit / 2) == 0 {
          <text x="-9" y={y_of(steps)}>{levels(steps)}</text>
        }
      }
      for side in Side.all {
        <polyline class="profile-{side.name}" points={points(side)}/>
      }
    </svg>
  </figure>
}
