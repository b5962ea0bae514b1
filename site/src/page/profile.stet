// A gradient profile, such as railways print: each engine's height against the track it has laid.
import ../play/wording { levels }
import ../rules/game { Side }
import ./state

const width = 300
const height = 72

// The chart has room for this many moves, or more in a race that takes longer.
live span = max(40, (state.race.moves.size + 1) / 2)
live summit = state.race.game.gorge.summit()

fn points(side: Side) -> Text {
  laid = state.race.line(side)[state.race.setup.course.cars - 1..]
  List.filled_by(laid.size, i => "{width * i / @span},{y_of(laid[i].top())}").join(" ")
}

fn y_of(steps: Int) -> Int { height - height * steps / @summit }

pub view Profile() {
  <figure>
    <figcaption>"Gradient profile"</figcaption>
    <svg
      viewBox="-22 -6 {width + 25} {height + 12}"
      role="img"
      aria-label="Each engine’s height after each move"
    >
      for steps in 0..=@summit by 2 {
        // The numbers are staggered, since nine levels are too close for one column.
        x = if steps % 4 == 0 { -16 } else { -7 }
        <line x1={x + 4} x2={width} y1={y_of(steps)} y2={y_of(steps)}/>
        <text x={x} y={y_of(steps)}>{levels(steps)}</text>
      }
      for side in Side.all {
        <polyline class="profile-{side.name}" points={points(side)}/>
      }
    </svg>
  </figure>
}
