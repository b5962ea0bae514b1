// The panel in which a race is chosen.
import widgets/dialog
import ../opponent/driver { Driver }
import ../play/contest { Format, Plan }
import ../play/wording { levels }
import ../rules/atlas { Course }
import ../rules/gorge { Gorge }
import ./demo
import ./sound
import ./state

table Rival | title: Str    | detail: Str              | driver: Driver? {
  local     | "The Local"   | "Takes the scenic route" | some(:local)
  mail      | "The Mail"    | "Wastes no time"         | some(:mail)
  express   | "The Express" | "Cuts in front of you"   | some(:express)
  friend    | "A friend"    | "On this screen"         | none
}

table detail_of(choice: Format) -> Str {
  :one_race => "No points"
  :two_legs => "2 legs, for points"
  :cup      => "2 on each gorge"
}

var rival = Rival.local
var format = Format.one_race

live course = demo.race.setup.course

action start() {
  skip if running

  if state.contest.is_under_way() {
    is_given_up = await dialog.confirm(
      "Give up the race that's under way?",
      accept: "Give it up",
      decline: "Keep it",
      is_destructive: true,
    )
    if not is_given_up { return }
  }

  state.start(Plan { format: @format, course: @course, driver: @rival.driver }, :red)
}

pub view Lobby() {
  // No control here saves over a race except by starting one, which app.stet has a rule for.
  claim never uses state.save except [state.start]

  // The whistle doesn't sound again for a race that's brought back.
  claim never uses sound.whistle

  if state.contest.is_under_way() {
    <button on.click={state.resume()}>"Back to your race"</button>
  } else if state.contest.is_over() {
    <button on.click={state.resume()}>"See the last race"</button>
  } else {
    <p class="pitch">
      "Race a long train to the summit, a piece of track at a time. "
      "The cliffs are too steep to take head on, so loop over your rival, and over yourself."
    </p>
  }
  <fieldset>
    <legend>"Gorge"</legend>
    for choice in Course.all {
      <label>
        <input
          type="radio"
          name="course"
          aria-label={choice.title}
          checked={choice == @course}
          on.change={demo.show(choice)}
        />
        <strong>{choice.title}</strong>
        <small>"{levels(Gorge(choice.map).summit())} levels, {choice.cars} cars"</small>
      </label>
    }
  </fieldset>
  <fieldset>
    <legend>"Rival"</legend>
    for choice in Rival.all {
      <label>
        <input
          type="radio"
          name="rival"
          aria-label={choice.title}
          checked={choice == @rival}
          on.change={@rival = choice}
        />
        <strong>{choice.title}</strong>
        <small>{choice.detail}</small>
      </label>
    }
  </fieldset>
  <fieldset>
    <legend>"Contest"</legend>
    for choice in Format.all {
      <label>
        <input
          type="radio"
          name="contest"
          aria-label={choice.title}
          checked={choice == @format}
          on.change={@format = choice}
        />
        <strong>{choice.title}</strong>
        <small>{detail_of(choice)}</small>
      </label>
    }
  </fieldset>
  <button class="primary" on.click={start()}>"Start the race"</button>
}
