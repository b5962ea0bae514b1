// The panel beside a race: how the two sides stand, and the controls.
import icons { Icon }
import ../play/contest { total }
import ../play/wording {
  advice, leg_title, headline, levels, player_name, prospects, situation, verdict,
}
import ../rules/game { Side }
import ./after_you { AfterYou }
import ./pad { Pad }
import ./profile { Profile }
import ./scoreboard { Scoreboard }
import ./state

live message = if state.highlighted is some(move) and state.signal_for(move) is some(signal) {
  (if state.hint == move { "Hint: " } else { "" }) + advice(state.race.game, move, signal)
} else {
  situation(state.race)
}

pub view Cab() {
  match state.stakes {
    :race => <RaceSoFar/>
    :points => <MatchSoFar/>
  }
  if state.race.is_over() { <Finish/> } else { <Pad/> }
  <Tools/>
  <ForecastKey/>
  <Profile/>
}

view RaceSoFar() {
  <div class="standings">
    for side in Side.all { <Card side={side}/> }
  </div>
  <Report><p>{@message}</p></Report>
}

// A match adds the points, the leg's number, the result and the scoreboard.
view MatchSoFar() {
  live legs = state.contest.legs()

  <div class="standings">
    for side in Side.all {
      <Card side={side}>
        <span class="points">{total(@legs, side).with_noun("point", "points")}</span>
      </Card>
    }
  </div>
  <Report>
    <span class="leg">{leg_title(state.contest)}</span>
    <p>{@message}</p>
    if state.contest.is_over() {
      <strong class="verdict">{verdict(total(@legs, :red), total(@legs, :blue))}</strong>
    }
  </Report>
  if state.race.is_over() { <Scoreboard legs={@legs}/> }
}

view Card(side: Side, children: view()) {
  live height = state.race.game.train(side).engine().top()
  live summit = state.race.game.gorge.summit()
  live is_lit = side == (state.race.game.outcome()?.winner else state.race.game.turn)

  <div class="standing {side.name}" class.lit={@is_lit}>
    <strong>{player_name(state.race, side)}</strong>
    <span class="height">"Level {levels(@height)} of {levels(@summit)}"</span>
    <div class="gauge"><div style.width="{100 * @height / @summit}%"></div></div>
    <span class="prospects">
      {prospects(state.race.game, side, state.route_of(side)?.size, state.distances)}
    </span>
    children()
  </div>
}

view Report(children: view()) {
  <div id="report" class="report" role="status">
    <h2>{headline(state.race, state.stakes)}</h2>
    children()
  </div>
}

view Finish() {
  // The panel follows the focus to the first button, which in a low window would hide who won.
  <div class="finish" on.mount={Window.scroll_into_view("report")}>
    <button autofocus on.click={state.replay()}>
      <Icon name={icons.play}/>"Watch the race"
    </button>
    if state.contest.is_over() {
      // Its words change, so presses.stet needs another name to know it by.
      <button data-control="rematch" class="primary" on.click={state.rematch()}>
        "Rematch, {state.contest.first().other().label} first"
      </button>
    } else {
      <button class="primary" on.click={state.start_next_leg()}>"Next leg"</button>
    }
  </div>
}

view Tools() {
  <div class="tools">
    <button disabled={not state.can_undo} on.click={state.undo()}>
      <Icon name={icons.undo_2}/>"Undo"
    </button>
    <button aria-disabled={state.choices.is_empty()} on.click={state.give_hint()}>
      <Icon name={icons.lightbulb}/>"Hint"
    </button>
    <button aria-pressed={state.shows_forecast} on.click={state.toggle_forecast()}>
      <Icon name={icons.route}/>"Forecast"
    </button>
    <button on.click={state.go_to_lobby()}>
      <Icon name={icons.flag}/>"New race"
    </button>
    <AfterYou/>
  </div>
}

view ForecastKey() {
  if state.shows_forecast and not state.race.is_over() {
    <p class="key">
      "The dots are quick routes, tagged with their levels. A car’s number is how many moves until its track is free."
    </p>
  }
}
