// The points that a match shows on the cards, the move buttons and the markers.
import random
import test_tabs { BrowserTab, css, wait }
import ../play/contest { Contest, Format, total }
import ../play/races { nearly_stranded, to_a_stranding }
import ../play/saving { SavedContest }
import ../play/signals { open_moves }
import ../play/wording { move_name }
import ../rules/atlas { Course }
import ../rules/game { Side }
import ../rules/helpers { keyed, move, played }
import ../rules/track { Move }
import ../scene/markers { marker_place }
import ./steps {
  desktop, friends_after, laptop, match_after, open_keys, press_keys, see_whole_gorge,
  shown_headline, shown_leg, shown_points, shown_prospects,
}

with test_tabs

test "a bridge adds 2 points to its side's card, and Undo takes them back" {
  tab = match_after("easdwd")
  expect shown_leg(tab) == "Leg 1 of 2" and shown_points(tab) == ["0 points", "0 points"]
  tab.press("d")
  expect shown_points(tab) == ["2 points", "0 points"]
  tab.click("Undo")
  expect shown_points(tab) == ["0 points", "0 points"]
}

test "one race is chosen at first, and has no legs or points" {
  set_time_limit(120s)
  expect laptop.open().is_checked("One race")
  tab = friends_after(each("easdwdd", to_a_stranding))
  expect not tab.screen().contains("points") and not tab.screen().contains("Leg ")
}

test "the cards count only bridges over the rival, and no more than 10 for a finish" {
  set_time_limit(120s)
  (keys, red, blue_card) = each(
    ("qeadqed", "0 points", "moves to go"),
    ("wadsessa", "0 points", "moves to go"),
    ("weddwesaeessqas", "2 points", "moves to go"),
    ("qdaewsawqdseaseedaeqasqqsdqsdswadaesssqaaawssdwsd", "10 points", "13 moves short"),
    ("edddwsdsedsdessswdadwsaswdsdesdswdsdwsasqesdeesss", "10 points", "No route in sight"),
  )
  tab = match_after(keys)
  expect shown_points(tab) == [red, "0 points"] and shown_prospects(tab)[1].ends_with(blue_card)
}

test "a leg that's won by one move earns 1 point" {
  set_time_limit(120s)
  keys = "adqessqeaaweaseedseeaaqwsswesawwasqqsaqeadweaseqdasss"
  tab = friends_after(keys, format: :two_legs, device: desktop)
  expect shown_headline(tab) == "Red wins the leg" and shown_prospects(tab)[1] == "1 move short"
  expect shown_points(tab) == ["1 point", "0 points"]
}

fn bonus_keys(tab: BrowserTab) -> Text { tab.texts(css(".pad .bonus + kbd")).join("") }

test "each open move that would be a bridge shows +2, but only in a match" {
  tab = match_after("easdw")
  expect bonus_keys(tab) == ""
  tab.press("d")
  expect bonus_keys(tab) == "asd" and tab.texts(css(".pad .bonus")) == ["+2", "+2", "+2"]
  expect tab.attribute("Level left", "aria-description") == "A bridge, for 2 points"

  for button in ["New race", "One race", "Start the race", "Give it up"] { tab.click(button) }
  press_keys(tab, "easdwd")
  expect open_keys(tab) == "asd" and bonus_keys(tab) == ""
}

test "a move over your own tail, or under your rival, shows no +2" {
  expect bonus_keys(match_after(each("qeadqe", "wadsess"))) == ""
}

test "the markers for a bridge are tagged on the board, in a match" {
  (format, is_tagged) = each((Format.two_legs, true), (Format.one_race, false))
  tab = friends_after("easdwd", format: format)
  camera = see_whole_gorge(tab)
  wait(2s)
  engine = played(Course.larch.start(:red), "easdwd").mover.engine()
  spot = marker_place(camera, engine.then(move("s"))).shifted(20.0, -5.5)
  color = tab.color_at(css("canvas"), spot.x, spot.y)
  expect (color.r < 70 and color.g > 100 and color.b < 100) == is_tagged
}

type Deed = move | undo | reload | replay | leave

// The model is told only of moves, undos and new legs, and is made afresh from its moves each time.
test "the points on show are those of the moves that stand, whatever else has been done" {
  set_time_limit(120s)
  var rng = random.new(each(0..3))
  keys = each("easdwdd", nearly_stranded)
  tab = friends_after(keys, format: :cup)
  var legs: List<List<Move>> = [keyed(keys)]
  for _ in 0..14 {
    race = model(legs).race
    match Deed.all[max(0, rng.below(8) - 3)] {
      :move if race.is_over() => {
        tab.click("Next leg")
        legs.push([])
      }
      :move => {
        open = open_moves(race.game)
        chosen = open[rng.below(open.size)]
        tab.click(move_name(chosen))
        legs[legs.size - 1].push(chosen)
      }
      :undo => {
        tab.press("u")
        _ = legs[legs.size - 1].pop()
      }
      :reload => tab.reload()
      :replay => if race.is_over() { tab.click("Watch the race") }
      :leave => {
        for button in ["New race", "Start the race", "Keep it", "Back to your race"] {
          tab.click(button)
        }
      }
    }

    expect shown_leg(tab) == "Leg {legs.size} of 6"
    expect shown_points(tab) == Side.all.map(side => "{total(model(legs).legs(), side)} points")
  }
}

fn model(legs: [List<Move>]) -> Contest {
  last = legs.size - 1
  save = SavedContest { format: :cup, earlier_legs: legs[..last], moves: legs[last] }
  save.replayed() else panic("refused")
}
