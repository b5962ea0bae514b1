import ../rules/atlas { Course }
import ../rules/helpers { drawn_game, line, move, played, position }

fn red_route(game: Game) -> List<Piece>? { find_route(game, :red, Distances(game.gorge)) }

// The only way to the station is the cutting at (1, 2), and there's no room to wait for it.
const cutting = "000\n909\n000\n909\n909"

test "a cutting is used if the rival's tail will just have left it" {
  game = position(line(1, 0, :north, "s"), line(1, 2, :north, "ss"), map: cutting)
  expect red_route(game) is some(route) and route.size == 4
}

test "a cutting isn't used if the tail will be one move late" {
  game = position(line(1, 0, :north, "s"), line(0, 2, :east, "sas"), map: cutting)
  expect red_route(game) is none
}

test "with room to turn, a route loops until the cutting is clear" {
  yard = "00000\n99099\n00000\n00000\n00000"
  game = position(line(2, 0, :north, "s"), line(0, 2, :east, "ssas"), map: yard)
  expect red_route(game)?.size == 6
}

test "each course has a route, of the same length from either side" {
  course = each(Course.larch, Course.raven, Course.corkscrew)
  distances = Distances(course.start(:red).gorge)
  sizes = Side.all.map(side => find_route(course.start(side), side, distances)?.size)
  expect sizes[0] is not none and sizes[0] == sizes[1]
}

// In each of these, two routes meet, and only the second has left its own cars out of the way.
test "a route isn't given up because a similar one ran into its own tail" {
  (course, keys, expected) = each(
    (Course.larch, "sweddeesseadqqdssdqd", 19),
    (Course.raven, "eqdaeqsdeedasewssswedadaasaassqssqsd", 30),
  )
  game = played(course.start(:red), keys)
  expect find_route(game, :blue, Distances(game.gorge))?.size == expected
}

test "a long way round isn't counted if it meets the rival's next piece" {
  game = played(
    Course.corkscrew.start(:red),
    "aeqdswwsaeeaddedswsswedaqwsswwddwqsawsdeadqqsaaqwdaedawssasa",
  )
  distances = Distances(game.gorge)
  expect distances.from(game.train(:blue).engine()) == 14
  expect find_route(game, :blue, distances) is none
}

// On The Corkscrew, these leave Red with a long way round.
const hemmed_in = "deedswaddssqesdeadeasesdesaadesddsadq"

test "a race can need a detour that's longer than a train" {
  (reply, expected) = each(("", 39), ("s", 41))
  game = played(Course.corkscrew.start(:red), hemmed_in + reply)
  distances = Distances(game.gorge)
  expect distances.from(game.train(:red).engine()) == 27
  expect find_route(game, :red, distances)?.size == expected
}

test "a cutting isn't used if the rival's engine has to go into it first" {
  game = position(line(1, 0, :north, "s"), line(0, 2, :east, "s"), map: cutting)
  expect red_route(game) is none
}

// Straight on is closed, since it points at the square that Red has to take next.
test "the forecast doesn't begin with a move that's closed" {
  game = played(Course.larch.start(:red), "aeqdswqddaqes")
  route = find_route(game, :blue, Distances(game.gorge)) else panic("Blue has a way round")
  expect route[0].move == move("d")
}

// Whether every way on from `route` comes to a stop short of the station. Unlike the search, this
// doesn't care how long a way is.
fn is_hopeless(game: Game, side: Side, distances: Distances, route: [Piece]) -> Bool {
  last = route.last() else game.train(side).engine()
  if distances.from(last) == unreachable { return true }
  if last.square == game.gorge.station() or route.size == 100 { return false }
  all_moves.map(it => last.then(it)).all(piece => {
    not can_extend(game, side, route, piece) or is_hopeless(game, side, distances, route + [piece])
  })
}

test "the search finds no route only if there's none of any length" (seed: u32) {
  drawn = Course.all.map(course => List.filled_by(5, i => drawn_game(course, Int(seed) + i)))
  hardest = all_moves.filter_map(it => played(Course.corkscrew.start(:red), hemmed_in).after(it))
  for games in drawn + [hardest] {
    distances = Distances(games[0].gorge)
    for game in games {
      for side in Side.all {
        expect (find_route(game, side, distances) is none) == is_hopeless(game, side, distances, [])
      }
    }
  }
}
