// The gorges that can be raced, and where the trains stand at the start.
import ./game { Game, Side }
import ./gorge { Gorge }
import ./track { Move, Piece, Square, Turn }
import ./train { Train }

const larch_map = """
  7666667
  6333336
  3333333
  3333333
  4333334
  0000000
  0000000
  0000000
  0000000
  0000000
  """

const raven_map = """
  9888889
  8555558
  5555555
  5555555
  6555556
  5333335
  3333333
  3333333
  3333333
  0002000
  0001000
  0000000
  0000000
  0000000
  """

const corkscrew_map = """
  8999998
  6666666
  6666666
  6666666
  7667667
  3333333
  3333333
  3335333
  3333333
  4333334
  0000000
  0003000
  0000000
  0000000
  0000000
  0000000
  """

pub table Course | title: Str      | cars: Int | map: Str {
  larch          | "Larch Gully"   | 8         | larch_map
  raven          | "Raven Falls"   | 9         | raven_map
  corkscrew      | "The Corkscrew" | 10        | corkscrew_map
}

pub fn Course.start(self, first: Side) -> Game {
  gorge = Gorge(@map)
  mover = starting_train(gorge, first, @cars)
  waiter = starting_train(gorge, first.other(), @cars)
  Game.between(gorge, first, mover, waiter) else panic("{@title} has no room for its trains")
}

// Each train waits in a hairpin by its own wall, with its engine facing up the gorge.
fn starting_train(gorge: Gorge, side: Side, cars: Int) -> Train {
  (x, inward) = if side == :red { (0, Turn.left) } else { (gorge.width - 1, Turn.right) }
  bend = cars / 2
  straight = Move { turn: :straight, grade: :level }
  var piece = Piece { square: Square { x, y: bend }, enters: :south, base: 0, move: straight }
  var pieces: List<Piece> = [piece]
  for i in 1..cars {
    is_curve = i == bend or i == bend + 1
    piece = piece.then(if is_curve { Move { turn: inward, grade: :level } } else { straight })
    pieces.push(piece)
  }

  Train.standing_on(pieces) else panic("a hairpin never crosses itself")
}
