// The gorges that can be raced, and where the trains stand at the start.
import ./game { Game, Side }
import ./gorge { Gorge }
import ./track { Move, Piece, Square, Turn }
import ./train { Train }

const larch_map = """
  76667
  43334
  33333
  33333
  43334
  00000
  00000
  00000
  00000
  00000
  """

const raven_map = """
  98889
  66666
  55555
  55555
  65556
  33333
  33333
  33333
  43434
  00100
  00000
  00000
  00000
  00000
  """

const corkscrew_map = """
  89998
  66666
  66666
  66666
  76767
  33333
  33533
  33333
  33433
  00000
  00000
  00000
  00000
  00000
  00000
  """

pub table Course | title: Str      | cars: Int | map: Str {
  larch          | "Larch Gully"   | 8         | larch_map
  raven          | "Raven Falls"   | 9         | raven_map
  corkscrew      | "The Corkscrew" | 10        | corkscrew_map
}

pub fn Course.start(self, first: Side) -> Game {
  gorge = Gorge(@map)
  mover = starting_train(gorge, first, @cars)
  waiter = starting_train(gorge, first.other(), @cars)
  Game.between(gorge, first, mover, waiter) else panic("{@title} has no room for its trains")
}

// Each train waits in a hairpin by its own wall, with its engine facing up the gorge.
fn starting_train(gorge: Gorge, side: Side, cars: Int) -> Train {
  (x, inward) = if side == :red { (0, Turn.left) } else { (gorge.width - 1, Turn.right) }
  bend = cars / 2
  straight = Move { turn: :straight, grade: :level }
  var piece = Piece { square: Square { x, y: bend }, enters: :south, base: 0, move: straight }
  var pieces: List<Piece> = [piece]
  for i in 1..cars {
    is_curve = i == bend or i == bend + 1
    piece = piece.then(if is_curve { Move { turn: inward, grade: :level } } else { straight })
    pieces.push(piece)
  }

  Train.standing_on(pieces) else panic("a hairpin never crosses itself")
}
