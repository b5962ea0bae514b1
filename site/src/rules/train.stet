// A train, and the track that it stands on.
import ./track { Move, Piece, are_clear, follows }

// `pieces` runs from the tail to the engine, which counts as one of the cars.
pub type Train { pub readonly cars: Size, pub readonly pieces: List<Piece> }
  // A train occupies exactly as many pieces as it has cars.
  claim @pieces.size == @cars and @cars >= 1
  // It's never broken in two, and never stands on two climbs in a row.
  claim every i in 1..@pieces.size { follows(@pieces[i - 1], @pieces[i]) }
  // Wherever it crosses itself there's a full level between, so no piece is counted twice.
  claim every j in 0..@pieces.size {
    every i in 0..j { are_clear(@pieces[i], @pieces[j]) }
  }

// A train with a car on each piece, or none if no train could stand on them.
pub fn Train.standing_on(pieces: [Piece]) -> Train? {
  claim if result is some(train) { train.pieces == pieces }

  if pieces.is_empty() { return none }
  for i, piece in pieces {
    if i > 0 and not follows(pieces[i - 1], piece) { return none }
    if not pieces[..i].all(earlier => are_clear(earlier, piece)) { return none }
  }

  Train { cars: pieces.size, pieces }
}

pub fn Train.engine(self) -> Piece { @pieces[@cars - 1] }

// How many moves this train has to make before none of its cars is in the way of `piece`.
pub fn Train.moves_to_clear(self, piece: Piece) -> Size {
  claim result <= @cars
  claim every i in result..@cars { are_clear(@pieces[i], piece) }
  claim result == 0 or not are_clear(@pieces[result - 1], piece)

  for i in reverse 0..@cars {
    if not are_clear(@pieces[i], piece) { return i + 1 }
  }

  0
}

// Lays one piece and pulls every car forward. The tail moves as the engine does, so the engine may
// take the very place that the tail is leaving.
pub fn Train.advance(edit self, move: Move) {
  proved require @engine().allows(move) and @moves_to_clear(@engine().then(move)) <= 1
  claim @cars == old @cars
  claim @pieces == (old @pieces)[1..] + [(old self).engine().then(move)]

  laid = @engine().then(move)
  _ = @pieces.remove(0)
  @pieces.push(laid)
}
