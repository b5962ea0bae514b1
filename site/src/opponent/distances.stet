// How far each piece of track is from the station, if no train were in the way. That depends on
// its position, its heading, its height and whether a climb may follow it.
import ../rules/gorge { Gorge, holds }
import ../rules/track { Heading, Piece, Square, all_moves, follows }

part proofs/distances

// This stands for the distance from a piece that leads nowhere.
pub const unreachable = 1000

pub type Distances { width: Size, length: Size, moves: List<Size> }

// Whether `next` could follow `piece`, if no train were in the way.
pub spec fn is_step(gorge: Gorge, piece: Piece, next: Piece) -> Bool {
  holds(gorge, piece) and holds(gorge, next) and follows(piece, next)
}

// Whether an engine on `piece` could be at the station within this many moves, if no train were in
// the way.
pub spec fn can_arrive(gorge: Gorge, piece: Piece, moves: Int) -> Bool {
  if piece.square == gorge.station() { return true }
  moves > 0 and any next: Piece {
    is_step(gorge, piece, next) and can_arrive(gorge, next, moves - 1)
  }
}

// The station is no moves away, and any other piece is one move further than the best that can
// follow it. Only the true distances fit that.
pub spec fn Distances.are_exact(self, gorge: Gorge) -> Bool {
  every piece: Piece {
    if holds(gorge, piece) {
      0 <= @entry(piece) <= unreachable
        and (@entry(piece) == 0) == (piece.square == gorge.station())
        and (every next: Piece {
          if is_step(gorge, piece, next) { @entry(piece) <= @entry(next) + 1 }
        })
        and (@entry(piece) == unreachable or @accounts_for(gorge, piece, @entry(piece)))
    }
  }
}

// Whether the table shows a way from `piece` that takes just this many moves.
pub spec fn Distances.accounts_for(self, gorge: Gorge, piece: Piece, distance: Int) -> Bool {
  if distance == 0 { return piece.square == gorge.station() }
  any next: Piece { is_step(gorge, piece, next) and @entry(next) == distance - 1 }
}

// An exact table gives the fewest moves in which an engine could arrive.
pub proof fn counts_the_fewest_moves(distances: Distances, gorge: Gorge, piece: Piece) {
  require holds(gorge, piece)
  claim every moves in 0..unreachable {
    if distances.are_exact(gorge) {
      can_arrive(gorge, piece, moves) == (distances.entry(piece) <= moves)
    }
  } by {
    agrees_within(distances, gorge, piece, moves)
  }
}

// Spreads outward from the station, one move at a time.
pub fn Distances.new(gorge: Gorge) -> Distances {
  claim result.are_exact(gorge)

  var table = Distances.blank(gorge)
  var frontier = pieces_at(gorge.station(), gorge.summit())
  var distance = 0
  while not frontier.is_empty() and distance < unreachable {
    // Only pieces that are nearer than the frontier have been recorded so far.
    invariant is_settled(table, gorge, distance - 1)
    invariant is_wave(table, gorge, frontier, distance)
    invariant misses_nothing(table, gorge, distance, frontier, [])

    var further = List<Piece>()
    for at, piece in frontier {
      invariant is_settled(table, gorge, distance)
      invariant is_wave(table, gorge, frontier, distance)
      invariant is_wave(table, gorge, further, distance + 1)
      invariant misses_nothing(table, gorge, distance, frontier[at..], further)

      if gorge.obstacle(piece) is not none or table.from(piece) != unreachable { continue }
      table.record(gorge, piece, distance)
      further.append(pieces_before(piece))
    }

    frontier = further
    distance += 1
  }

  table
}

fn Distances.blank(gorge: Gorge) -> Distances {
  claim result.has_room_for(gorge)
  claim every piece: Piece { result.entry(piece) == unreachable }

  count = gorge.width * gorge.length * (gorge.summit() + 1) * Heading.all.size * all_moves.size
  Distances { width: gorge.width, length: gorge.length, moves: List.filled(count, unreachable) }
}

fn Distances.record(edit self, gorge: Gorge, piece: Piece, distance: Int) {
  proved require @has_room_for(gorge) and holds(gorge, piece)
  claim @has_room_for(gorge)
  claim every other: Piece {
    if holds(gorge, other) {
      @entry(other) == if other == piece { distance } else { (old self).entry(other) }
    }
  }

  // No two pieces share a slot.
  prove every other: Piece {
    if holds(gorge, other) and other != piece {
      slot(@width, @length, other) != slot(@width, @length, piece)
    }
  }

  @moves[@number(piece)] = distance
}

// The fewest moves that an engine on this piece could need.
pub fn Distances.from(self, piece: Piece) -> Size {
  claim result == @entry(piece)

  @moves[@number(piece)]
}

// This is `from`, for claims. Unlike that, it has an answer for a piece outside the gorge.
pub spec fn Distances.entry(self, piece: Piece) -> Int {
  opaque
  at = slot(@width, @length, piece)
  if 0 <= at < @moves.size { @moves[at] } else { unreachable }
}

// Each piece that fits in the gorge has a number of its own.
fn Distances.number(self, piece: Piece) -> Int {
  claim result == slot(@width, @length, piece)

  place = (piece.base * @length + piece.square.y) * @width + piece.square.x
  shape = Int(piece.move.turn) * 2 + Int(piece.move.grade)
  (place * Heading.all.size + Int(piece.enters)) * all_moves.size + shape
}

// This is `number`, in arithmetic that can't overflow.
spec fn slot(width: Int, length: Int, piece: Piece) -> Int {
  opaque
  place = (piece.base * length + piece.square.y) * width + piece.square.x
  place * 24 + Int(piece.enters) * 6 + Int(piece.move.turn) * 2 + Int(piece.move.grade)
}

fn pieces_at(square: Square, base: Size) -> List<Piece> {
  claim every piece: Piece {
    result.has(piece) == (piece.square == square and piece.base == base)
  }

  Heading.all.flat_map(enters => all_moves.map(move => Piece { square, enters, base, move }))
}

fn pieces_before(piece: Piece) -> List<Piece> {
  claim every before in result { follows(before, piece) }
  claim every before: Piece {
    if follows(before, piece) returns true { result.has(before) }
  }

  behind = Square { x: piece.square.x - piece.enters.dx, y: piece.square.y - piece.enters.dy }
  var found = pieces_at(behind, piece.base)
  if piece.base > 0 { found.append(pieces_at(behind, piece.base - 1)) }
  found.retain(before => follows(before, piece))
  found
}
