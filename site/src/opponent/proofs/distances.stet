// What's true of the table while it's being filled in, and why it then has the fewest moves.
part of distances

// Each distance that has been recorded is at most `most`, and some way takes that long.
spec fn is_settled(table: Distances, gorge: Gorge, most: Int) -> Bool {
  every piece: Piece {
    if holds(gorge, piece) and table.entry(piece) != unreachable {
      0 <= table.entry(piece) <= most and table.accounts_for(gorge, piece, table.entry(piece))
    }
  }
}

// From each of these pieces, some way takes `distance` moves.
spec fn is_wave(table: Distances, gorge: Gorge, pieces: [Piece], distance: Int) -> Bool {
  every piece in pieces {
    if holds(gorge, piece) { table.accounts_for(gorge, piece, distance) }
  }
}

// A piece whose entry is still too large is waiting in the wave that will put it right.
spec fn misses_nothing(
  table: Distances,
  gorge: Gorge,
  distance: Int,
  wave: [Piece],
  further: [Piece],
) -> Bool {
  (every piece: Piece {
    if holds(gorge, piece) and piece.square == gorge.station() {
      table.entry(piece) == 0 or (distance == 0 and wave.has(piece))
    }
  })
    and every piece: Piece {
      every next: Piece {
        if is_step(gorge, piece, next) and table.entry(piece) > table.entry(next) + 1 {
          (table.entry(next) == distance - 1 and wave.has(piece))
            or (table.entry(next) == distance and further.has(piece))
        }
      }
    }
}

spec fn Distances.has_room_for(self, gorge: Gorge) -> Bool {
  @width == gorge.width and @length == gorge.length
}

proof fn agrees_within(table: Distances, gorge: Gorge, piece: Piece, moves: Int) {
  require table.are_exact(gorge) and holds(gorge, piece) and 0 <= moves < unreachable
  decreases moves
  claim can_arrive(gorge, piece, moves) == (table.entry(piece) <= moves)

  prove every next: Piece {
    if moves > 0 and is_step(gorge, piece, next) {
      can_arrive(gorge, next, moves - 1) == (table.entry(next) <= moves - 1)
    }
  } by {
    agrees_within(table, gorge, next, moves - 1)
  }
}
