// How far each piece of track is from the station, if no train were in the way. That depends on
// its position, its heading, its height and whether a climb may follow it.
import ../rules/gorge { Gorge }
import ../rules/track { Heading, Piece, Square, all_moves, follows }

// This stands for the distance from a piece that leads nowhere.
pub const unreachable = 1000

pub type Distances { width: Size, length: Size, moves: List<Int> }

// Spreads outward from the station, one move at a time.
pub fn Distances.new(gorge: Gorge) -> Distances {
  count = gorge.width * gorge.length * (gorge.summit() + 1) * Heading.all.size * all_moves.size
  var table = Distances {
    width: gorge.width,
    length: gorge.length,
    moves: List.filled(count, unreachable),
  }

  var frontier = pieces_at(gorge.station(), gorge.summit())
  var distance = 0
  while not frontier.is_empty() {
    var further = List<Piece>()
    for piece in frontier {
      if gorge.obstacle(piece) is not none or table.from(piece) != unreachable { continue }
      table.moves[table.number(piece)] = distance
      further.append(pieces_before(piece))
    }

    frontier = further
    distance += 1
  }

  table
}

// The fewest moves that an engine on this piece could need.
pub fn Distances.from(self, piece: Piece) -> Int { @moves[@number(piece)] }

// Each piece that fits in the gorge has a number of its own.
fn Distances.number(self, piece: Piece) -> Int {
  place = (piece.base * @length + piece.square.y) * @width + piece.square.x
  shape = Int(piece.move.turn) * 2 + Int(piece.move.grade)
  (place * Heading.all.size + Int(piece.enters)) * all_moves.size + shape
}

fn pieces_at(square: Square, base: Size) -> List<Piece> {
  Heading.all.flat_map(enters => all_moves.map(move => Piece { square, enters, base, move }))
}

fn pieces_before(piece: Piece) -> List<Piece> {
  behind = Square { x: piece.square.x - piece.enters.dx, y: piece.square.y - piece.enters.dy }
  var found = pieces_at(behind, piece.base)
  if piece.base > 0 { found.append(pieces_at(behind, piece.base - 1)) }
  found.retain(before => follows(before, piece))
  found
}
