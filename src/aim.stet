// The strips that a player can point at, and what each would do.
import ./board { Board, Player }
import ./geometry { Depth, Edge, Square, Strip }
import ./plans { cloth_behind, greatest_depth, stretches }

// The strip's squares of cloth. Those that are `clear` would land on open meadow, and `snags`
// wouldn't.
pub data Preview { clear: List<Square> = [], snags: List<Square> = [] }

// Whether `shown` has all the cloth in the strip's first few rows, rightly sorted, and nothing
// else.
pub spec fn shows_rows(
  shown: Preview,
  board: Board,
  player: Player,
  strip: Strip,
  rows: Int,
) -> Bool {
  every square: Square {
    is_listed = board.lifts(player, strip, square) and strip.edge.distance_behind(square) < rows
    shown.snags.has(square) == (is_listed and board.snags(player, strip, square))
      and shown.clear.has(square) == (is_listed and not board.snags(player, strip, square))
  }
}

pub fn preview(board: Board, player: Player, strip: Strip) -> Preview {
  claim shows_rows(result, board, player, strip, strip.depth)

  var found = Preview {}
  for distance in 0..strip.depth {
    invariant shows_rows(found, board, player, strip, distance)

    spec before = found
    row = cloth_behind(board, player, strip.edge, distance)
    for index, square in row {
      invariant every other: Square {
        found.snags.has(other)
          == (before.snags.has(other)
            or (row[..index].has(other) and board.snags(player, strip, other)))
      }

      invariant every other: Square {
        found.clear.has(other)
          == (before.clear.has(other)
            or (row[..index].has(other) and not board.snags(player, strip, other)))
      }

      if board.snags(player, strip, square) {
        found.snags.push(square)
      } else {
        found.clear.push(square)
      }
    }
  }

  found
}

// What you see is what you get. Nothing calls this: it's here for its claim.
pub fn does_what_it_previews(board: Board, player: Player, strip: Strip, square: Square) -> Bool {
  require board.has_edge(player, strip.edge), square.is_on_map()
  claim result

  Preview { clear, snags } = preview(board, player, strip)
  prove if snags.size > 0 { snags.has(snags[0]) }
  var after = copy board
  after.unfold(player, strip) catch _ { return not snags.is_empty() }
  source = strip.edge.reflect(square)
  prove not board.snags(player, strip, source)
  snags.is_empty() and after.at(square) == board.at(if clear.has(source) { source } else { square })
}

// The strips behind one of the player's edges, thinnest first. Each has more cloth than the last.
pub fn strips_behind(board: Board, player: Player, edge: Edge) -> List<Strip> {
  var strips = List<Strip>()
  for distance in 0..greatest_depth(edge) {
    if not cloth_behind(board, player, edge, distance).is_empty() {
      strips.push(Strip { edge, depth: Depth(distance + 1) })
    }
  }

  strips
}

fn faces_meadow(board: Board, player: Player, edge: Edge) -> Bool {
  not preview(board, player, Strip { edge, depth: 1 }).clear.is_empty()
}

// A strip for each of the player's edges that has some meadow in front of it, with the largest
// unfolding first. It's the deepest that fits, or the thinnest if none does. Edges that are refused
// come last, and are listed so that the player can see what to snip.
pub fn choices(board: Board, player: Player) -> List<Strip> {
  var found = List<(Strip, Int)>()
  for edge in stretches(board, player, :any_hem) {
    if not faces_meadow(board, player, edge) { continue }
    var best = Strip { edge, depth: 1 }, size = 0
    for strip in strips_behind(board, player, edge) {
      Preview { clear, snags } = preview(board, player, strip)
      if not snags.is_empty() { break }
      (best, size) = (strip, clear.size)
    }

    found.push((best, size))
  }

  found.sorted_by(((_, size)) => -size).map(((strip, _)) => strip)
}

// The strip that the player can choose now that's most like `wanted`, whose corners may have been
// snipped off, or not made yet. Its edge is the narrowest that takes in what's left of `wanted`'s
// hem. Returns none if that has no meadow in front of it.
pub fn nearest(board: Board, player: Player, wanted: Strip) -> Strip? {
  if not faces_meadow(board, player, wanted.edge) { return none }
  hem = cloth_behind(board, player, wanted.edge, 0)
  wide_enough = choices(board, player).filter(choice => {
    choice.edge.facing == wanted.edge.facing
      and hem.all(square => Strip { ..choice, depth: 1 }.has(square))
  })

  closest = try wide_enough.min_by(choice => choice.edge.last - choice.edge.first)
  strips_behind(board, player, closest.edge).last_where(strip => strip.depth <= wanted.depth)
}
