// The strips that a player can point at, and what each would do.
import ./board { Board, Player }
import ./geometry { Depth, Direction, Edge, Square, Strip }
import ./hem { cloth_behind, crossing, ends_in_cloth, greatest_depth, has_open_lane }

part proofs/aim

// The strip's squares of cloth. Those that are `clear` would land on open meadow, and `snags`
// wouldn't.
pub data Preview { clear: List<Square> = [], snags: List<Square> = [] }

// Whether `shown` has all the cloth in the strip's first few rows, rightly sorted, and nothing
// else.
pub spec fn shows_rows(
  shown: Preview,
  board: Board,
  player: Player,
  strip: Strip,
  rows: Int,
) -> Bool {
  every square: Square {
    is_listed = board.lifts(player, strip, square) and strip.edge.distance_behind(square) < rows
    shown.snags.has(square) == (is_listed and board.snags(player, strip, square))
      and shown.clear.has(square) == (is_listed and not board.snags(player, strip, square))
  }
}

pub fn preview(board: Board, player: Player, strip: Strip) -> Preview {
  claim shows_rows(result, board, player, strip, strip.depth)

  var found = Preview {}
  for distance in 0..strip.depth {
    // The rows nearer the edge are done, and the loop below adds this one.
    invariant shows_rows(found, board, player, strip, distance)

    spec before = found
    row = cloth_behind(board, player, strip.edge, distance)
    for index, square in row {
      invariant every other: Square {
        found.snags.has(other)
          == (before.snags.has(other)
            or (row[..index].has(other) and board.snags(player, strip, other)))
      }

      invariant every other: Square {
        found.clear.has(other)
          == (before.clear.has(other)
            or (row[..index].has(other) and not board.snags(player, strip, other)))
      }

      if board.snags(player, strip, square) {
        found.snags.push(square)
      } else {
        found.clear.push(square)
      }
    }
  }

  found
}

// One of the squares that the unfolding covers, about halfway out.
pub fn middle_of_new_cloth(board: Board, player: Player, strip: Strip) -> Square {
  proved require board.refusal(player, strip) is none
  claim result.is_on_map() and board.lifts(player, strip, strip.edge.reflect(result))

  lifted = preview(board, player, strip).clear
  prove lifted.has(strip.edge.behind(strip.edge.first, 0))
  strip.edge.reflect(lifted[lifted.size / 2])
}

spec fn is_thinnest_first(strips: [Strip]) -> Bool {
  every later in 0..strips.size {
    every earlier in 0..later { strips[earlier].depth < strips[later].depth }
  }
}

// The strips behind one of the player's edges, thinnest first. Each has more cloth than the last.
pub fn strips_behind(board: Board, player: Player, edge: Edge) -> List<Strip> {
  claim every strip: Strip {
    result.has(strip) == (strip.edge == edge and ends_in_cloth(board, player, strip))
  }

  claim is_thinnest_first(result)

  var strips = List<Strip>()
  for distance in 0..greatest_depth(edge) {
    invariant every strip: Strip {
      strips.has(strip)
        == (strip.edge == edge and strip.depth <= distance and ends_in_cloth(board, player, strip))
    }

    row = cloth_behind(board, player, edge, distance)
    if not row.is_empty() { strips.push(Strip { edge, depth: Depth(distance + 1) }) }
  }

  strips
}

fn faces_meadow(board: Board, player: Player, edge: Edge) -> Bool {
  claim result == has_open_lane(board, player, edge)

  for lane in edge.first..=edge.last {
    if crossing(board, player, edge.facing, edge.line, lane) is :open_hem { return true }
  }

  false
}

pub spec fn is_offered(board: Board, player: Player, edge: Edge) -> Bool {
  hem.is_inland(edge)
    and hem.is_span(board, player, :any_hem, edge)
    and has_open_lane(board, player, edge)
}

// Whether the strip's edge is among the `choices`, and the strip is one of the `strips_behind` it.
pub spec fn can_aim_at(board: Board, player: Player, strip: Strip) -> Bool {
  is_offered(board, player, strip.edge) and ends_in_cloth(board, player, strip)
}

// The deepest strip that fits, and how many squares it covers. If none fits, it's the thinnest.
fn best_strip(board: Board, player: Player, edge: Edge) -> (Strip, Size) {
  proved require is_offered(board, player, edge)
  claim result.0.edge == edge and can_aim_at(board, player, result.0)

  proof only_edges_are_offered(board, player, edge)
  var best = Strip { edge, depth: 1 }, size = 0
  for strip in strips_behind(board, player, edge) {
    invariant best.edge == edge and ends_in_cloth(board, player, best)

    Preview { clear, snags } = preview(board, player, strip)
    if not snags.is_empty() { break }
    (best, size) = (strip, clear.size)
  }

  (best, size)
}

// The best strip for each of the player's edges that has some meadow in front of it, with the
// largest unfolding first. Edges that are refused come last, and are listed so that the player can
// see what to snip.
pub fn choices(board: Board, player: Player) -> List<Strip> {
  claim every choice in result { can_aim_at(board, player, choice) }
  claim every edge: Edge {
    if is_offered(board, player, edge) {
      any choice in result { choice.edge == edge }
    }
  }

  claim if board.has_room(player) { not result.is_empty() }

  proof hem.room_means_a_run(board, player, :any_hem)
  edges = hem.spans(board, player, :any_hem).filter(edge => faces_meadow(board, player, edge))

  // This step keeps the proof quick.
  prove every edge: Edge { edges.has(edge) == is_offered(board, player, edge) }
  found = edges.map(edge => best_strip(board, player, edge))
  found.sorted_by(((_, size)) => -size).map(((strip, _)) => strip)
}

// Whether the two face the same way from the same line, and `outer` has all of `inner`'s lanes.
pub spec fn lies_within(inner: Edge, outer: Edge) -> Bool {
  inner.facing == outer.facing
    and inner.line == outer.line
    and outer.first <= inner.first
    and inner.last <= outer.last
}

// Whether this would be an edge on offer but for lanes with no cloth at its ends.
pub spec fn has_loose_ends(board: Board, player: Player, edge: Edge) -> Bool {
  hem.is_inland(edge)
    and has_open_lane(board, player, edge)
    and not board.has_hem(player, edge, edge.first - 1)
    and not board.has_hem(player, edge, edge.last + 1)
    and every lane in edge.first..=edge.last {
      crossing(board, player, edge.facing, edge.line, lane) != :carries_on
    }
}

// The strip that the player can choose now that's most like `wanted`, whose corners may have been
// snipped off, or not made yet. Its edge is the narrowest that takes in what's left of `wanted`'s
// hem. Returns none if that has no meadow in front of it.
pub fn nearest(board: Board, player: Player, wanted: Strip) -> Strip? {
  claim if result is some(strip) { can_aim_at(board, player, strip) }
  claim if result is not none { has_open_lane(board, player, wanted.edge) }
  claim if can_aim_at(board, player, wanted) { result == wanted }

  // It's only wider than `wanted` if the hem runs on past one of that one's ends.
  claim if result is some(strip) and has_loose_ends(board, player, wanted.edge) {
    lies_within(strip.edge, wanted.edge) and strip.depth <= wanted.depth
  }

  if not faces_meadow(board, player, wanted.edge) { return none }
  front_row = cloth_behind(board, player, wanted.edge, 0)
  wide_enough = choices(board, player).filter(choice => {
    choice.edge.facing == wanted.edge.facing
      and front_row.all(square => Strip { ..choice, depth: 1 }.has(square))
  })

  proof the_narrowest_is_trimmed(board, player, wanted.edge, front_row, wide_enough)
  closest = try wide_enough.min_by(choice => choice.edge.last - choice.edge.first)
  strips_behind(board, player, closest.edge).last_where(strip => strip.depth <= wanted.depth)
}
