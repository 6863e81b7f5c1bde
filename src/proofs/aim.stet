// Lemmas about what a snip leaves of a strip.
part of aim

// The edge without the lanes at its ends that have no cloth.
spec fn trimmed(board: Board, player: Player, edge: Edge) -> Edge {
  require has_loose_ends(board, player, edge)
  decreases edge.last - edge.first
  claim is_offered(board, player, result) and lies_within(result, edge)
  claim every square: Square {
    if hem.is_in_row(edge, 0, square) and board.at(square).is_cloth_of(player) {
      Strip { edge: result, depth: 1 }.has(square)
    }
  }

  if not board.has_hem(player, edge, edge.first) {
    trimmed(board, player, Edge { ..edge, first: edge.first + 1 })
  } else if not board.has_hem(player, edge, edge.last) {
    trimmed(board, player, Edge { ..edge, last: edge.last - 1 })
  } else {
    edge
  }
}

// `has_lost_only`, for the squares on each side of the edge in one lane.
proof fn loses_only_the_hole(
  after: Board,
  before: Board,
  player: Player,
  hole: Square,
  edge: Edge,
  lane: Int,
) {
  require has_lost_only(after, before, player, hole) and -1 <= lane <= map_width
  claim every square in [edge.behind(lane, 0), edge.ahead(lane, 0)] {
    after.at(square).is_cloth_of(player)
      == (square != hole and before.at(square).is_cloth_of(player))
  }
}

proof fn a_snip_inside_only_loosens_ends(
  before: Board,
  snipped: Board,
  player: Player,
  strip: Strip,
  hole: Square,
) {
  require is_offered(before, player, strip.edge) and strip.has(hole)
  require has_lost_only(snipped, before, player, hole)
    and has_open_lane(snipped, player, strip.edge)
  claim has_loose_ends(snipped, player, strip.edge)

  Edge { facing, line, first, last } = strip.edge
  prove every lane in first..=last {
    crossing(snipped, player, facing, line, lane) != :carries_on
  } by {
    loses_only_the_hole(snipped, before, player, hole, strip.edge, lane)
  }

  loses_only_the_hole(snipped, before, player, hole, strip.edge, first - 1)
  loses_only_the_hole(snipped, before, player, hole, strip.edge, last + 1)
}

proof fn a_part_unfolds_what_is_left(
  later: Board,
  snipped: Board,
  before: Board,
  player: Player,
  strip: Strip,
  hole: Square,
  rest: Strip,
) {
  require has_lost_only(snipped, before, player, hole)
    and has_lost_only(later, before, player, hole)
  require lies_within(rest.edge, strip.edge) and rest.depth <= strip.depth
  require snipped.has_edge(player, rest.edge)
  claim unfolds_what_is_left(later, before, player, strip, hole, rest)

  Edge { first, last, .. } = rest.edge
  prove every lane in [first - 1, first, last, last + 1] {
    later.has_hem(player, rest.edge, lane) == snipped.has_hem(player, rest.edge, lane)
  } by {
    loses_only_the_hole(snipped, before, player, hole, rest.edge, lane)
    loses_only_the_hole(later, before, player, hole, rest.edge, lane)
  }
}
