// Why a preview is true, why every unfolding is on offer, and why `nearest` finds the right edge.
part of aim

// What you see is what you get. Nothing calls this: it's here for its claim.
pub fn does_what_it_previews(board: Board, player: Player, strip: Strip, square: Square) -> Bool {
  require board.has_edge(player, strip.edge), square.is_on_map()
  claim result

  Preview { clear, snags } = preview(board, player, strip)
  prove if snags.size > 0 { snags.has(snags[0]) }
  var after = copy board
  after.unfold(player, strip) catch _ { return not snags.is_empty() }
  source = strip.edge.reflect(square)
  snags.is_empty() and after.at(square) == board.at(if clear.has(source) { source } else { square })
}

pub proof fn only_edges_are_offered(board: Board, player: Player, edge: Edge) {
  require is_offered(board, player, edge)
  claim board.has_edge(player, edge)
  claim can_aim_at(board, player, Strip { edge, depth: 1 })

  prove hem.is_in_row(edge, 0, edge.behind(edge.first, 0))
}

pub proof fn a_legal_edge_is_offered(board: Board, player: Player, strip: Strip) {
  require board.refusal(player, strip) is none
  claim is_offered(board, player, strip.edge)

  Edge { facing, line, first, last } = strip.edge
  prove every lane in first..=last {
    crossing(board, player, facing, line, lane) is :no_cloth | :open_hem
  } by {
    prove not board.snags(player, strip, strip.edge.behind(lane, 0))
  }
}

spec fn has_same_cloth(board: Board, player: Player, a: Strip, b: Strip) -> Bool {
  a.edge == b.edge and every square: Square {
    board.lifts(player, a, square) == board.lifts(player, b, square)
  }
}

// Whatever the board would let a player unfold, they can aim at a strip that does the same.
pub proof fn every_unfolding_is_offered(board: Board, player: Player, strip: Strip) {
  require board.refusal(player, strip) is none
  decreases strip.depth
  claim any offered: Strip {
    can_aim_at(board, player, offered) and has_same_cloth(board, player, offered, strip)
  }

  a_legal_edge_is_offered(board, player, strip)
  only_edges_are_offered(board, player, strip.edge)
  if not ends_in_cloth(board, player, strip) {
    every_unfolding_is_offered(board, player, Strip { ..strip, depth: strip.depth - 1 })
  }
}

// The edge without the lanes at its ends that have no cloth.
spec fn trimmed(board: Board, player: Player, edge: Edge) -> Edge {
  require has_loose_ends(board, player, edge)
  decreases edge.last - edge.first
  claim is_offered(board, player, result) and lies_within(result, edge)
  claim every square: Square {
    if hem.is_in_row(edge, 0, square) and board.at(square).is_cloth_of(player) {
      Strip { edge: result, depth: 1 }.has(square)
    }
  }

  if not board.has_hem(player, edge, edge.first) {
    trimmed(board, player, Edge { ..edge, first: edge.first + 1 })
  } else if not board.has_hem(player, edge, edge.last) {
    trimmed(board, player, Edge { ..edge, last: edge.last - 1 })
  } else {
    edge
  }
}

// Whether the edge faces this way, and has all of these squares in its front row.
spec fn takes_in(edge: Edge, facing: Direction, squares: [Square]) -> Bool {
  edge.facing == facing and every square in squares { Strip { edge, depth: 1 }.has(square) }
}

// Of the edges on offer that take in `wanted`'s front row, the narrowest is `wanted` itself, less
// any loose ends.
proof fn the_narrowest_is_trimmed(
  board: Board,
  player: Player,
  wanted: Edge,
  front_row: [Square],
  wide_enough: [Strip],
) {
  require every square: Square {
    front_row.has(square)
      == (hem.is_in_row(wanted, 0, square) and board.at(square).is_cloth_of(player))
  }

  require every choice in wide_enough { takes_in(choice.edge, wanted.facing, front_row) }
  require every edge: Edge {
    if is_offered(board, player, edge) and takes_in(edge, wanted.facing, front_row) {
      any choice in wide_enough { choice.edge == edge }
    }
  }

  claim if is_offered(board, player, wanted) {
    has_loose_ends(board, player, wanted) and trimmed(board, player, wanted) == wanted
  }

  claim if has_loose_ends(board, player, wanted) {
    tight = trimmed(board, player, wanted)
    (any choice in wide_enough { choice.edge == tight })
      and every choice in wide_enough { lies_within(tight, choice.edge) }
  }

  if has_loose_ends(board, player, wanted) {
    tight = trimmed(board, player, wanted)
    prove front_row.has(wanted.behind(tight.first, 0))
      and front_row.has(wanted.behind(tight.last, 0))
    prove takes_in(tight, wanted.facing, front_row)
  }
}
