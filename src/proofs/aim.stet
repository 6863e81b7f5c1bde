// Lemmas about the strips that are on offer.
part of aim

// The edge without the lanes at its ends that have no cloth.
spec fn trimmed(board: Board, player: Player, edge: Edge) -> Edge {
  require has_loose_ends(board, player, edge)
  decreases edge.last - edge.first
  claim is_offered(board, player, result) and lies_within(result, edge)
  claim every square: Square {
    if hem.is_in_row(edge, 0, square) and board.at(square).is_cloth_of(player) {
      Strip { edge: result, depth: 1 }.has(square)
    }
  }

  if not board.has_hem(player, edge, edge.first) {
    trimmed(board, player, Edge { ..edge, first: edge.first + 1 })
  } else if not board.has_hem(player, edge, edge.last) {
    trimmed(board, player, Edge { ..edge, last: edge.last - 1 })
  } else {
    edge
  }
}
