// Why a player who has room always has a span of hem with meadow in front of it.
part of hem

// The lane at one end of the run that `lane` is in.
spec fn end_of_run(
  board: Board,
  player: Player,
  kind: RunKind,
  facing: Direction,
  line: Line,
  lane: Lane,
  is_forward: Bool,
) -> Lane {
  decreases if is_forward { map_width - lane } else { lane }
  claim if is_forward { result >= lane } else { result <= lane }
  claim not is_in_run(
    kind,
    crossing(board, player, facing, line, result + if is_forward { 1 } else { -1 }),
  )
  claim every passed in min(lane, result)..=max(lane, result) {
    passed == lane or is_in_run(kind, crossing(board, player, facing, line, passed))
  }

  next = lane + if is_forward { 1 } else { -1 }
  if not is_in_run(kind, crossing(board, player, facing, line, next)) { return lane }
  end_of_run(board, player, kind, facing, line, next, is_forward)
}

// A span with no notch in it, and with meadow in front.
pub spec fn is_one_run(board: Board, player: Player, kind: RunKind, edge: Edge) -> Bool {
  is_inland(edge)
    and is_span(board, player, kind, edge)
    and has_open_lane(board, player, edge)
    and every lane in edge.first..=edge.last {
      is_in_run(kind, crossing(board, player, edge.facing, edge.line, lane))
    }
}

proof fn open_square_is_in_a_run(
  board: Board,
  player: Player,
  kind: RunKind,
  square: Square,
  facing: Direction,
) {
  require board.borders_meadow(player, square, facing)
  claim any edge: Edge { is_one_run(board, player, kind, edge) }

  lane = if facing is :north | :south { square.x } else { square.y }
  line = match facing {
    :north => square.y
    :east => square.x + 1
    :south => square.y + 1
    :west => square.x
  }

  prove crossing(board, player, facing, line, lane) == :open_hem
  first = end_of_run(board, player, kind, facing, line, lane, is_forward: false)
  last = end_of_run(board, player, kind, facing, line, lane, is_forward: true)
  prove is_in_run(kind, crossing(board, player, facing, line, last))
  prove is_one_run(board, player, kind, Edge { facing, line, first, last })
}

pub proof fn room_means_a_run(board: Board, player: Player, kind: RunKind) {
  claim if board.has_room(player) {
    any edge: Edge { is_one_run(board, player, kind, edge) }
  }

  prove every square: Square, facing: Direction {
    if board.borders_meadow(player, square, facing) {
      any edge: Edge { is_one_run(board, player, kind, edge) }
    }
  } by {
    open_square_is_in_a_run(board, player, kind, square, facing)
  }
}
