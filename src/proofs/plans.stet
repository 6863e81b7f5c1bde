// Why a player who has room always has a stretch of hem to unfold, and why a plan works.
part of plans

// The lane at one end of the run that `lane` is in.
spec fn end_of_run(
  board: Board,
  player: Player,
  kind: RunKind,
  facing: Direction,
  line: Line,
  lane: Lane,
  is_forward: Bool,
) -> Lane {
  decreases if is_forward { map_width - lane } else { lane }
  claim if is_forward { result >= lane } else { result <= lane }
  claim not is_in_run(
    kind,
    crossing(board, player, facing, line, result + if is_forward { 1 } else { -1 }),
  )
  claim every passed in min(lane, result)..=max(lane, result) {
    passed == lane or is_in_run(kind, crossing(board, player, facing, line, passed))
  }

  next = lane + if is_forward { 1 } else { -1 }
  if not is_in_run(kind, crossing(board, player, facing, line, next)) { return lane }
  end_of_run(board, player, kind, facing, line, next, is_forward)
}

// A stretch with no notch in it, and with meadow in front.
pub spec fn is_one_run(board: Board, player: Player, kind: RunKind, edge: Edge) -> Bool {
  is_inland(edge)
    and is_stretch(board, player, kind, edge)
    and has_open_lane(board, player, edge)
    and every lane in edge.first..=edge.last {
      is_in_run(kind, crossing(board, player, edge.facing, edge.line, lane))
    }
}

proof fn open_square_is_in_a_run(
  board: Board,
  player: Player,
  kind: RunKind,
  square: Square,
  facing: Direction,
) {
  require board.borders_meadow(player, square, facing)
  claim any edge: Edge { is_one_run(board, player, kind, edge) }

  lane = if facing is :north | :south { square.x } else { square.y }
  line = match facing {
    :north => square.y
    :east => square.x + 1
    :south => square.y + 1
    :west => square.x
  }

  prove crossing(board, player, facing, line, lane) == :open_hem
  first = end_of_run(board, player, kind, facing, line, lane, is_forward: false)
  last = end_of_run(board, player, kind, facing, line, lane, is_forward: true)
  prove is_in_run(kind, crossing(board, player, facing, line, last))
  prove is_one_run(board, player, kind, Edge { facing, line, first, last })
}

pub proof fn room_means_a_run(board: Board, player: Player, kind: RunKind) {
  claim if board.has_room(player) {
    any edge: Edge { is_one_run(board, player, kind, edge) }
  }

  prove every square: Square, facing: Direction {
    if board.borders_meadow(player, square, facing) {
      any edge: Edge { is_one_run(board, player, kind, edge) }
    }
  } by {
    open_square_is_in_a_run(board, player, kind, square, facing)
  }
}

proof fn an_open_stretch_means_room(board: Board, player: Player, edge: Edge) {
  require is_stretch(board, player, :open_hem, edge)
  claim board.has_room(player)

  meadow_means_room(board, player, edge.behind(edge.first, 0), edge.facing)
}

spec fn is_snipped_at(after: Board, before: Board, holes: [Square]) -> Bool {
  every square: Square {
    after.at(square) == if holes.has(square) { :molehill } else { before.at(square) }
  }
}

proof fn snips_only_as_needed(
  board: Board,
  snipped: Board,
  player: Player,
  plan: Plan,
  square: Square,
) {
  require plan.is_sound(board, player), is_snipped_at(snipped, board, plan.snips)
  claim snipped.at(square)
    == if needs_snip(board, player, plan.strip.edge, plan.strip.depth, square) {
      :molehill
    } else {
      board.at(square)
    }
}

proof fn snips_free_the_strip(board: Board, snipped: Board, player: Player, plan: Plan) {
  require plan.is_sound(board, player), is_snipped_at(snipped, board, plan.snips)
  claim snipped.refusal(player, plan.strip) is none

  edge = plan.strip.edge
  prove every lane in [edge.first - 1, edge.first, edge.last, edge.last + 1] {
    snipped.has_hem(player, edge, lane) == (edge.first <= lane <= edge.last)
  } by {
    snips_only_as_needed(board, snipped, player, plan, edge.behind(lane, 0))
    snips_only_as_needed(board, snipped, player, plan, edge.ahead(lane, 0))
  }

  prove every square: Square {
    if square.is_on_map() { not snipped.snags(player, plan.strip, square) }
  } by {
    snips_only_as_needed(board, snipped, player, plan, square)
    snips_only_as_needed(board, snipped, player, plan, edge.reflect(square))
  }
}

pub proof fn a_plan_starts_legally(board: Board, player: Player, plan: Plan) {
  require plan.is_sound(board, player)
  claim game.is_legal(board, player, plan.first_move())

  if plan.snips.is_empty() { snips_free_the_strip(board, board, player, plan) }
}
