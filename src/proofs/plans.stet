// Why a plan works, and goes on working as it's carried out.
part of plans

proof fn a_stretch_means_room(board: Board, player: Player, edge: Edge) {
  require is_stretch(board, player, edge)
  claim board.has_room(player)

  meadow_means_room(board, player, edge.behind(edge.first, 0), edge.facing)
}

spec fn is_snipped_at(after: Board, before: Board, holes: [Square]) -> Bool {
  every square: Square {
    after.at(square) == if holes.has(square) { :molehill } else { before.at(square) }
  }
}

proof fn snips_only_as_needed(
  board: Board,
  snipped: Board,
  player: Player,
  plan: Plan,
  square: Square,
) {
  require plan.is_sound(board, player), is_snipped_at(snipped, board, plan.snips)
  claim snipped.at(square)
    == if needs_snip(board, player, plan.strip.edge, plan.strip.depth, square) {
      :molehill
    } else {
      board.at(square)
    }
}

proof fn snips_free_the_strip(board: Board, snipped: Board, player: Player, plan: Plan) {
  require plan.is_sound(board, player), is_snipped_at(snipped, board, plan.snips)
  claim snipped.refusal(player, plan.strip) is none

  edge = plan.strip.edge
  prove every lane in [edge.first - 1, edge.first, edge.last, edge.last + 1] {
    snipped.has_hem(player, edge, lane) == (edge.first <= lane <= edge.last)
  } by {
    snips_only_as_needed(board, snipped, player, plan, edge.behind(lane, 0))
    snips_only_as_needed(board, snipped, player, plan, edge.ahead(lane, 0))
  }

  prove every square: Square {
    if square.is_on_map() { not snipped.snags(player, plan.strip, square) }
  } by {
    snips_only_as_needed(board, snipped, player, plan, square)
    snips_only_as_needed(board, snipped, player, plan, edge.reflect(square))
  }
}

pub proof fn a_plan_starts_legally(board: Board, player: Player, plan: Plan) {
  require plan.is_sound(board, player)
  claim game.is_legal(board, player, plan.first_move())

  if plan.snips.is_empty() { snips_free_the_strip(board, board, player, plan) }
}

// Whether the square hasn't turned into meadow, or into the player's cloth.
spec fn is_nothing_new(before: Board, after: Board, player: Player, square: Square) -> Bool {
  (before.at(square).is_cloth_of(player) or not after.at(square).is_cloth_of(player))
    and (before.at(square) == :meadow or after.at(square) != :meadow)
}

// While a strip would cover the same squares, it keeps its two ends and its farthest row.
proof fn a_strip_keeps_its_shape(before: Board, after: Board, player: Player, strip: Strip) {
  require is_stretch(before, player, strip.edge), ends_in_new_cloth(before, player, strip)
  require every square: Square {
    would_cover(after, player, strip.edge, strip.depth, square)
      == would_cover(before, player, strip.edge, strip.depth, square)
  }

  require every square: Square { is_nothing_new(before, after, player, square) }

  claim is_stretch(after, player, strip.edge) and ends_in_new_cloth(after, player, strip)

  Strip { edge, depth } = strip
  prove every lane in edge.first - 1..=edge.last + 1 {
    now = crossing(after, player, edge.facing, edge.line, lane)
    now is :no_cloth | :blocked_hem or now == crossing(before, player, edge.facing, edge.line, lane)
  } by {
    // A crossing depends on the square behind the line.
    prove is_nothing_new(before, after, player, edge.behind(lane, 0))

    // A crossing also depends on the square in front.
    prove is_nothing_new(before, after, player, edge.ahead(lane, 0))
  }

  prove every lane in edge.first..=edge.last {
    (crossing(after, player, edge.facing, edge.line, lane) == :open_hem)
      == (crossing(before, player, edge.facing, edge.line, lane) == :open_hem)
  } by {
    prove would_cover(after, player, edge, depth, edge.ahead(lane, 0))
      == would_cover(before, player, edge, depth, edge.ahead(lane, 0))
  }

  prove every square: Square {
    if is_in_row(edge, depth - 1, square)
        and before.at(square).is_cloth_of(player)
        and before.at(edge.reflect(square)) == :meadow {
      after.at(square).is_cloth_of(player) and after.at(edge.reflect(square)) == :meadow
    }
  } by {
    prove would_cover(before, player, edge, depth, edge.reflect(square))
  }
}

proof fn other_snips_are_still_needed(
  before: Board,
  after: Board,
  player: Player,
  strip: Strip,
  hole: Square,
  square: Square,
) {
  require needs_snip(before, player, strip.edge, strip.depth, hole)
  require every other: Square {
    after.at(other) == if other == hole { :molehill } else { before.at(other) }
  }

  claim needs_snip(after, player, strip.edge, strip.depth, square)
    == (needs_snip(before, player, strip.edge, strip.depth, square) and square != hole)

  // The hole is behind the edge, so nothing in front has changed.
  edge = strip.edge
  prove if square.is_on_map() and edge.distance_behind(square) >= 0 {
    after.at(edge.reflect(square)) == before.at(edge.reflect(square))
  } by {
    prove edge.distance_behind(edge.reflect(square)) < 0
  }
}

pub proof fn a_snip_leaves_the_rest_sound(
  before: Board,
  after: Board,
  player: Player,
  plan: Plan,
  rest: Plan,
) {
  require plan.is_sound(before, player), plan.after_first_move() == rest
  require every square: Square {
    after.at(square) == if square == plan.snips[0] { :molehill } else { before.at(square) }
  }

  claim rest.is_sound(after, player)

  (Strip { edge, depth }, hole) = (plan.strip, plan.snips[0])
  prove plan.snips.has(hole) and needs_snip(before, player, edge, depth, hole)

  prove every square: Square {
    needs_snip(after, player, edge, depth, square)
      == (needs_snip(before, player, edge, depth, square) and square != hole)
  } by {
    other_snips_are_still_needed(before, after, player, plan.strip, hole, square)
  }

  a_strip_keeps_its_shape(before, after, player, plan.strip)
}

// Covering one of its squares is the only way for the other player to upset a plan.
pub proof fn an_unspoiled_plan_stays_sound(
  before: Board,
  after: Board,
  player: Player,
  plan: Plan,
) {
  require plan.is_sound(before, player), not plan.is_spoiled(after)
  require every square: Square {
    after.at(square).is_cloth_of(player) == before.at(square).is_cloth_of(player)
      and (before.at(square) == :meadow or after.at(square) != :meadow)
  }

  claim plan.is_sound(after, player)

  Strip { edge, depth } = plan.strip
  prove every square: Square {
    would_cover(after, player, edge, depth, square)
      == would_cover(before, player, edge, depth, square)
  }

  prove every square: Square {
    needs_snip(after, player, edge, depth, square)
      == needs_snip(before, player, edge, depth, square)
  } by {
    prove if square.is_on_map() {
      would_cover(after, player, edge, depth, edge.reflect(square))
        == would_cover(before, player, edge, depth, edge.reflect(square))
    }
  }

  a_strip_keeps_its_shape(before, after, player, plan.strip)
}

// Once its snips are made, a plan's strip has one square of cloth for each square that it lists.
pub proof fn the_unfolding_covers_as_planned(board: Board, player: Player, plan: Plan) {
  require plan.is_sound(board, player), plan.snips.is_empty()
  claim every square: Square {
    if square.is_on_map() {
      plan.covered.has(square) == board.lifts(player, plan.strip, plan.strip.edge.reflect(square))
    }
  }

  claim board.cloth_in(player, plan.strip) == plan.covered.size

  snips_free_the_strip(board, board, player, plan)
  new_cloth_is_as_large(board, player, plan.strip, plan.covered)
}
