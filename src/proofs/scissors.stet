// Lemmas about what a snip leaves of a strip.
part of scissors

// `has_lost_only`, for the squares on each side of the edge in one lane.
proof fn loses_only_the_hole(
  after: Board,
  before: Board,
  player: Player,
  hole: Square,
  edge: Edge,
  lane: Int,
) {
  require has_lost_only(after, before, player, hole) and -1 <= lane <= map_width
  claim every square in [edge.behind(lane, 0), edge.ahead(lane, 0)] {
    after.at(square).is_cloth_of(player)
      == (square != hole and before.at(square).is_cloth_of(player))
  }
}

proof fn a_snip_inside_only_loosens_ends(
  before: Board,
  snipped: Board,
  player: Player,
  strip: Strip,
  hole: Square,
) {
  require aim.is_offered(before, player, strip.edge) and strip.has(hole)
  require has_lost_only(snipped, before, player, hole)
    and has_open_lane(snipped, player, strip.edge)
  claim has_loose_ends(snipped, player, strip.edge)

  Edge { facing, line, first, last } = strip.edge
  prove every lane in first..=last {
    crossing(snipped, player, facing, line, lane) != :carries_on
  } by {
    loses_only_the_hole(snipped, before, player, hole, strip.edge, lane)
  }

  loses_only_the_hole(snipped, before, player, hole, strip.edge, first - 1)
  loses_only_the_hole(snipped, before, player, hole, strip.edge, last + 1)
}

// The other player's moves can't change the player's hem.
proof fn a_reply_leaves_an_edge(
  later: Board,
  snipped: Board,
  before: Board,
  player: Player,
  hole: Square,
  edge: Edge,
) {
  require has_lost_only(snipped, before, player, hole)
    and has_lost_only(later, before, player, hole)
  require snipped.has_edge(player, edge)
  claim later.has_edge(player, edge)

  prove every lane in [edge.first - 1, edge.first, edge.last, edge.last + 1] {
    later.has_hem(player, edge, lane) == snipped.has_hem(player, edge, lane)
  } by {
    loses_only_the_hole(snipped, before, player, hole, edge, lane)
    loses_only_the_hole(later, before, player, hole, edge, lane)
  }
}

proof fn what_is_left_unfolds(
  before: Board,
  snipped: Board,
  player: Player,
  strip: Strip,
  hole: Square,
  effect: Effect,
) {
  require has_lost_only(snipped, before, player, hole)
  require snipped.has_edge(player, part_left(strip, effect).edge)
  require match effect {
    :untouched => not strip.has(hole)
    :holed(square) => square == hole
    :narrowed(rest) =>
      lies_within(rest.edge, strip.edge) and rest.depth <= strip.depth and not rest.has(hole)
    :ruined => false
  }

  claim comes_true(effect, before, player, strip, hole)

  prove every later: Board {
    if has_lost_only(later, before, player, hole) {
      unfolds_what_is_left(later, before, player, strip, effect)
    }
  } by {
    a_reply_leaves_an_edge(later, snipped, before, player, hole, part_left(strip, effect).edge)
  }
}

// Each effect comes true in the case where `effect_of_snip` returns it.
proof fn what_a_snip_leaves(
  before: Board,
  snipped: Board,
  player: Player,
  strip: Strip,
  hole: Square,
) {
  require aim.is_offered(before, player, strip.edge)
    and has_lost_only(snipped, before, player, hole)
  claim if snipped.has_edge(player, strip.edge) {
    comes_true(if strip.has(hole) { :holed(hole) } else { :untouched }, before, player, strip, hole)
  }

  claim if strip.has(hole) and has_open_lane(snipped, player, strip.edge) {
    has_loose_ends(snipped, player, strip.edge)
  }

  claim every rest: Strip {
    if is_narrowed_to(rest, snipped, player, strip, hole) {
      rest.edge != strip.edge and comes_true(:narrowed(rest), before, player, strip, hole)
    }
  } by {
    aim.only_edges_are_offered(snipped, player, rest.edge)
    prove every lane in [
      strip.edge.first - 1,
      strip.edge.first,
      strip.edge.last,
      strip.edge.last + 1,
    ] {
      snipped.has_hem(player, strip.edge, lane)
        == (before.has_hem(player, strip.edge, lane) and strip.edge.behind(lane, 0) != hole)
    } by {
      loses_only_the_hole(snipped, before, player, hole, strip.edge, lane)
    }

    what_is_left_unfolds(before, snipped, player, strip, hole, :narrowed(rest))
  }

  if snipped.has_edge(player, strip.edge) {
    what_is_left_unfolds(
      before,
      snipped,
      player,
      strip,
      hole,
      if strip.has(hole) { :holed(hole) } else { :untouched },
    )
  }

  if strip.has(hole) and has_open_lane(snipped, player, strip.edge) {
    a_snip_inside_only_loosens_ends(before, snipped, player, strip, hole)
  }
}

// Whether a snip inside the strip has taken a corner, and `rest` is a part of it that's on offer.
spec fn is_narrowed_to(
  rest: Strip,
  snipped: Board,
  player: Player,
  strip: Strip,
  hole: Square,
) -> Bool {
  strip.has(hole)
    and not snipped.has_edge(player, strip.edge)
    and aim.is_offered(snipped, player, rest.edge)
    and lies_within(rest.edge, strip.edge)
    and rest.depth <= strip.depth
}
