// What a snip would do to the strip that's on show. The advice and the marks on the map both come
// from one Effect, so they agree.
import ./aim { has_loose_ends, lies_within }
import ./board { Board, Player }
import ./geometry { Edge, Square, Strip, map_width }
import ./hem { crossing, has_open_lane }

part proofs/scissors

pub type Effect =
  // The snip is outside the strip, and leaves its corners alone.
  | untouched
  // The strip keeps its corners, and its unfolding will repeat this hole.
  | holed(Square)
  // The snip cuts a corner off, and leaves this part of the strip.
  | narrowed(Strip)
  // None of the strip can be unfolded afterward.
  | ruined

// Whether the snip takes this square of the strip out of the unfolding.
pub fn Effect.loses(self, square: Square) -> Bool {
  match self {
    :untouched => false
    :holed(hole) => square == hole
    :narrowed(rest) => not rest.has(square)
    :ruined => true
  }
}

pub fn effect_of_snip(board: Board, player: Player, strip: Strip, hole: Square) -> Effect {
  proved require aim.can_aim_at(board, player, strip) and board.at(hole).is_cloth_of(player)
  claim if result is :narrowed(rest) { rest.edge != strip.edge }

  // What isn't said to be lost can be unfolded after the snip, whatever the other player then does,
  // unless something lies where it would land.
  claim if result is not :ruined { comes_true(result, board, player, strip, hole) }

  var snipped = copy board
  snipped.snip(player, hole) catch _ { panic("the player's own cloth can be snipped") }
  proof what_a_snip_leaves(board, snipped, player, strip, hole)
  keeps_corners = snipped.has_edge(player, strip.edge)

  // From outside the strip, a snip just ahead of the lane past an end makes hem there, which takes
  // away the corner. The wider strip would land on the molehill.
  if not strip.has(hole) {
    return if keeps_corners { :untouched } else { :ruined }
  }

  rest = aim.nearest(snipped, player, strip) else return :ruined
  if keeps_corners { :holed(hole) } else { :narrowed(rest) }
}

spec fn comes_true(
  effect: Effect,
  before: Board,
  player: Player,
  strip: Strip,
  hole: Square,
) -> Bool {
  every later: Board {
    if has_lost_only(later, before, player, hole) {
      unfolds_what_is_left(later, before, player, strip, effect)
    }
  }
}

// Whether the player's cloth in `after` is just what they had in `before`, less the hole.
spec fn has_lost_only(after: Board, before: Board, player: Player, hole: Square) -> Bool {
  every square: Square {
    after.at(square).is_cloth_of(player)
      == (square != hole and before.at(square).is_cloth_of(player))
  }
}

// The strip to unfold after a snip that doesn't ruin it.
spec fn part_left(strip: Strip, effect: Effect) -> Strip {
  if effect is :narrowed(rest) { rest } else { strip }
}

// Whether the part that's left copies the same cloth to the same squares as the strip would have,
// less what's lost, and is refused only if one of those squares isn't open meadow.
spec fn unfolds_what_is_left(
  later: Board,
  before: Board,
  player: Player,
  strip: Strip,
  effect: Effect,
) -> Bool {
  rest = part_left(strip, effect)
  lies_within(rest.edge, strip.edge)
    and every square: Square {
      later.lifts(player, rest, square)
        == (before.lifts(player, strip, square) and not effect.loses(square))
    }
    and (later.refusal(player, rest) is none) == every square: Square {
      if later.lifts(player, rest, square) { later.at(strip.edge.reflect(square)) == :meadow }
    }
}
