// What a plan is, and the search for all that a player could unfold, now or after some snips.
import ./board { Board, Player, meadow_means_room, new_cloth_is_as_large }
import ./game { Move }
import ./geometry { Depth, Edge, Square, Strip, map_width }
import ./hem { cloth_behind, crossing, greatest_depth, is_in_row, is_one_run }

part proofs/plans

// Once `snips` have been made, `strip` can be unfolded, and will cover `covered`.
pub data Plan { snips: List<Square>, strip: Strip, covered: List<Square> }

pub fn Plan.turns(self) -> Int { @snips.size + 1 }
pub fn Plan.gain(self) -> Int { @covered.size - @snips.size }

pub fn Plan.first_move(self) -> Move {
  if @snips.first() is some(hole) { :snip(hole) } else { :unfold(@strip) }
}

// Returns none if the first move is the unfolding.
pub fn Plan.after_first_move(self) -> Plan? {
  if @snips.is_empty() { none } else { Plan { ..self, snips: @snips[1..] } }
}

// Whether anything now lies on a square that the plan would cover.
pub fn Plan.is_spoiled(self, board: Board) -> Bool {
  @covered.any(square => board.at(square) != :meadow)
}

// A stretch is the hem that a plan takes. It has open meadow ahead of both of its ends.
pub spec fn is_stretch(board: Board, player: Player, edge: Edge) -> Bool {
  hem.is_inland(edge) and hem.is_span(board, player, :open_hem, edge)
}

pub fn stretches(board: Board, player: Player) -> List<Edge> {
  claim every edge: Edge { result.has(edge) == is_stretch(board, player, edge) }

  hem.spans(board, player, :open_hem)
}

// Two snips are always enough to unfold something, so a player who has room has a plan.
pub type SnipLimit = Int where it >= 2

// At worst, a plan that's one deep snips a square in each lane of the map, and one past each end of
// its stretch. With this many snips allowed, every stretch has a plan.
const most_snips_at_depth_one = map_width + 2

// Whether this is hem that runs on past one end of the edge.
spec fn is_past_an_end(board: Board, player: Player, edge: Edge, square: Square) -> Bool {
  (square == edge.behind(edge.first - 1, 0) and board.has_hem(player, edge, edge.first - 1))
    or (square == edge.behind(edge.last + 1, 0) and board.has_hem(player, edge, edge.last + 1))
}

// Whether a strip of this many rows can't unfold until this square has been snipped.
spec fn needs_snip(board: Board, player: Player, edge: Edge, rows: Int, square: Square) -> Bool {
  is_past_an_end(board, player, edge, square)
    or (board.at(square).is_cloth_of(player)
      and edge.first <= edge.lane_of(square) <= edge.last
      and 0 <= edge.distance_behind(square) < rows
      and board.at(edge.reflect(square)) != :meadow)
}

// Whether a strip of this many rows would cover this square, once its snips have been made.
spec fn would_cover(board: Board, player: Player, edge: Edge, rows: Int, square: Square) -> Bool {
  board.at(square) == :meadow
    and board.at(edge.reflect(square)).is_cloth_of(player)
    and edge.first <= edge.lane_of(square) <= edge.last
    and 0 <= edge.distance_behind(edge.reflect(square)) < rows
}

// Whether the strip's farthest row has any of the player's cloth that would land on open meadow.
spec fn ends_in_new_cloth(board: Board, player: Player, strip: Strip) -> Bool {
  any square: Square {
    is_in_row(strip.edge, strip.depth - 1, square)
      and board.at(square).is_cloth_of(player)
      and board.at(strip.edge.reflect(square)) == :meadow
  }
}

// A sound plan lists just the squares that it has to snip, and those that it covers, once each.
pub spec fn Plan.is_sound(self, board: Board, player: Player) -> Bool {
  is_stretch(board, player, @strip.edge)
    and ends_in_new_cloth(board, player, @strip)
    and @covered.all_distinct(square => square)
    and every square: Square {
      @covered.has(square) == would_cover(board, player, @strip.edge, @strip.depth, square)
    }
    and @snips.all_distinct(square => square)
    and every square: Square {
      @snips.has(square) == needs_snip(board, player, @strip.edge, @strip.depth, square)
    }
}

// A plan for each depth whose farthest row covers something, thinnest first.
pub fn plans_behind(board: Board, player: Player, edge: Edge, max_snips: SnipLimit) -> List<Plan> {
  proved require is_stretch(board, player, edge)
  claim every plan in result { plan.strip.edge == edge and plan.is_sound(board, player) }
  claim if is_one_run(board, player, :open_hem, edge) or max_snips >= most_snips_at_depth_one {
    not result.is_empty()
  }

  var found = List<Plan>(), snips = List<Square>(), covered = List<Square>()

  // Where the hem runs on past the stretch, a snip makes a corner.
  for lane in [edge.first - 1, edge.last + 1] {
    if board.has_hem(player, edge, lane) { snips.push(edge.behind(lane, 0)) }
  }

  spec is_all_open = is_one_run(board, player, :open_hem, edge)
  for distance in 0..greatest_depth(edge) {
    // The prover can find this invariant, but only by a long search.
    invariant every plan in found { plan.strip.edge == edge and plan.is_sound(board, player) }
    invariant snips.all_distinct(square => square)
    invariant every square: Square {
      snips.has(square) == needs_snip(board, player, edge, distance, square)
    }

    invariant every square: Square {
      covered.has(square) == would_cover(board, player, edge, distance, square)
    }

    invariant if distance == 0 {
      snips.size <= 2
    } else if is_all_open or max_snips >= most_snips_at_depth_one {
      not found.is_empty()
    }

    row = cloth_behind(board, player, edge, distance)
    covered_before = covered.size
    spec snips_before = snips
    spec nearer_cloth = covered
    for index, square in row {
      invariant snips.all_distinct(snip => snip)
      invariant every other: Square {
        snips.has(other)
          == (snips_before.has(other)
            or (row[..index].has(other) and board.at(edge.reflect(other)) != :meadow))
      }

      invariant covered.all_distinct(other => other)
      invariant every other: Square {
        covered.has(other)
          == (nearer_cloth.has(other)
            or (board.at(other) == :meadow and row[..index].has(edge.reflect(other))))
      }

      invariant (covered.size > covered_before)
        == any other in row[..index] { board.at(edge.reflect(other)) == :meadow }

      prove if is_all_open {
        crossing(board, player, edge.facing, edge.line, edge.lane_of(square)) == :open_hem
      }

      image = edge.reflect(square)
      if board.at(image) == :meadow { covered.push(image) } else { snips.push(square) }
    }

    prove if distance == 0 { row.has(edge.behind(edge.first, 0)) }
    prove every square: Square {
      snips.has(square) == needs_snip(board, player, edge, distance + 1, square)
    }

    if snips.size > max_snips { break }
    if covered.size > covered_before {
      plan = Plan { snips, strip: Strip { edge, depth: Depth(distance + 1) }, covered }
      found.push(plan)
    }
  }

  found
}

// Every plan of up to `max_snips` snips. Those with none are the unfoldings that are open now.
pub fn all(board: Board, player: Player, max_snips: SnipLimit) -> List<Plan> {
  claim every plan in result { plan.is_sound(board, player) }
  claim result.is_empty() == not board.has_room(player)

  proof hem.room_means_a_run(board, player, :open_hem)
  edges = stretches(board, player)
  var found = List<Plan>()
  for index, edge in edges {
    invariant every passed in edges[..index] {
      if is_one_run(board, player, :open_hem, passed) { not found.is_empty() }
    }

    proof a_stretch_means_room(board, player, edge)
    found.append(plans_behind(board, player, edge, max_snips))
  }

  found
}

// The board once the whole plan has been carried out, if the other player doesn't move.
pub fn Plan.board_after(self, board: Board, player: Player) -> Board {
  proved require @is_sound(board, player)
  claim never panics

  var after = copy board
  for index, hole in @snips {
    invariant is_snipped_at(after, board, @snips[..index])

    after.snip(player, hole) catch _ { panic("a plan only has legal moves") }
  }

  proof snips_free_the_strip(board, after, player, self)
  after.unfold(player, @strip) catch _ { panic("a plan only has legal moves") }
  after
}
