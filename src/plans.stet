// Finds what a player could unfold, now or after some snips.
import ./board { Board, Player, meadow_means_room, new_cloth_is_as_large }
import ./game { Move }
import ./geometry { Depth, Direction, Edge, Lane, Line, Square, Strip, map_height, map_width }

part proofs/plans

// Once `snips` have been made, `strip` can be unfolded, and will cover `covered`.
pub data Plan { snips: List<Square>, strip: Strip, covered: List<Square> }

pub fn Plan.turns(self) -> Int { @snips.size + 1 }
pub fn Plan.gain(self) -> Int { @covered.size - @snips.size }

pub fn Plan.first_move(self) -> Move {
  if @snips.first() is some(hole) { :snip(hole) } else { :unfold(@strip) }
}

// Returns none if the first move is the unfolding.
pub fn Plan.after_first_move(self) -> Plan? {
  if @snips.is_empty() { none } else { Plan { ..self, snips: @snips[1..] } }
}

// Whether anything now lies on a square that the plan would cover.
pub fn Plan.is_spoiled(self, board: Board) -> Bool {
  @covered.any(square => board.at(square) != :meadow)
}

// Whether the edge is on the map, with some of the map on each side of it.
pub spec fn is_inland(edge: Edge) -> Bool {
  if edge.facing is :north | :south {
    0 < edge.line < map_height and edge.last < map_width
  } else {
    0 < edge.line < map_width and edge.last < map_height
  }
}

// What a player's blanket does in one lane, as it comes up to a grid line.
pub type Crossing = no_cloth | carries_on | blocked_hem | open_hem

pub fn crossing(
  board: Board,
  player: Player,
  facing: Direction,
  line: Line,
  lane: Int,
) -> Crossing {
  edge = Edge { facing, line, first: 0, last: 0 }
  if not board.at(edge.behind(lane, 0)).is_cloth_of(player) { return :no_cloth }
  ahead = board.at(edge.ahead(lane, 0))
  if ahead is :meadow {
    :open_hem
  } else if ahead.is_cloth_of(player) {
    :carries_on
  } else {
    :blocked_hem
  }
}

// A run is an unbroken length of hem, or of hem that faces meadow.
pub type RunKind = any_hem | open_hem

pub table is_in_run(kind: RunKind, lane: Crossing) -> Bool {
  _        | :open_hem    => true
  :any_hem | :blocked_hem => true
  _        | _            => false
}

// A stretch goes from the start of one run to the end of the same or a later one, and doesn't cross
// the middle of the blanket.
pub spec fn is_stretch(board: Board, player: Player, kind: RunKind, edge: Edge) -> Bool {
  Edge { facing, line, first, last } = edge
  first <= last
    and is_in_run(kind, crossing(board, player, facing, line, first))
    and not is_in_run(kind, crossing(board, player, facing, line, first - 1))
    and is_in_run(kind, crossing(board, player, facing, line, last))
    and not is_in_run(kind, crossing(board, player, facing, line, last + 1))
    and every lane in first..last { crossing(board, player, facing, line, lane) != :carries_on }
}

pub spec fn has_open_lane(board: Board, player: Player, edge: Edge) -> Bool {
  any lane in edge.first..=edge.last {
    crossing(board, player, edge.facing, edge.line, lane) == :open_hem
  }
}

fn stretches_on(board: Board, player: Player, kind: RunKind, whole_line: Edge) -> List<Edge> {
  claim every edge: Edge {
    result.has(edge)
      == (edge.facing == whole_line.facing
        and edge.line == whole_line.line
        and edge.last <= whole_line.last
        and is_stretch(board, player, kind, edge))
  }

  Edge { facing, line, .. } = whole_line
  var found = List<Edge>(), starts = List<Lane>()
  for lane in 0..whole_line.last + 1 {
    invariant every first: Lane {
      starts.has(first)
        == (first < lane
          and is_in_run(kind, crossing(board, player, facing, line, first))
          and not is_in_run(kind, crossing(board, player, facing, line, first - 1))
          and every passed in first..lane {
            crossing(board, player, facing, line, passed) != :carries_on
          })
    }

    invariant every edge: Edge {
      is_passed = edge.facing == facing and edge.line == line and edge.last < lane
      found.has(edge) == (is_passed and is_stretch(board, player, kind, edge))
    }

    here = crossing(board, player, facing, line, lane)
    if here is :carries_on { starts.clear() }
    if not is_in_run(kind, here) { continue }
    if not is_in_run(kind, crossing(board, player, facing, line, lane - 1)) { starts.push(lane) }
    if not is_in_run(kind, crossing(board, player, facing, line, lane + 1)) {
      found.append(starts.map(first => Edge { facing, line, first, last: lane }))
    }
  }

  found
}

pub fn stretches(board: Board, player: Player, kind: RunKind) -> List<Edge> {
  claim every edge: Edge {
    result.has(edge) == (is_inland(edge) and is_stretch(board, player, kind, edge))
  }

  var found = List<Edge>()
  for index, facing in Direction.all {
    // Every stretch that faces one of the earlier directions has been found.
    invariant every edge: Edge {
      found.has(edge)
        == (Int(edge.facing) < index and is_inland(edge) and is_stretch(board, player, kind, edge))
    }

    (count, length) = if facing.dx == 0 { (map_height, map_width) } else { (map_width, map_height) }
    for line in 1..count {
      invariant every edge: Edge {
        is_passed = Int(edge.facing) < index or (edge.facing == facing and edge.line < line)
        found.has(edge) == (is_passed and is_inland(edge) and is_stretch(board, player, kind, edge))
      }

      found.append(stretches_on(board, player, kind, Edge {
        facing,
        line,
        first: 0,
        last: length - 1,
      }))
    }
  }

  found
}

pub spec fn is_in_row(edge: Edge, distance: Int, square: Square) -> Bool {
  edge.first <= edge.lane_of(square) <= edge.last and edge.distance_behind(square) == distance
}

// Whether the strip's farthest row has any of the player's cloth.
pub spec fn ends_in_cloth(board: Board, player: Player, strip: Strip) -> Bool {
  any square: Square {
    is_in_row(strip.edge, strip.depth - 1, square) and board.at(square).is_cloth_of(player)
  }
}

// The player's cloth that's `distance` squares behind the edge.
pub fn cloth_behind(board: Board, player: Player, edge: Edge, distance: Int) -> List<Square> {
  claim every square: Square {
    result.has(square)
      == (is_in_row(edge, distance, square) and board.at(square).is_cloth_of(player))
  }

  claim result.all_distinct(square => square) and result.size <= map_width

  var squares = List<Square>()
  for lane in edge.first..edge.last + 1 {
    invariant every square: Square {
      squares.has(square)
        == (is_in_row(edge, distance, square)
          and edge.lane_of(square) < lane
          and board.at(square).is_cloth_of(player))
    }

    square = edge.behind(lane, distance)
    if board.at(square).is_cloth_of(player) { squares.push(square) }
  }

  squares
}

// The number of squares from the edge to the side of the map behind it.
pub fn greatest_depth(edge: Edge) -> Int {
  match edge.facing {
    :north => map_height - edge.line
    :west => map_width - edge.line
    :east | :south => edge.line
  }
}

// Two snips are always enough to unfold something, so a player who has room has a plan.
pub type SnipLimit = Int where it >= 2

// Whether this is hem that runs on past one end of the edge.
spec fn is_past_an_end(board: Board, player: Player, edge: Edge, square: Square) -> Bool {
  (square == edge.behind(edge.first - 1, 0) and board.has_hem(player, edge, edge.first - 1))
    or (square == edge.behind(edge.last + 1, 0) and board.has_hem(player, edge, edge.last + 1))
}

// Whether a strip of this many rows can't unfold until this square has been snipped.
spec fn needs_snip(board: Board, player: Player, edge: Edge, rows: Int, square: Square) -> Bool {
  is_past_an_end(board, player, edge, square)
    or (board.at(square).is_cloth_of(player)
      and edge.first <= edge.lane_of(square) <= edge.last
      and 0 <= edge.distance_behind(square) < rows
      and board.at(edge.reflect(square)) != :meadow)
}

// Whether a strip of this many rows would cover this square, once its snips have been made.
spec fn would_cover(board: Board, player: Player, edge: Edge, rows: Int, square: Square) -> Bool {
  board.at(square) == :meadow
    and board.at(edge.reflect(square)).is_cloth_of(player)
    and edge.first <= edge.lane_of(square) <= edge.last
    and 0 <= edge.distance_behind(edge.reflect(square)) < rows
}

// Whether the strip's farthest row has any of the player's cloth that would land on open meadow.
spec fn ends_in_new_cloth(board: Board, player: Player, strip: Strip) -> Bool {
  any square: Square {
    is_in_row(strip.edge, strip.depth - 1, square)
      and board.at(square).is_cloth_of(player)
      and board.at(strip.edge.reflect(square)) == :meadow
  }
}

// A sound plan lists just the squares that it has to snip, and those that it covers, once each.
pub spec fn Plan.is_sound(self, board: Board, player: Player) -> Bool {
  is_inland(@strip.edge)
    and is_stretch(board, player, :open_hem, @strip.edge)
    and ends_in_new_cloth(board, player, @strip)
    and @covered.all_distinct(square => square)
    and every square: Square {
      @covered.has(square) == would_cover(board, player, @strip.edge, @strip.depth, square)
    }
    and @snips.all_distinct(square => square)
    and every square: Square {
      @snips.has(square) == needs_snip(board, player, @strip.edge, @strip.depth, square)
    }
}

// A plan for each depth whose farthest row covers something, thinnest first.
pub fn plans_behind(board: Board, player: Player, edge: Edge, max_snips: SnipLimit) -> List<Plan> {
  proved require is_inland(edge) and is_stretch(board, player, :open_hem, edge)
  claim every plan in result { plan.strip.edge == edge and plan.is_sound(board, player) }
  claim if is_one_run(board, player, :open_hem, edge) or max_snips >= map_width + 2 {
    not result.is_empty()
  }

  var found = List<Plan>(), snips = List<Square>(), covered = List<Square>()

  // Where the hem runs on past the stretch, a snip makes a corner.
  for lane in [edge.first - 1, edge.last + 1] {
    if board.has_hem(player, edge, lane) { snips.push(edge.behind(lane, 0)) }
  }

  spec is_all_open = is_one_run(board, player, :open_hem, edge)
  for distance in 0..greatest_depth(edge) {
    invariant snips.all_distinct(square => square)
    invariant every square: Square {
      snips.has(square) == needs_snip(board, player, edge, distance, square)
    }

    invariant every square: Square {
      covered.has(square) == would_cover(board, player, edge, distance, square)
    }

    invariant if distance == 0 {
      snips.size <= 2
    } else if is_all_open or max_snips >= map_width + 2 {
      not found.is_empty()
    }

    row = cloth_behind(board, player, edge, distance)
    covered_before = covered.size
    spec snips_before = snips
    spec nearer_cloth = covered
    for index, square in row {
      invariant snips.all_distinct(snip => snip)
      invariant every other: Square {
        snips.has(other)
          == (snips_before.has(other)
            or (row[..index].has(other) and board.at(edge.reflect(other)) != :meadow))
      }

      invariant covered.all_distinct(other => other)
      invariant every other: Square {
        covered.has(other)
          == (nearer_cloth.has(other)
            or (board.at(other) == :meadow and row[..index].has(edge.reflect(other))))
      }

      invariant (covered.size > covered_before)
        == any other in row[..index] { board.at(edge.reflect(other)) == :meadow }

      prove if is_all_open {
        crossing(board, player, edge.facing, edge.line, edge.lane_of(square)) == :open_hem
      }

      image = edge.reflect(square)
      if board.at(image) == :meadow { covered.push(image) } else { snips.push(square) }
    }

    prove if distance == 0 { row.has(edge.behind(edge.first, 0)) }
    prove every square: Square {
      snips.has(square) == needs_snip(board, player, edge, distance + 1, square)
    }

    if snips.size > max_snips { break }
    if covered.size > covered_before {
      plan = Plan { snips, strip: Strip { edge, depth: Depth(distance + 1) }, covered }
      found.push(plan)
    }
  }

  found
}

// Every plan of up to `max_snips` snips. Those with none are the unfoldings that are open now.
pub fn all(board: Board, player: Player, max_snips: SnipLimit) -> List<Plan> {
  claim every plan in result { plan.is_sound(board, player) }
  claim result.is_empty() == not board.has_room(player)

  proof room_means_a_run(board, player, :open_hem)
  edges = stretches(board, player, :open_hem)
  var found = List<Plan>()
  for index, edge in edges {
    invariant every passed in edges[..index] {
      if is_one_run(board, player, :open_hem, passed) { not found.is_empty() }
    }

    proof an_open_stretch_means_room(board, player, edge)
    found.append(plans_behind(board, player, edge, max_snips))
  }

  found
}

// The board once the whole plan has been carried out, if the other player doesn't move.
pub fn Plan.board_after(self, board: Board, player: Player) -> Board {
  proved require @is_sound(board, player)
  claim never panics

  var after = copy board
  for index, hole in @snips {
    invariant is_snipped_at(after, board, @snips[..index])

    after.snip(player, hole) catch _ { panic("a plan only has legal moves") }
  }

  proof snips_free_the_strip(board, after, player, self)
  after.unfold(player, @strip) catch _ { panic("a plan only has legal moves") }
  after
}
