// Scans a blanket for its hem, which is where its cloth ends, and for the cloth behind that.
import ./board { Board, Player }
import ./geometry { Direction, Edge, Lane, Line, Square, Strip, map_height, map_width }

part proofs/hem

// Whether the edge is on the map, with some of the map on each side of it.
pub spec fn is_inland(edge: Edge) -> Bool {
  if edge.facing is :north | :south {
    0 < edge.line < map_height and edge.last < map_width
  } else {
    0 < edge.line < map_width and edge.last < map_height
  }
}

// What a player's blanket does in one lane, as it comes up to a grid line.
pub type Crossing = no_cloth | carries_on | blocked_hem | open_hem

pub fn crossing(
  board: Board,
  player: Player,
  facing: Direction,
  line: Line,
  lane: Int,
) -> Crossing {
  edge = Edge { facing, line, first: 0, last: 0 }
  if not board.at(edge.behind(lane, 0)).is_cloth_of(player) { return :no_cloth }
  ahead = board.at(edge.ahead(lane, 0))
  if ahead is :meadow {
    :open_hem
  } else if ahead.is_cloth_of(player) {
    :carries_on
  } else {
    :blocked_hem
  }
}

// A run is an unbroken length of hem, or of hem that faces meadow.
pub type RunKind = any_hem | open_hem

pub table is_in_run(kind: RunKind, lane: Crossing) -> Bool {
  _        | :open_hem    => true
  :any_hem | :blocked_hem => true
  _        | _            => false
}

// A span goes from the start of one run to the end of the same or a later one, and doesn't cross
// the middle of the blanket. The edges that a player can aim at are spans of any hem, and the
// stretches that plans take are spans of open hem.
pub spec fn is_span(board: Board, player: Player, kind: RunKind, edge: Edge) -> Bool {
  Edge { facing, line, first, last } = edge
  first <= last
    and is_in_run(kind, crossing(board, player, facing, line, first))
    and not is_in_run(kind, crossing(board, player, facing, line, first - 1))
    and is_in_run(kind, crossing(board, player, facing, line, last))
    and not is_in_run(kind, crossing(board, player, facing, line, last + 1))
    and every lane in first..last { crossing(board, player, facing, line, lane) != :carries_on }
}

pub spec fn has_open_lane(board: Board, player: Player, edge: Edge) -> Bool {
  any lane in edge.first..=edge.last {
    crossing(board, player, edge.facing, edge.line, lane) == :open_hem
  }
}

fn spans_on(board: Board, player: Player, kind: RunKind, whole_line: Edge) -> List<Edge> {
  claim every edge: Edge {
    result.has(edge)
      == (edge.facing == whole_line.facing
        and edge.line == whole_line.line
        and edge.last <= whole_line.last
        and is_span(board, player, kind, edge))
  }

  Edge { facing, line, .. } = whole_line
  var found = List<Edge>(), starts = List<Lane>()
  for lane in 0..whole_line.last + 1 {
    invariant every first: Lane {
      starts.has(first)
        == (first < lane
          and is_in_run(kind, crossing(board, player, facing, line, first))
          and not is_in_run(kind, crossing(board, player, facing, line, first - 1))
          and every passed in first..lane {
            crossing(board, player, facing, line, passed) != :carries_on
          })
    }

    invariant every edge: Edge {
      is_passed = edge.facing == facing and edge.line == line and edge.last < lane
      found.has(edge) == (is_passed and is_span(board, player, kind, edge))
    }

    here = crossing(board, player, facing, line, lane)
    if here is :carries_on { starts.clear() }
    if not is_in_run(kind, here) { continue }
    if not is_in_run(kind, crossing(board, player, facing, line, lane - 1)) { starts.push(lane) }
    if not is_in_run(kind, crossing(board, player, facing, line, lane + 1)) {
      found.append(starts.map(first => Edge { facing, line, first, last: lane }))
    }
  }

  found
}

pub fn spans(board: Board, player: Player, kind: RunKind) -> List<Edge> {
  claim every edge: Edge {
    result.has(edge) == (is_inland(edge) and is_span(board, player, kind, edge))
  }

  var found = List<Edge>()
  for index, facing in Direction.all {
    // Every span that faces one of the earlier directions has been found.
    invariant every edge: Edge {
      found.has(edge)
        == (Int(edge.facing) < index and is_inland(edge) and is_span(board, player, kind, edge))
    }

    (count, length) = if facing.dx == 0 { (map_height, map_width) } else { (map_width, map_height) }
    for line in 1..count {
      invariant every edge: Edge {
        is_passed = Int(edge.facing) < index or (edge.facing == facing and edge.line < line)
        found.has(edge) == (is_passed and is_inland(edge) and is_span(board, player, kind, edge))
      }

      found.append(spans_on(board, player, kind, Edge { facing, line, first: 0, last: length - 1 }))
    }
  }

  found
}

pub spec fn is_in_row(edge: Edge, distance: Int, square: Square) -> Bool {
  edge.first <= edge.lane_of(square) <= edge.last and edge.distance_behind(square) == distance
}

// Whether the strip's farthest row has any of the player's cloth.
pub spec fn ends_in_cloth(board: Board, player: Player, strip: Strip) -> Bool {
  any square: Square {
    is_in_row(strip.edge, strip.depth - 1, square) and board.at(square).is_cloth_of(player)
  }
}

// The player's cloth that's `distance` squares behind the edge.
pub fn cloth_behind(board: Board, player: Player, edge: Edge, distance: Int) -> List<Square> {
  claim every square: Square {
    result.has(square)
      == (is_in_row(edge, distance, square) and board.at(square).is_cloth_of(player))
  }

  claim result.all_distinct(square => square) and result.size <= map_width

  var squares = List<Square>()
  for lane in edge.first..edge.last + 1 {
    invariant every square: Square {
      squares.has(square)
        == (is_in_row(edge, distance, square)
          and edge.lane_of(square) < lane
          and board.at(square).is_cloth_of(player))
    }

    square = edge.behind(lane, distance)
    if board.at(square).is_cloth_of(player) { squares.push(square) }
  }

  squares
}

// The number of squares from the edge to the side of the map behind it.
pub fn greatest_depth(edge: Edge) -> Int {
  match edge.facing {
    :north => map_height - edge.line
    :west => map_width - edge.line
    :east | :south => edge.line
  }
}
