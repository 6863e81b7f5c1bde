// Finds what a player could unfold, now or after some snips.
import ./board { Board, Player }
import ./game { Move }
import ./geometry { Depth, Direction, Edge, Lane, Square, Strip, map_height, map_width }

// Once `snips` have been made, `strip` can be unfolded, and will cover `covered`.
pub data Plan { snips: List<Square>, strip: Strip, covered: List<Square> }

pub fn Plan.turns(self) -> Int { @snips.size + 1 }

pub fn Plan.first_move(self) -> Move {
  if @snips.first() is some(hole) { :snip(hole) } else { :unfold(@strip) }
}

// Each grid line inside the map, from end to end and facing each way.
fn whole_lines() -> List<Edge> {
  var lines = List<Edge>()
  for facing in Direction.all {
    (count, length) = if facing.dx == 0 { (map_height, map_width) } else { (map_width, map_height) }
    for line in 1..count {
      lines.push(Edge { facing, line, first: 0, last: length - 1 })
    }
  }

  lines
}

// Finds the runs of lanes that pass the test, on every line, and returns each stretch from the
// start of one run to the end of the same or a later one. None crosses the middle of the blanket.
pub fn stretches(board: Board, player: Player, is_in_run: fn(Edge, Int) -> Bool) -> List<Edge> {
  var found = List<Edge>()
  for line in whole_lines() {
    var starts = List<Lane>()
    for lane in 0..=line.last {
      if not board.at(line.behind(lane, 0)).is_cloth_of(player) { continue }
      if not board.has_hem(player, line, lane) { starts.clear() }
      if not is_in_run(line, lane) { continue }
      if not is_in_run(line, lane - 1) { starts.push(lane) }
      if not is_in_run(line, lane + 1) {
        for first in starts { found.push(Edge { ..line, first, last: lane }) }
      }
    }
  }

  found
}

pub spec fn is_in_row(edge: Edge, distance: Int, square: Square) -> Bool {
  edge.first <= edge.lane_of(square) <= edge.last and edge.distance_behind(square) == distance
}

// The player's cloth that's `distance` squares behind the edge.
pub fn cloth_behind(board: Board, player: Player, edge: Edge, distance: Int) -> List<Square> {
  claim every square: Square {
    result.has(square)
      == (is_in_row(edge, distance, square) and board.at(square).is_cloth_of(player))
  }

  var squares = List<Square>()
  for lane in edge.first..edge.last + 1 {
    invariant every square: Square {
      squares.has(square)
        == (is_in_row(edge, distance, square)
          and edge.lane_of(square) < lane
          and board.at(square).is_cloth_of(player))
    }

    square = edge.behind(lane, distance)
    if board.at(square).is_cloth_of(player) { squares.push(square) }
  }

  squares
}

// The number of squares from the edge to the side of the map behind it.
pub fn greatest_depth(edge: Edge) -> Int {
  match edge.facing {
    :north => map_height - edge.line
    :west => map_width - edge.line
    :east | :south => edge.line
  }
}

// Two snips are always enough to unfold something, so a player who has room has a plan.
pub type SnipLimit = Int where it >= 2

// Every plan of up to `max_snips` snips. Those with none are the unfoldings that are open now.
pub fn all(board: Board, player: Player, max_snips: SnipLimit) -> List<Plan> {
  var found = List<Plan>()
  open_stretches = stretches(board, player, (line, lane) => {
    board.borders_meadow(player, line.behind(lane, 0), line.facing)
  })

  for edge in open_stretches {
    var snips = List<Square>(), covered = List<Square>()

    // Where the hem runs on past the stretch, a snip makes a corner.
    for lane in [edge.first - 1, edge.last + 1] {
      if board.has_hem(player, edge, lane) { snips.push(edge.behind(lane, 0)) }
    }

    for distance in 0..greatest_depth(edge) {
      covered_before = covered.size
      for square in cloth_behind(board, player, edge, distance) {
        image = edge.reflect(square)
        if board.at(image) == :meadow { covered.push(image) } else { snips.push(square) }
      }

      if snips.size > max_snips { break }
      if covered.size > covered_before {
        found.push(Plan { snips, strip: Strip { edge, depth: Depth(distance + 1) }, covered })
      }
    }
  }

  found
}
