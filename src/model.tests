// A slow model of unfoldings and plans, written from SPEC.md and NOTES.md. It shares no rule with
// the code: it flips the map until the edge faces east, and works on plain rows. Keep it that way.
import ./board { Board, Ground, Player }
import ./geometry { Direction, Edge, Square, Strip }
import ./plans { Plan }

type Rows = List<List<Ground>>

fn transposed(rows: Rows) -> Rows { List.filled_by(rows[0].size, x => rows.map(row => row[x])) }
fn mirrored(rows: Rows) -> Rows { rows.map(row => row.reversed()) }

fn flipped_to_east(board: Board, facing: Direction) -> Rows {
  rows = List.filled_by(16, y => List.filled_by(26, x => board.at(Square { x, y })))
  match facing {
    :east => rows
    :west => mirrored(rows)
    :south => transposed(rows)
    :north => mirrored(transposed(rows))
  }
}

fn flipped_back(flipped: Rows, facing: Direction) -> Board {
  rows = match facing {
    :east => flipped
    :west => mirrored(flipped)
    :south => transposed(flipped)
    :north => transposed(mirrored(flipped))
  }

  Board.new(square => rows[square.y][square.x])
}

// Turns a line of the map into a line of the flipped rows, or back again.
fn flipped_line(line: Int, facing: Direction) -> Int {
  match facing {
    :east | :south => line
    :west => 26 - line
    :north => 16 - line
  }
}

fn is_own(ground: Ground?, player: Player) -> Bool {
  ground is some(:cloth(owner, _)) and owner == player
}

// The first and last row of each unbroken length of hem that lies just west of this line.
fn hems(rows: Rows, player: Player, line: Int) -> List<(Int, Int)> {
  var found = List<(Int, Int)>()
  for y, row in rows {
    if not is_own(row.get(line - 1), player) or is_own(row.get(line), player) { continue }
    if found.last()?.1 == y - 1 { found[found.size - 1].1 = y } else { found.push((y, y)) }
  }

  found
}

// An edge runs from the start of one length of hem to the end of the same or a later one.
pub fn edges(board: Board, player: Player) -> List<Edge> {
  var found = List<Edge>()
  for facing in Direction.all {
    rows = flipped_to_east(board, facing)
    for line in 0..=rows[0].size {
      lengths = hems(rows, player, line)
      for index, (first, _) in lengths {
        for (_, last) in lengths[index..] {
          found.push(Edge { facing, line: flipped_line(line, facing), first, last })
        }
      }
    }
  }

  found
}

// The board after a strip behind one of `edges` is unfolded, or none if something is in its way.
pub fn unfolded(board: Board, player: Player, strip: Strip) -> Board? {
  Edge { facing, first, last, .. } = strip.edge
  line = flipped_line(strip.edge.line, facing)
  var rows = flipped_to_east(board, facing)
  for edit row in rows[first..last + 1] {
    for offset, ground in row[max(line - strip.depth, 0)..line].reversed() {
      if not is_own(ground, player) { continue }
      if row.get(line + offset) != :meadow { return none }
      row[line + offset] = ground
    }
  }

  flipped_back(rows, facing)
}

// Every board that one unfolding leads to.
pub fn every_unfolding(board: Board, player: Player) -> Set<Board> {
  var results = Set<Board>()
  for edge in edges(board, player) {
    for depth in 1..=26 {
      // A deeper strip includes this one, so it would be refused too.
      results.add(unfolded(board, player, Strip { edge, depth }) else break)
    }
  }

  results
}

// Where a square of the flipped rows is on the map.
fn square_of(x: Int, y: Int, facing: Direction) -> Square {
  match facing {
    :east => Square { x, y }
    :west => Square { x: 25 - x, y }
    :south => Square { x: y, y: x }
    :north => Square { x: y, y: 15 - x }
  }
}

// The first and last row of each stretch that lies just west of this line.
fn stretches(rows: Rows, player: Player, line: Int) -> List<(Int, Int)> {
  is_open = rows.map(row => is_own(row[line - 1], player) and row[line] == :meadow)
  var found = List<(Int, Int)>()
  for first in 0..rows.size {
    if not is_open[first] or is_open.get(first - 1) == true { continue }
    for last in first..rows.size {
      if is_own(rows[last][line - 1], player) and is_own(rows[last][line], player) { break }
      if is_open[last] and is_open.get(last + 1) != true { found.push((first, last)) }
    }
  }

  found
}

// Returns none if the strip's farthest row would cover nothing. Whichever way the map was flipped,
// going down a column of the rows is reading order.
fn plan_for(rows: Rows, player: Player, strip: Strip) -> Plan? {
  Edge { facing, first, last, .. } = strip.edge
  line = flipped_line(strip.edge.line, facing)
  var plan = Plan { snips: [], strip, covered: [] }, reach = 0
  for offset in 0..strip.depth {
    (from, to) = (line - 1 - offset, line + offset)
    for y, row in rows {
      if not is_own(row.get(from), player) { continue }
      is_hem = offset == 0 and not is_own(row.get(to), player)
      if first <= y <= last and row.get(to) == :meadow {
        plan.covered.push(square_of(to, y, facing))
        reach = offset + 1
      } else if first <= y <= last or (is_hem and first - 1 <= y <= last + 1) {
        plan.snips.push(square_of(from, y, facing))
      }
    }
  }

  if reach == strip.depth { plan } else { none }
}

// Each stretch's plans, thinnest first.
pub fn every_plan(board: Board, player: Player) -> Map<Edge, List<Plan>> {
  var found = Map<Edge, List<Plan>>()
  for facing in Direction.all {
    rows = flipped_to_east(board, facing)
    for line in 1..rows[0].size {
      for (first, last) in stretches(rows, player, line) {
        edge = Edge { facing, line: flipped_line(line, facing), first, last }
        strips = List.filled_by(line, offset => Strip { edge, depth: offset + 1 })
        found[edge] = strips.filter_map(strip => plan_for(rows, player, strip))
      }
    }
  }

  found
}

pub fn is_better(plan: Plan, other: Plan) -> Bool {
  (gain, turns) = (plan.covered.size - plan.snips.size, plan.snips.size + 1)
  (other_gain, other_turns) = (other.covered.size - other.snips.size, other.snips.size + 1)
  both_gain = gain > 0 and other_gain > 0
  lead = if both_gain { gain * other_turns - other_gain * turns } else { gain - other_gain }
  lead > 0 or (lead == 0 and turns < other_turns)
}
