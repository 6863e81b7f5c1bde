// A slow model of unfolding, written from SPEC.md and NOTES.md. It shares no rule with the board:
// it flips the map until the edge faces east, and works on plain rows. Keep it that way.
import ./board { Board, Ground, Player }
import ./geometry { Direction, Edge, Square, Strip }

type Rows = List<List<Ground>>

fn transposed(rows: Rows) -> Rows { List.filled_by(rows[0].size, x => rows.map(row => row[x])) }
fn mirrored(rows: Rows) -> Rows { rows.map(row => row.reversed()) }

fn flipped_to_east(board: Board, facing: Direction) -> Rows {
  rows = List.filled_by(16, y => List.filled_by(26, x => board.at(Square { x, y })))
  match facing {
    :east => rows
    :west => mirrored(rows)
    :south => transposed(rows)
    :north => mirrored(transposed(rows))
  }
}

fn flipped_back(flipped: Rows, facing: Direction) -> Board {
  rows = match facing {
    :east => flipped
    :west => mirrored(flipped)
    :south => transposed(flipped)
    :north => transposed(mirrored(flipped))
  }

  Board.new(square => rows[square.y][square.x])
}

// Turns a line of the map into a line of the flipped rows, or back again.
fn flipped_line(line: Int, facing: Direction) -> Int {
  match facing {
    :east | :south => line
    :west => 26 - line
    :north => 16 - line
  }
}

fn is_own(ground: Ground?, player: Player) -> Bool {
  ground is some(:cloth(owner, _)) and owner == player
}

// The first and last row of each unbroken length of hem that lies just west of this line.
fn hems(rows: Rows, player: Player, line: Int) -> List<(Int, Int)> {
  var found = List<(Int, Int)>()
  for y, row in rows {
    if not is_own(row.get(line - 1), player) or is_own(row.get(line), player) { continue }
    if found.last()?.1 == y - 1 { found[found.size - 1].1 = y } else { found.push((y, y)) }
  }

  found
}

// An edge runs from the start of one length of hem to the end of the same or a later one.
pub fn edges(board: Board, player: Player) -> List<Edge> {
  var found = List<Edge>()
  for facing in Direction.all {
    rows = flipped_to_east(board, facing)
    for line in 0..=rows[0].size {
      lengths = hems(rows, player, line)
      for index, (first, _) in lengths {
        for (_, last) in lengths[index..] {
          found.push(Edge { facing, line: flipped_line(line, facing), first, last })
        }
      }
    }
  }

  found
}

// The board after a strip behind one of `edges` is unfolded, or none if something is in its way.
pub fn unfolded(board: Board, player: Player, strip: Strip) -> Board? {
  Edge { facing, first, last, .. } = strip.edge
  line = flipped_line(strip.edge.line, facing)
  var rows = flipped_to_east(board, facing)
  for edit row in rows[first..last + 1] {
    for offset, ground in row[max(line - strip.depth, 0)..line].reversed() {
      if not is_own(ground, player) { continue }
      if row.get(line + offset) != :meadow { return none }
      row[line + offset] = ground
    }
  }

  flipped_back(rows, facing)
}

// Every board that one unfolding leads to.
pub fn every_unfolding(board: Board, player: Player) -> Set<Board> {
  var results = Set<Board>()
  for edge in edges(board, player) {
    for depth in 1..=26 {
      // A deeper strip includes this one, so it would be refused too.
      results.add(unfolded(board, player, Strip { edge, depth }) else break)
    }
  }

  results
}
