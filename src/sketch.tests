// Boards as text, for tests. A sketch shows the map's north-west corner, and the rest is pond.
import ./board { Board, Ground }
import ./geometry { Direction, Depth, Edge, Lane, Line, Strip }

table ground_of(symbol: u8) -> Ground {
  '.'  => :meadow
  '^'  => :steeple
  'o'  => :molehill
  'a'  => :cloth(:you, :pale)
  'b'  => :cloth(:you, :middle)
  'c'  => :cloth(:you, :deep)
  'R'  => :cloth(:rival, :pale)
  else => :pond
}

pub fn sketch(rows: [Str]) -> Board {
  Board.new(square => ground_of(rows.get(square.y)?.get(square.x) else '~'))
}

pub fn strip_of(facing: Direction, line: Line, first: Lane, last: Lane, depth: Depth) -> Strip {
  Strip { edge: Edge { facing, line, first, last }, depth }
}
