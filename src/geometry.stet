// Squares, edges and strips on the county map, whatever lies on them.

pub const map_width = 26
pub const map_height = 16

// x counts from the west, and y from the north. A square may be off the map.
pub data Square { x: Int, y: Int }

pub fn Square.is_on_map(self) -> Bool { 0 <= @x < map_width and 0 <= @y < map_height }

pub table Direction | dx: Int | dy: Int {
  north             | 0       | -1
  east              | 1       | 0
  south             | 0       | 1
  west              | -1      | 0
}

pub fn Square.step(self, direction: Direction) -> Square {
  Square { x: @x + direction.dx, y: @y + direction.dy }
}

// Grid line n runs between columns n - 1 and n, or between those rows.
pub type Line = Int where 0 <= it <= map_width

// A lane is a row or a column that crosses an edge at right angles.
pub type Lane = Int where 0 <= it < map_width
pub type Depth = Int where 1 <= it <= map_width

// A piece of a grid line, from lane `first` to lane `last`. Cloth unfolds the way that it faces.
pub data Edge { facing: Direction, line: Line, first: Lane, last: Lane }

// The square in this lane that's `distance` squares in front of the edge. 0 touches the edge.
pub fn Edge.ahead(self, lane: Int, distance: Int) -> Square {
  match @facing {
    :north => Square { x: lane, y: @line - 1 - distance }
    :east => Square { x: @line + distance, y: lane }
    :south => Square { x: lane, y: @line + distance }
    :west => Square { x: @line - 1 - distance, y: lane }
  }
}

// The square in this lane that's `distance` squares behind the edge. 0 touches the edge.
pub fn Edge.behind(self, lane: Int, distance: Int) -> Square { @ahead(lane, -1 - distance) }

// These two undo `behind`, as `places_each_square_once` shows.
pub spec fn Edge.lane_of(self, square: Square) -> Int {
  if @facing.dx == 0 { square.x } else { square.y }
}

pub spec fn Edge.distance_behind(self, square: Square) -> Int {
  match @facing {
    :north => square.y - @line
    :east => @line - 1 - square.x
    :south => @line - 1 - square.y
    :west => square.x - @line
  }
}

// The square's mirror image in the edge's line.
pub fn Edge.reflect(self, square: Square) -> Square {
  match @facing {
    :north | :south => Square { x: square.x, y: 2 * @line - 1 - square.y }
    :east | :west => Square { x: 2 * @line - 1 - square.x, y: square.y }
  }
}

// The rectangle that lies behind an edge, as wide as the edge and `depth` squares deep.
pub data Strip { edge: Edge, depth: Depth }

pub fn Strip.has(self, square: Square) -> Bool {
  claim result
    == (@edge.first <= @edge.lane_of(square) <= @edge.last
      and 0 <= @edge.distance_behind(square) < @depth)

  Edge { facing, line, first, last } = @edge
  match facing {
    :north => first <= square.x <= last and line <= square.y < line + @depth
    :east => first <= square.y <= last and line - @depth <= square.x < line
    :south => first <= square.x <= last and line - @depth <= square.y < line
    :west => first <= square.y <= last and line <= square.x < line + @depth
  }
}

// `reflect` is a true mirror: each square behind an edge lands in its own lane, as far in front.
pub proof fn reflects_across_the_edge(edge: Edge, lane: Lane, distance: Line) {
  claim edge.reflect(edge.behind(lane, distance)) == edge.ahead(lane, distance)
  claim edge.reflect(edge.ahead(lane, distance)) == edge.behind(lane, distance)
}

pub proof fn places_each_square_once(edge: Edge, square: Square, lane: Lane, distance: Line) {
  claim (edge.behind(lane, distance) == square)
    == (edge.lane_of(square) == lane and edge.distance_behind(square) == distance)
}

// A lane runs straight through the edge in the way that it faces, with no gap or overlap at the
// fold.
pub proof fn lanes_are_unbroken(edge: Edge, lane: Lane, distance: Line) {
  claim edge.behind(lane, distance + 1).step(edge.facing) == edge.behind(lane, distance)
  claim edge.behind(lane, 0).step(edge.facing) == edge.ahead(lane, 0)
  claim edge.ahead(lane, distance).step(edge.facing) == edge.ahead(lane, distance + 1)
}

pub proof fn a_strip_never_lands_on_itself(strip: Strip, square: Square) {
  claim if strip.has(square) { not strip.has(strip.edge.reflect(square)) }
}

test "an edge has squares on each side" {
  edge = Edge { facing: :east, line: 5, first: 2, last: 3 }
  expect edge.behind(2, 0) == Square { x: 4, y: 2 } and edge.ahead(2, 0) == Square { x: 5, y: 2 }
  expect edge.reflect(Square { x: 1, y: 3 }) == Square { x: 8, y: 3 }
}

test "a strip has the squares behind its edge, and no others" {
  strip = Strip { edge: Edge { facing: each(Direction.all), line: 5, first: 2, last: 3 }, depth: 3 }
  for lane in 0..6 {
    for distance in -2..5 {
      expect strip.has(strip.edge.behind(lane, distance)) == (2 <= lane <= 3 and 0 <= distance < 3)
    }
  }
}
