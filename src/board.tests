import ./model
import ./positions { Moves, each_position }
import ./sketch { sketch, strip_of }

fn unfolded(rows: [Str], strip: Strip) -> Board {
  var board = sketch(rows)
  board.unfold(:you, strip)
  board
}

test "the pattern, a hole and a ragged edge are all reflected" {
  before = ["abc...", "a.b...", ".ac..."]
  after = ["abccba", "a.bb.a", ".acca."]
  expect unfolded(before, strip_of(:east, 3, 0, 2, depth: 3)) == sketch(after)
}

test "cloth unfolds in each direction" {
  expect unfolded(["..ab"], strip_of(:west, 2, 0, 0, depth: 2)) == sketch(["baab"])
  expect unfolded([".", ".", "a", "b"], strip_of(:north, 2, 0, 0, depth: 2))
    == sketch(["b", "a", "a", "b"])
  expect unfolded(["a", "b", ".", "."], strip_of(:south, 2, 0, 0, depth: 2))
    == sketch(["a", "b", "b", "a"])
}

test "only the chosen strip is reflected" {
  expect unfolded(["abc...", "ab...."], strip_of(:east, 3, 0, 0, depth: 2))
    == sketch(["abccb.", "ab...."])
}

test "an edge may bridge a notch, or stop at it" {
  before = ["ab..", "a...", "ab.."]
  expect unfolded(before, strip_of(:east, 2, 0, 2, depth: 2)) == sketch(["abba", "a..a", "abba"])
  expect unfolded(before, strip_of(:east, 2, 2, 2, depth: 2)) == sketch(["ab..", "a...", "abba"])
}

test "an edge has to run from corner to corner of the player's own cloth" {
  strip = each(
    strip_of(:east, 2, 0, 0, depth: 1),
    strip_of(:east, 2, 1, 0, depth: 1),
    strip_of(:east, 1, 0, 1, depth: 1),
    strip_of(:east, 2, 3, 3, depth: 1),
  )
  expect unfolded(["aa..", "aa..", "....", "RR.."], strip) fails :not_an_edge
}

test "an obstacle or other cloth may fall in a gap" {
  thing = each("^", "~", "o", "R", "c")
  expect unfolded(["a.b.{thing}."], strip_of(:east, 3, 0, 0, depth: 3)) == sketch(["a.bb{thing}a"])
}

test "what shows through a hole isn't copied" {
  thing = each("^", "R")
  expect unfolded(["a{thing}b..."], strip_of(:east, 3, 0, 0, depth: 3)) == sketch(["a{thing}bb.a"])
}

test "one blocked square refuses the whole unfolding" {
  before = sketch(["aa..", "aa.{each("^", "~", "o", "R", "c")}"])
  var board = copy before
  expect board.unfold(:you, strip_of(:east, 2, 0, 1, depth: 2)) fails :blocked
  expect board == before
}

test "cloth can't hang over the map's edge" {
  expect unfolded([".aa"], strip_of(:west, 1, 0, 0, depth: 2)) fails :blocked
  expect unfolded(["aa"], strip_of(:north, 0, 0, 1, depth: 1)) fails :blocked
  expect unfolded([".".repeat(23) + "aa.", "."], strip_of(:east, 25, 0, 0, depth: 2)) fails :blocked
}

test "a snipped hole is repeated, and can be put over a steeple" {
  var board = sketch(["aaa...", "aaa.^.", "aaa..."])
  strip = strip_of(:east, 3, 0, 2, depth: 3)
  expect board.unfold(:you, strip) fails :blocked
  board.snip(:you, Square { x: 1, y: 1 })
  board.unfold(:you, strip)
  expect board == sketch(["aaaaaa", "aoaa^a", "aaaaaa"])
}

test "a snipped hole stays open, but its reflection can be covered" {
  var board = sketch(["aaa..."])
  board.snip(:you, Square { x: 1, y: 0 })
  expect board.unfold(:you, strip_of(:east, 1, 0, 0, depth: 1)) fails :blocked
  board.unfold(:you, strip_of(:east, 3, 0, 0, depth: 3))
  expect board == sketch(["aoaa.a"])
  board.unfold(:you, strip_of(:east, 4, 0, 0, depth: 1))
  expect board == sketch(["aoaaaa"])
}

test "only the player's own cloth can be snipped" {
  var board = sketch([".^~oRa"])
  expect board.snip(:you, Square { x: each(-1, 0, 1, 2, 3, 4, 31), y: 0 }) fails :not_own_cloth
}

test "a player has room if their cloth touches meadow, and not just at a corner" {
  expect sketch(["a^", "a.", "a^"]).has_room(:you)
  expect not sketch(["aR", "^."]).has_room(:you) and sketch(["aR", "^."]).has_room(:rival)
}

// Compares the board with the model on every edge whose line and lanes are within `reach`, and on
// each depth up to the first that's refused.
fn expect_same_as_model(board: Board, player: Player, reach: Int) {
  var edges = Set<Edge>()
  for facing in Direction.all {
    for line in 0..=reach {
      for first in 0..reach {
        for last in 0..reach {
          edge = Edge { facing, line, first, last }
          if board.has_edge(player, edge) { edges.add(edge) }
        }
      }
    }
  }

  expect edges == Set.of(model.edges(board, player))
  for edge in edges {
    for depth in 1..=reach {
      strip = Strip { edge, depth }
      var after = copy board
      expected = model.unfolded(board, player, strip) else {
        expect after.unfold(player, strip) fails :blocked
        break
      }

      after.unfold(player, strip)
      expect after == expected
    }
  }
}

test "every blanket that fits in three by three unfolds as the model says" {
  set_time_limit(120s)
  field = sketch([".....R", "......", "......", "....^.", "......", ".o...."])
  for shape in 0..512 {
    board = Board.new(square => {
      Square { x, y } = square
      is_cloth = 1 <= x <= 3 and 1 <= y <= 3 and ((shape >> (3 * (y - 1) + x - 1)) & 1) == 1
      if is_cloth { :cloth(:you, Shade.all[(x + y) % 3]) } else { field.at(square) }
    })

    expect_same_as_model(board, :you, reach: 5)
  }
}

test "edges and unfoldings are the model's" (seed: u16, moves: Moves, player: Player) {
  set_time_limit(120s)
  expect_same_as_model(each_position(seed, moves).board, player, reach: 26)
}
