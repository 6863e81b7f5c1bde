import ./sketch { sketch, strip_of }

fn unfolded(rows: [Str], strip: Strip) -> Board {
  var board = sketch(rows)
  board.unfold(:you, strip)
  board
}

test "the pattern, a hole and a ragged edge are all reflected" {
  before = ["abc...", "a.b...", ".ac..."]
  after = ["abccba", "a.bb.a", ".acca."]
  expect unfolded(before, strip_of(:east, 3, 0, 2, depth: 3)) == sketch(after)
}

test "cloth unfolds in each direction" {
  expect unfolded(["..ab"], strip_of(:west, 2, 0, 0, depth: 2)) == sketch(["baab"])
  expect unfolded([".", ".", "a", "b"], strip_of(:north, 2, 0, 0, depth: 2))
    == sketch(["b", "a", "a", "b"])
  expect unfolded(["a", "b", ".", "."], strip_of(:south, 2, 0, 0, depth: 2))
    == sketch(["a", "b", "b", "a"])
}

test "only the chosen strip is reflected" {
  expect unfolded(["abc...", "ab...."], strip_of(:east, 3, 0, 0, depth: 2))
    == sketch(["abccb.", "ab...."])
}

test "an edge may bridge a notch, or stop at it" {
  before = ["ab..", "a...", "ab.."]
  expect unfolded(before, strip_of(:east, 2, 0, 2, depth: 2)) == sketch(["abba", "a..a", "abba"])
  expect unfolded(before, strip_of(:east, 2, 2, 2, depth: 2)) == sketch(["ab..", "a...", "abba"])
}

test "an edge has to run from corner to corner of the player's own cloth" {
  strip = each(
    strip_of(:east, 2, 0, 0, depth: 1),
    strip_of(:east, 2, 1, 0, depth: 1),
    strip_of(:east, 1, 0, 1, depth: 1),
    strip_of(:east, 2, 3, 3, depth: 1),
  )
  expect unfolded(["aa..", "aa..", "....", "RR.."], strip) fails :not_an_edge
}

test "an obstacle or other cloth may fall in a gap" {
  thing = each("^", "~", "R", "c")
  expect unfolded(["a.b.{thing}."], strip_of(:east, 3, 0, 0, depth: 3)) == sketch(["a.bb{thing}a"])
}

test "what shows through a hole isn't copied" {
  thing = each("^", "R")
  expect unfolded(["a{thing}b..."], strip_of(:east, 3, 0, 0, depth: 3)) == sketch(["a{thing}bb.a"])
}

test "one blocked square refuses the whole unfolding" {
  before = sketch(["aa..", "aa.{each("^", "~", "R", "c")}"])
  var board = copy before
  expect board.unfold(:you, strip_of(:east, 2, 0, 1, depth: 2)) fails :blocked
  expect board == before
}

test "cloth can't hang over the map's edge" {
  expect unfolded([".aa"], strip_of(:west, 1, 0, 0, depth: 2)) fails :blocked
  expect unfolded(["aa"], strip_of(:north, 0, 0, 1, depth: 1)) fails :blocked
  expect unfolded([".".repeat(23) + "aa.", "."], strip_of(:east, 25, 0, 0, depth: 2)) fails :blocked
}
