import ./model { every_unfolding }
import ./positions { Moves, each_position, squares_that_differ }
import ./sketch { sketch, strip_of }

test "the largest unfolding comes first, and a refused edge last" {
  board = sketch([".aa...", "^aa..^", "~..~~~"])
  expect choices(board, :you) == [
    strip_of(:east, 3, 0, 1, depth: 2),
    strip_of(:south, 2, 1, 2, depth: 1),
    strip_of(:west, 1, 0, 1, depth: 1),
  ]
}

test "a depth that adds no cloth is skipped" {
  edge = Edge { facing: :east, line: 4, first: 0, last: 0 }
  expect strips_behind(sketch([".a^a..."]), :you, edge).map(strip => Int(strip.depth)) == [1, 3]
}

test "a strip that still lacks a corner is nearest to the edge that it's part of" {
  board = sketch(["aoaaaaaaa", ".^.^^^^^^"])
  expect nearest(board, :you, strip_of(:south, 1, 2, 2, depth: 1))
    == strip_of(:south, 1, 2, 8, depth: 1)
}

test "every unfolding can be chosen, and does what its preview shows" (seed: u16, moves: Moves) {
  board = each_position(seed, moves).board
  expect choices(board, :you).is_empty() == not board.has_room(:you)

  var results = Set<Board>()
  for choice in choices(board, :you) {
    for strip in strips_behind(board, :you, choice.edge) {
      Preview { clear, snags } = preview(board, :you, strip)
      var after = copy board
      if snags.is_empty() {
        after.unfold(:you, strip)
        expect squares_that_differ(board, after)
          == Set.of(clear.map(square => strip.edge.reflect(square)))
        results.add(after)
      } else {
        expect after.unfold(:you, strip) fails :blocked
      }
    }
  }

  expect results == every_unfolding(board, :you)
}
