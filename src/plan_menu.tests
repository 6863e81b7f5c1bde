import ./model
import ./positions { Moves, each_position }
import ./sketch { sketch, strip_of }

fn gains_and_turns(rows: [Str]) -> List<(Int, Int)> {
  choices(sketch(rows)).map(plan => (plan.gain(), plan.turns()))
}

test "the best plan gains most for each turn, and a tie goes to fewer turns" {
  expect gains_and_turns(["aaaa.^.."]) == [(1, 1)]
  expect gains_and_turns(["aaaaa.^..."]) == [(3, 2)]
}

test "plans that gain nothing come last, by their whole loss" {
  expect gains_and_turns(["a^", "a.", "a^", "a^", "a^", "a.", "~~~a."])
    == [(1, 1), (0, 2), (-1, 3), (-2, 5)]
}

test "a depth whose farthest row would cover nothing is skipped" {
  found = depths(sketch(["a~aa.^.."]), strip_of(:east, 4, 0, 0, depth: 1).edge)
  expect found.map(plan => (Int(plan.strip.depth), plan.snips.size)) == [(1, 0), (4, 1)]
}

test "snips go nearest the edge first, and corners take their place in reading order" {
  board = sketch(["~a^~", "aa.^", "aa^.", "aa..", "~a^~"])
  deepest = depths(board, strip_of(:east, 2, 1, 3, depth: 1).edge)[1]
  expect deepest.snips.map(hole => (hole.x, hole.y)) == [(1, 0), (1, 2), (1, 4), (0, 1)]
}

test "there's no limit on snips" {
  board = Board.new(square => {
    is_clear = square.x is 0 | 25
    if square.y < 8 { :cloth(:you, :pale) } else if is_clear { :meadow } else { :pond }
  })

  expect depths(board, strip_of(:south, 8, 0, 25, depth: 1).edge).last()?.snips.size == 8 * 24
}

test "the plans are the model's, each at its best depth, with the best first" (
  seed: u16,
  moves: Moves,
) {
  set_time_limit(120s)
  board = each_position(seed, moves).board
  (found, expected) = (choices(board), model.every_plan(board, :you))
  expect found.is_empty() == not board.has_room(:you)
  expect found.size == expected.size
  for stretch, offered in expected {
    expect depths(board, stretch) == offered
    best = found.first_where(plan => offered.has(plan)) else panic("{stretch} is missing")
    expect not offered.any(plan => model.is_better(plan, best))
  }

  for index in 1..found.size { expect not model.is_better(found[index], found[index - 1]) }
}
