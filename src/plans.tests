import ./model { every_unfolding }
import ./positions { Moves, each_position, game_after, ragged_game_after, squares_that_differ }
import ./sketch { sketch, strip_of }

test "a plan snips the square that would land on a steeple" {
  found = all(sketch(["aa..", "aa.^"]), :you, 2)
  expect found.map(plan => (plan.snips, plan.strip, plan.covered.size)) == [
    ([], strip_of(:east, 2, 0, 1, depth: 1), 2),
    ([Square { x: 0, y: 1 }], strip_of(:east, 2, 0, 1, depth: 2), 3),
  ]
}

test "a plan snips corners into an edge that's mostly blocked" {
  [plan] = all(sketch(["a^", "a^", "a.", "a^", "a^"]), :you, 2) else panic("expected one plan")
  expect plan.snips == [Square { x: 0, y: 1 }, Square { x: 0, y: 3 }]
  expect plan.strip == strip_of(:east, 1, 2, 2, depth: 1)
}

test "every plan works, and covers what it says" (seed: u16, moves: Moves, player: Player) {
  board = each_position(seed, moves).board
  found = all(board, player, 3)
  expect found.is_empty() == not board.has_room(player)
  for plan in found {
    var snipped = copy board
    for hole in plan.snips { snipped.snip(player, hole) }
    var after = copy snipped
    after.unfold(player, plan.strip)
    expect squares_that_differ(snipped, after) == Set.of(plan.covered)
  }
}

test "no unfolding is missed" (seed: u16, moves: Moves, player: Player) {
  board = each_position(seed, moves).board
  var results = Set<Board>()
  for plan in all(board, player, 2).filter(plan => plan.snips.is_empty()) {
    var after = copy board
    after.unfold(player, plan.strip)
    results.add(after)
  }

  expect results == every_unfolding(board, player)
}

test "a game of random moves ends" (seed: u16) {
  set_time_limit(120s)
  expect game_after(seed, 832).turn is none
  expect ragged_game_after(seed, 832).turn is none
}
