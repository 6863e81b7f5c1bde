import ./sketch { sketch, strip_of }

test "the players take turns, and a snip uses one up" {
  var game = Game.new(sketch(["aa...", "RR..."]))
  expect game.turn == :you
  game.play(:snip(Square { x: 0, y: 0 }))
  expect game.turn == :rival
  game.play(:unfold(strip_of(:east, 2, 1, 1, depth: 2)))
  expect game.turn == :you and game.board == sketch(["oa...", "RRRR."])
  expect game.board.score(:you) == 1 and game.board.score(:rival) == 4
}

test "a refused move doesn't use the turn" {
  var game = Game.new(sketch(["aa.^", "RR.."]))
  expect game.play(:unfold(strip_of(:east, 2, 0, 0, depth: 2))) fails :blocked
  expect game.play(:unfold(strip_of(:east, 2, 1, 1, depth: 2))) fails :not_an_edge
  expect game.play(:snip(Square { x: 0, y: 1 })) fails :not_own_cloth
  expect game == Game.new(sketch(["aa.^", "RR.."]))
}

test "the game goes on while two snips would let a player unfold" {
  var game = Game.new(sketch(["Ra^", "Ra.", "Ra^"]))
  for y in [0, 2] {
    expect game.turn == :you and game.outcome() is none
    game.play(:snip(Square { x: 1, y }))
  }

  game.play(:unfold(strip_of(:east, 2, 1, 1, depth: 1)))
  expect game.turn is none and game.outcome() == :won_by(:rival)
}

test "a player with no room is skipped, even at the start" {
  expect Game.new(sketch(["aR."])).turn == :rival
}

test "a pass only hands over the turn, and needs a rival who can reply" {
  var game = Game.new(sketch(["a.~R."]))
  expect game.can_pass()
  game.pass()
  expect game.turn == :rival and game.board == sketch(["a.~R."]) and not game.can_pass()
  game.play(:unfold(strip_of(:east, 4, 0, 0, depth: 1)))
  expect game.turn == :you and not game.can_pass()
}

test "the most meadow wins" {
  expect Game.new(sketch(["aaR"])).outcome() == :won_by(:you)
  expect Game.new(sketch(["aRR"])).outcome() == :won_by(:rival)
  expect Game.new(sketch(["aoR^."])).outcome() == :drawn
}
