import ./county { County }
import ./game { Move }
import ./positions { Moves, each_position }
import ./sketch { sketch, strip_of }

fn chosen_move(rows: [Str], skill: Skill) -> Move? {
  choose_plan(sketch(rows), :rival, skill)?.first_move()
}

// Returns the first player's lead at the end.
fn duel(county: Int, first: Skill, second: Skill) -> Int {
  var game = Game.new(County.new(county).board)
  while game.turn is some(player) {
    plan = choose_plan(game.board, player, if player is :you { first } else { second })
    game.play((plan else panic("a player with room has a plan")).first_move())
  }

  game.board.score(:you) - game.board.score(:rival)
}

test "it has a legal move whenever it's on turn" (seed: u16, moves: Moves, skill: Skill) {
  set_time_limit(120s)
  var game = each_position(seed, moves)
  player = game.turn else return
  plan = choose_plan(game.board, player, skill) else panic("it found no plan")
  expect game.play(plan.first_move()) succeeds
}

test "it has no plan when it has no room" { expect chosen_move(["Ra."], each(Skill.all)) is none }

test "it snips a hole to get a large unfolding over a steeple" {
  rows = ["RRRRR......a", "RRRRR^.....~", "RRRRR......~", "RRRRR......~"]
  expect chosen_move(rows, each(Skill.all)) == :snip(Square { x: 4, y: 1 })
}

test "it doesn't waste cloth on snips when nobody can race it" {
  rows = ["RRRR....", "RRRR.^..", "RRRR....", "RRRR...."]
  expect chosen_move(rows, each(Skill.all)) == :unfold(strip_of(:east, 4, 0, 3, depth: 1))
}

test "a keen rival shuts a gate before it fills its own field" {
  rows = ["~~~~a~~~~~", "~~~R......", "~~~~~.....", "RR..~.....", "RR..~....."]
  expect chosen_move(rows, :sleepy) == :unfold(strip_of(:east, 2, 3, 4, depth: 2))
  expect chosen_move(rows, :keen) == :unfold(strip_of(:east, 4, 1, 1, depth: 1))
}

test "each skill beats the one below it, over both sides of some counties" {
  set_time_limit(120s)
  expect [0, 1, 2, 3].sum(n => duel(n, :keen, :sleepy) - duel(n, :sleepy, :keen)) > 0
  expect duel(0, :cunning, :keen) - duel(0, :keen, :cunning) > 0
}
