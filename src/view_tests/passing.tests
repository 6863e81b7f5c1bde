// Passing with x, and undoing a pass.
import random
import ../board { Board }
import ../game { Game }
import ../positions { Moves }
import ./picnic { Picnic, down, question, right, spoiled, words }

const passed = "You passed."

// Passes, and returns the screen once the rival has replied.
fn Picnic.pass(edit self) -> Text {
  _ = @press("x")
  @wait()
}

test "x passes, which gets the game under way until it's undone" {
  var picnic = Picnic.on_turn(1)
  start = picnic.screen()
  expect picnic.press("x").contains(passed) and picnic.scores() == (8, 8)
  after = picnic.wait()
  expect picnic.scores() == (8, 14) and after.lines()[19].trim() == passed
  expect words(after) == ["Edge 1 of 1 facing south, 3 deep: covers 8 squares."]
  expect picnic.press("n") == after and picnic.press("q").contains(question)
  expect picnic.press("nu") == start and not picnic.session.has_quit()
  _ = picnic.press("q")
  expect picnic.session.has_quit()
}

test "u takes back one pass at a time" {
  var picnic = Picnic.on_turn(1)
  for theirs in [14, 26, 42] {
    expect picnic.pass().contains(passed) and picnic.scores() == (8, theirs)
  }

  for theirs in [26, 14] {
    expect picnic.press("u").contains(passed) and picnic.scores() == (8, theirs)
  }
}

test "x passes from the plans, and u starts that turn as it first did" {
  var picnic = Picnic.on_turn(3)
  _ = picnic.press("p\t")
  expect picnic.pass().contains("facing west, 2 deep: covers 12 squares.")
  expect picnic.scores() == (28, 42)
  expect words(picnic.press("u")) == ["Edge 1 of 2 facing north, 4 deep: covers 16 squares."]
  expect picnic.scores() == (28, 26)
}

test "u after a pass goes back to the plan that the turn started on, even if you had left it" {
  var picnic = Picnic.on(positions.ragged_game_after(22, 111).board, :sleepy)
  start = copy picnic.app
  expect picnic.screen().contains("Plan 1 of")
  expect picnic.press("p\t\r").contains("refused") and picnic.app.game == start.game
  _ = picnic.pass()
  expect picnic.app.game != start.game
  _ = picnic.press("u")
  expect picnic.app == start
}

test "a pass forgets the strip that a snip was for, and u remembers it" {
  var picnic = Picnic.on_turn(1)
  _ = picnic.press(down + "-s\r")
  before = picnic.wait()
  expect picnic.ground_at(3, 10) == :molehill
  expect picnic.scores() == (7, 14) and before.contains("facing south, 2 deep: covers 5 squares.")
  expect picnic.pass().contains("facing south, 3 deep: covers 7 squares.")
  expect picnic.scores() == (7, 26)
  expect picnic.press("u") == before
}

test "a pass forgets that your plan was spoiled, and u remembers it" {
  var picnic = Picnic.on_turn(4)
  _ = picnic.press("ph\r")
  before = picnic.wait()
  expect picnic.scores() == (43, 62) and before.contains(spoiled)
  after = picnic.pass()
  expect picnic.scores() == (43, 90) and not after.contains(spoiled)
  expect after.contains("facing west, 2 deep: covers 12 squares.")
  expect picnic.press("u") == before
}

test "x does nothing while you hold the scissors, or a plan is running" {
  var picnic = Picnic.on_turn(3)
  holding = picnic.press("s")
  expect picnic.press("x") == holding and picnic.scissors() == [(5, 12)]
  moved = picnic.press(down)
  expect picnic.press("x") == moved and picnic.scissors() == [(5, 13)]
  expect picnic.app.game.turn == :you and picnic.scores() == (28, 26)
  _ = picnic.press("\x1bp" + right + "\r")
  for _ in 0..each(0..=2) { picnic.wait_for_move() }
  _ = picnic.press("x")
  expect picnic.wait().contains("You unfolded 23 squares") and picnic.scores() == (50, 78)
}

test "x does nothing while a move is on show, or the game waits" {
  var picnic = Picnic.on_turn(3)
  (keys, columns) = each(("\r", 80), ("x", 80), ("f", 80), ("?", 80), ("q", 80), ("", 79))
  _ = picnic.press(each("", "p") + keys)
  picnic.session.resize((columns, 24))
  before = copy picnic.app
  _ = picnic.press("x")
  picnic.session.resize((80, 24))
  _ = picnic.screen()
  expect picnic.app == before
}

test "a pass saves two snips, the rival plays on to the end, and u takes all of that back" {
  var picnic = Picnic.on_turn(18, number: 24)
  before = picnic.screen()
  expect picnic.scores() == (183, 185)
  expect before.contains("Plan 1 of 1, facing south, 1 deep: 2 snips, covers 1 square.")
  _ = picnic.press("x")
  picnic.wait_for_move()
  expect picnic.ground_at(8, 9).is_cloth_of(:rival)
  expect picnic.screen().contains("You can't unfold any more, even by snipping.")
  end = picnic.wait()
  expect end.contains("Your rival takes the county, by 193 to 183.")
  expect picnic.press("x") == end and picnic.press("u") == before
}

test "x does nothing once the rival can't reply, and the game still has to be played out" {
  var picnic = Picnic.new(["a.~R."])
  expect picnic.pass().contains("Your rival can't unfold any more")
  before = (picnic.press(each("", "p")), copy picnic.app)
  expect (picnic.press("x"), picnic.app) == before and not picnic.screen().contains("x      pass")
  _ = picnic.press("\r")
  expect picnic.wait().contains("It's a draw, at 2 each.")
}

test "a pass only gives the rival the turn, and yours then starts afresh" (
  seed: u16,
  moves: Moves,
) {
  set_time_limit(120s)
  var picnic = Picnic.at_random(seed, moves, scatter_span: 12)
  var rng = random.new(seed)
  picnic.skip_waiting()
  first_move = ["", "s\r", "p\t\r"][rng.below(3)]
  if first_move != "" { picnic.app.leave_plans() }
  _ = picnic.press(first_move)
  picnic.skip_waiting()
  before = copy picnic.app
  if before.game.turn != :you or not before.game.board.has_room(:rival) { return }
  if rng.chance(0.5) { _ = picnic.browse_plans(edit rng) }
  expect picnic.press("x").contains(passed)
  expect picnic.app.game == Game.new(before.game.board, first: :rival)

  picnic.skip_waiting()
  var fresh = Picnic.on(picnic.app.game.board, :sleepy)
  without_greeting = words(fresh.screen()).filter(line => not line.starts_with("Yours is the red"))
  expect picnic.app.phase == fresh.app.phase and words(picnic.screen()) == without_greeting
  _ = picnic.press("u")
  expect picnic.app == before
}

test "a game in which you pass whenever you can still ends" (seed: u16, moves: Moves) {
  set_time_limit(120s)
  var picnic = Picnic.at_random(seed, moves, scatter_span: 9)
  var seen = Set<Board>()
  while picnic.app.game.turn == :you {
    expect not seen.has(picnic.app.game.board)
    seen.add(picnic.app.game.board)
    before = copy picnic.app
    _ = picnic.press("x")
    if picnic.app == before { _ = picnic.press("\r") }
    picnic.skip_waiting()
  }

  expect not picnic.app.game.board.has_room(:you)
}
