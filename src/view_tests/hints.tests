// What h shows, while you're aiming and among the plans.
import ../board { Board }
import ../county { County }
import ../geometry { Square }
import ../model
import ../positions { Moves, squares_that_differ }
import ../rival { Skill }
import ./picnic { Picnic, down, spoiled, words }

// Makes just the first move of a hint, and waits for the reply.
fn Picnic.make_hinted_move(edit self) {
  @app.leave_plans()
  _ = @press("h\r")
  if @app.running is not none { @skip_to_move() }
  @app.stop_plan()
  @skip_waiting()
}

// Whether the model has an unfolding that covers just these squares.
fn can_cover(board: Board, squares: Set<Square>) -> Bool {
  model.every_unfolding(board, :you).any(after => squares_that_differ(board, after) == squares)
}

test "h aims at an unfolding that needs no snip, and doesn't get the game under way" {
  var picnic = Picnic.on_turn(1)
  expect picnic.press("h").contains("Edge 1 of 2 facing east, 3 deep: covers 6 squares.")
  _ = picnic.press("q")
  expect picnic.session.has_quit()
}

test "a hint points at a move, and leaves it to you" {
  var picnic = Picnic.new(["a^", "a.", "a^"])
  expect picnic.press("\x1bh").contains("2 snips, covers 1 square.")
  expect picnic.app.game.board.score(:you) == 3
  _ = picnic.press("\r")
  _ = picnic.wait()
  expect picnic.corner(2, 3) == [`()/\`, "████", `()/\`]
}

test "a hinted plan may take part of an edge, and Esc goes back to the whole of it" {
  var picnic = Picnic.new(["a^", "a.", "a."])
  expect picnic.press("\x1bh").contains("1 snip, covers 2 squares.")
  expect picnic.corner(2, 3) == [`8</\`, "→→░░", "→→░░"]
  expect picnic.press("\x1b").contains("Edge 1 of 1 facing east, 1 deep: refused")
  expect picnic.corner(2, 3) == ["!!><", "→→░░", "→→░░"]
}

test "h shows a snip's plan just as p and h do, and Esc brings back the aim" {
  var picnic = Picnic.on_turn(3), by_plans = Picnic.on_turn(3)
  aiming = picnic.press("\t")
  hinted = picnic.press("h")
  expect hinted.contains("Plan 3 of 10, facing east, 6 deep: 1 snip, covers 23 squares.")
  expect picnic.scissors() == [(6, 13)]
  expect by_plans.press("\tph") == hinted and by_plans.app == picnic.app
  expect picnic.press("\x1b") == aiming and picnic.scores() == (28, 26)
  expect words(aiming) == ["Edge 1 of 1 facing west, 2 deep: covers 12 squares."]
}

test "h shows the whole plan that a keen computer would choose, whoever the rival is" {
  var picnic = Picnic.on(Picnic.on_turn(4).app.game.board, each(Skill.all))
  expect picnic.scores() == (44, 34)
  expect picnic.press("ph")
    .contains("Plan 3 of 10, facing east, 6 deep: 2 snips, covers 33 squares.")
  expect picnic.scissors() == [(8, 7), (6, 13)]
}

test "a hint marks both of the snips that its unfolding needs, and Enter carries it out" {
  var picnic = Picnic.on_turn(7, number: 17)
  start = picnic.screen()
  expect picnic.scores() == (112, 44)
  hinted = picnic.press("h")
  expect picnic.scissors() == [(8, 2), (8, 6)]
  expect words(hinted)
    == ["Plan 7 of 8, facing east, 4 deep: 2 snips, covers 12 squares.", "Gains 10 in 3 turns."]
  _ = picnic.press("\r")
  expect picnic.wait().contains(spoiled) and picnic.scores() == (110, 52)
  expect picnic.press("u") == start
}

test "a hinted plan doesn't hand you the scissors, and Enter gets the cloth that it shows" {
  var picnic = Picnic.on_turn(7, number: 10)
  expect picnic.scores() == (70, 40)
  expect not picnic.press("h" + down.repeat(3)).contains("the strip will be narrower")
  picnic = Picnic.on_turn(7, number: 10)
  expect picnic.press("h").contains("Plan 2 of 10, facing east, 6 deep: 1 snip, covers 16 squares.")
  expect picnic.scissors() == [(8, 13)]
  _ = picnic.press("\r")
  expect picnic.wait().contains("You unfolded 16 squares over Hamper Green.")
  expect picnic.scores() == (85, 70)
}

test "after a hinted snip makes a corner, the turn starts on the strip that it freed" {
  var picnic = Picnic.on_turn(1)
  for _ in 0..6 { picnic.make_hinted_move() }
  screen = picnic.screen()
  expect screen.contains("You snipped a hole")
  expect screen.contains("Edge 2 of 3 facing south, 3 deep: covers 15 squares.")
  expect picnic.press("h") == screen
}

test "the snips that a hint marks are enough for the cloth that it shows" (
  seed: u16,
  moves: Moves,
) {
  set_time_limit(120s)
  var picnic = Picnic.aiming_at_random(seed, moves, scatter_span: 12) else return
  before = copy picnic.app.game
  _ = picnic.press("h")
  shown = picnic.map()
  expect picnic.app.game == before and not picnic.app.can_undo()
  var snipped = copy before.board
  for hole in shown.marked("8<") { snipped.snip(:you, hole) }
  expect can_cover(snipped, shown.marked("░░"))
}

test "a hint is the plan that p and h show, or its unfolding if it has no snips" (
  seed: u16,
  moves: Moves,
) {
  set_time_limit(120s)
  var picnic = Picnic.aiming_at_random(seed, moves, scatter_span: 12) else return
  _ = picnic.press("\t+ph")
  by_plans = copy picnic.app.phase
  :planning(_, plan) = by_plans else panic("p shows a plan")
  _ = picnic.press("ph")
  expect picnic.app.phase == if plan.snips.is_empty() { :aiming(plan.strip) } else { by_plans }
}

test "hinted snips lead back to their strip, if the rival leaves it alone" (seed: u16) {
  set_time_limit(120s)
  var picnic = Picnic.on(County.new(seed).board, :sleepy)
  while picnic.app.game.turn == :you {
    plan = rival.choose_plan(picnic.app.game.board, :you, :keen) else panic("you have room")
    picnic.make_hinted_move()
    if not plan.snips.is_empty() and picnic.app.game.board.refusal(:you, plan.strip) is none {
      expect picnic.app.phase == :aiming(plan.strip)
    }
  }
}
