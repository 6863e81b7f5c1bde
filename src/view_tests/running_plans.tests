// Carrying out a plan, and how it's stopped, spoiled or undone.
import random
import ../positions { Moves, cloth_of, squares_that_differ }
import ./picnic { Picnic, all_keys, right, spoiled, words }

// Plays the plan that's on show, and checks each move against what the screen promised.
fn Picnic.play_as_shown(edit self) {
  (promise, shown) = (words(@screen())[1], @map())
  (holes, new_cloth) = (shown.marked("8<"), shown.marked("░░"))
  start = @scores().0
  var turns = 0
  _ = @press("\r")
  while turns <= holes.size {
    before = copy @app.game
    if new_cloth.any(square => before.board.at(square) != :meadow) {
      @skip_waiting()
      expect cloth_of(@app.game.board, :you) == cloth_of(before.board, :you)
      expect @screen().contains(spoiled) == before.board.has_room(:you)
      return
    }

    @skip_to_move()
    if before.turn == :rival { continue }
    turns += 1
    changed = squares_that_differ(before.board, @app.game.board)
    if turns <= holes.size {
      expect changed.size == 1 and holes.has_all(changed)
    } else {
      expect changed == new_cloth
    }
  }

  gain = @scores().0 - start
  expect promise.starts_with(
    "{if gain < 0 { "Loses" } else { "Gains" }} {gain.abs()} in {turns} turn"
  )
  @skip_waiting()
  expect @scores().0 == start + gain and not @screen().contains(spoiled)
}

test "Enter or Space plays the whole plan, and one u takes it back" {
  var picnic = Picnic.on_turn(3)
  _ = picnic.press("p" + right + each("\r", " "))
  expect words(picnic.wait()) == ["Edge 1 of 7 facing south, 3 deep: covers 17 squares."]
  expect picnic.scores() == (50, 78)
  expect words(picnic.press("u")) == ["Edge 1 of 2 facing north, 4 deep: covers 16 squares."]
  expect picnic.scores() == (28, 26)
}

test "each of a plan's moves is shown before it's made" {
  var picnic = Picnic.on_turn(3)
  _ = picnic.press("p" + right)
  covered = picnic.map().marked("░░")
  expect words(picnic.press("\r"))
    == ["Carrying out your plan...", "Your plan has 2 moves to go. Press Esc to stop it."]
  expect picnic.scissors() == [(6, 13)] and picnic.scores() == (28, 26)
  for _ in 0..2 { picnic.wait_for_move() }
  for _ in 0..6 { picnic.app.beat() }
  expect picnic.map().marked("░░") == covered and picnic.scores() == (27, 42)
}

test "a plan goes straight on if the rival has no room" {
  var picnic = Picnic.new(["a^", "a.", "a^"])
  expect picnic.screen().contains("Loses 1 in 3 turns.")
  _ = picnic.press("\r")
  expect picnic.wait().contains("The county is yours, by 2 to 0!")
}

test "a first plan doesn't get the game under way until it has moved" {
  var picnic = Picnic.on_turn(1)
  before = picnic.screen()
  expect picnic.press("p\ru") == before
  _ = picnic.press("p\rq")
  expect picnic.session.has_quit()
}

test "u goes back to the turn that a plan began in, however far it has got" {
  var picnic = Picnic.on_turn(3)
  before = copy picnic.app
  _ = picnic.press("\tp" + right + "\r")
  for _ in 0..each(0..=4) { picnic.wait_for_move() }
  _ = picnic.press("u")
  expect picnic.app == before
}

test "a spoiled plan stops, and the turn starts on the best plan, however you come back to it" {
  var picnic = Picnic.on_turn(4)
  before = picnic.screen()
  _ = picnic.press("ph\r")
  after = picnic.wait()
  expect picnic.scores() == (43, 62) and after.contains("Your rival unfolded 28 squares")
  expect picnic.ground_at(8, 7) == :molehill
  expect picnic.ground_at(6, 13).is_cloth_of(:you)
  expect words(after) == [
    "Plan 1 of 10, facing west, 2 deep: no snips, covers 12 squares.",
    "Gains 12 in 1 turn.",
    spoiled,
  ]

  expect picnic.press("ff") == after and picnic.press("\x1b\ru") == after
  expect not picnic.press("\r").contains(spoiled) and not picnic.wait().contains(spoiled)
  expect picnic.press("u") == after and picnic.press("u") == before
}

test "a plan that's spoiled with your last room just stops" {
  var picnic = Picnic.new(["a^~", "a.R", "a^~", each("~~~", "~~~R.")])
  before = picnic.screen()
  _ = picnic.press("\r")
  after = picnic.wait()
  expect after.contains("Neither of you can unfold") and not after.contains("your plan")
  expect picnic.press("u") == before
}

test "Esc stops a plan, and the unfolding by hand is undone apart from it" {
  var picnic = Picnic.on_turn(3)
  _ = picnic.press("p" + right + "\r")
  picnic.wait_for_move()
  expect picnic.scores() == (27, 26) and picnic.screen().contains("Esc    stop the plan")
  _ = picnic.press("qn\x1b")
  stopped = picnic.wait()
  expect picnic.scores() == (27, 42) and stopped.contains("facing east, 6 deep: covers 23 squares.")
  _ = picnic.press("\r")
  picnic.skip_waiting()
  expect picnic.scores() == (50, 78)
  expect picnic.press("u") == stopped
  _ = picnic.press("u")
  expect picnic.scores() == (28, 26)
}

test "Esc stops a move that's on show, and leaves things as snips by hand would" {
  var planned = Picnic.on_turn(3), by_hand = Picnic.on_turn(3)
  _ = planned.press("\tp" + right + "\r\x1b")
  expect planned.app == by_hand.app

  _ = planned.press("p" + right + "\r")
  for _ in 0..2 { planned.wait_for_move() }
  expect by_hand.press(right + "++++").contains("facing east, 6 deep")
  _ = by_hand.press("s\r")
  expect planned.press("\x1b") == by_hand.wait() and planned.app == by_hand.app
}

test "a plan that you've stopped can't be spoiled" {
  var picnic = Picnic.on_turn(4)
  _ = picnic.press("ph\r")
  picnic.wait_for_move()
  _ = picnic.press("\x1b")
  expect not picnic.wait().contains(spoiled)
  expect picnic.scores() == (43, 62) and picnic.app.phase is :aiming(_)
}

test "a plan waits for the question, the rules and a small terminal, and then goes on" {
  var picnic = Picnic.on_turn(3)
  _ = picnic.press("p" + right + "\r")
  for _ in 0..each(0..=2) { picnic.wait_for_move() }
  before = copy picnic.app
  (opener, closer, columns) =
    each(("q", "n", 80), ("q", "\x1b", 80), ("?", "\x1b", 80), ("\x1bu", "", 79))
  picnic.session.resize((columns, 24))
  _ = picnic.press(opener)
  for _ in 0..30 {
    picnic.session.advance(1s)
    _ = picnic.screen()
  }

  picnic.session.resize((80, 24))
  _ = picnic.press(closer)
  expect picnic.app == before
  _ = picnic.wait()
  expect picnic.scores() == (50, 78)
}

test "a running plan ignores every key but Esc, u, ? and q" {
  var picnic = Picnic.on_turn(3)
  _ = picnic.press("p" + right + "\r")
  for _ in 0..each(0..=2) { picnic.wait_for_move() }
  before = copy picnic.app
  for key in all_keys() {
    if key is "\x1b" | "u" | "?" | "q" { continue }
    _ = picnic.press(key)
    expect picnic.app == before
  }
}

test "a plan does just what was shown, or stops as soon as it's spoiled" (seed: u16, moves: Moves) {
  set_time_limit(120s)
  var picnic = Picnic.at_random(seed, moves, scatter_span: 12), rng = random.new(seed)
  for _ in 0..5 {
    if picnic.app.game.turn != :you { return }
    _ = picnic.browse_plans(edit rng)
    picnic.play_as_shown()
  }
}
