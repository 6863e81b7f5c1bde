// Where a turn starts, the computer's moves, undo, and whole games.
import random
import ../county { County }
import ../game { Game }
import ../model
import ../positions { Moves, cloth_of, each_position, squares_that_differ }
import ./picnic { Picnic, right, spoiled, words }

test "a turn starts on the best plan if no unfolding fits" {
  var picnic = Picnic.on_turn(9)
  start = picnic.screen()
  expect picnic.scores() == (87, 108) and picnic.scissors() == [(4, 7)]
  expect start.contains("Plan 1 of 6, facing north, 6 deep: 1 snip, covers 18 squares.")
  expect picnic.press("ff") == start and picnic.press("\t\r\x1b") == start
  aiming = picnic.press("\x1b")
  expect aiming.contains("Edge 1 of 2 facing north, 1 deep: refused, as it hits a steeple.")
  expect picnic.press("s\x1b") == aiming
  _ = picnic.press("p\r")
  expect picnic.wait().contains("Plan 1 of 6, facing east, 5 deep: 1 snip, covers 10 squares.")
  expect picnic.scores() == (104, 120) and picnic.press("u") == start
}

test "the aim follows an edge whose corner was snipped off" {
  var picnic = Picnic.new(["aa.^", "aa..", "~~~~", "aaaa...."])
  expect picnic.press(right + "+s\r").contains("2 deep: covers 3 squares")
  var other = Picnic.new(["aa^.", "aa..", "~~~~", "aaaa...."])
  expect other.press(right + "s\r+").contains("2 deep: covers 2 squares")
}

test "if a snip takes the last of an edge, the turn starts on the largest unfolding" {
  var picnic = Picnic.new(["a.", "~~", "a.", "~~", "aaa..."])
  _ = picnic.press("\t\t")
  expect picnic.corner(2, 3) == ["→→░░", "≈≈≈≈", "██· "]
  expect picnic.press("s\r").contains("covers 3 squares")
}

test "after a snip, a turn starts on a plan only if the snip's strip is gone" {
  var picnic = Picnic.new(["a^", "a.", "a^"])
  expect picnic.press("s\r").contains("Edge 1 of 1 facing east, 1 deep: refused")
  picnic = Picnic.new(["a^", "a.", "a^", "~~", "a."])
  expect picnic.press("s\r").contains("Plan 1 of 1, facing east, 1 deep: 2 snips")
}

test "a turn starts on the largest unfolding, with dots on all the others" (
  seed: u16,
  moves: Moves,
) {
  board = each_position(seed, moves).board
  covers = model.every_unfolding(board, :you).map(after => squares_that_differ(board, after))
  var picnic = Picnic.on(board)
  expect picnic.screen().contains("Plan 1 of") == (covers.is_empty() and board.has_room(:you))
  largest = covers.map(squares => squares.size).max() else return
  shown = picnic.map()
  expect shown.marked("░░").size == largest
  expect shown.marked("░░").union(shown.marked("· "))
    == Set.of(covers.flat_map(squares => squares.keys()))
}

test "the rival shows its move, ignores keys meanwhile, and plays on once you're stuck" {
  var picnic = Picnic.new(["a.~", "~~~", "R..."])
  expect picnic.press("\r\r\r").contains("Your rival shakes out the blanket")
  expect picnic.corner(4, 3)[2] == "→→░░    "
  expect picnic.screen().contains("You can't unfold any more")
  expect picnic.wait().contains("Your rival takes the county, by 4 to 2.")
}

test "the rival's snip is shown with the scissors, and then reported" {
  var picnic = Picnic.on_turn(6)
  expect picnic.press("\r").contains("Your rival reaches for the scissors...")
  expect picnic.scores() == (76, 90) and picnic.scissors() == [(10, 6)]
  expect picnic.wait().contains("Your rival snipped a hole in Great Napping.")
  expect picnic.scores() == (76, 89)
}

test "the rival makes the move that it has shown" (seed: u16, moves: Moves) {
  set_time_limit(120s)
  var picnic = Picnic.at_random(seed, moves)
  _ = picnic.press("s\r")
  if picnic.app.game.turn != :rival { return }
  before = copy picnic.app.game.board
  var shown = picnic.map()
  picnic.until_next_move((edit watched) => {
    shown = watched.map()
    watched.app.beat()
  })

  expect shown.marked("░░").union(shown.marked("8<"))
    == squares_that_differ(before, picnic.app.game.board)
}

test "f lets the computer finish your side, until you take over" {
  var picnic = Picnic.new(["a......."])
  expect picnic.press("f").contains("The computer is playing your side")
  expect picnic.press("\x1b").contains("covers 1 square")
  _ = picnic.press("f")
  expect picnic.wait().contains("The county is yours, by 8 to 0!")
}

test "u takes back your move and the rival's reply, even after the end" {
  var picnic = Picnic.new(["a...", "~~~~", "R."])
  first_screen = picnic.press("u")
  _ = picnic.press("\r")
  second_screen = picnic.wait()
  expect picnic.press("\r").contains("The county is yours")
  expect picnic.press("u") == second_screen and picnic.press("u") == first_screen
}

test "u puts the scissors away, and takes back your last move" {
  var picnic = Picnic.on_turn(3), earlier = Picnic.on_turn(2)
  expect picnic.press("su") == earlier.screen()
  expect picnic.scissors().is_empty() and picnic.scores() == (16, 14)
}

test "u takes back a move that the computer made for you, and stops it from playing your side" {
  var picnic = Picnic.on_turn(1)
  start = picnic.screen()
  expect picnic.press("f").contains("Esc    take over")
  picnic.wait_for_move()
  expect picnic.scores() == (14, 8) and picnic.press("u") == start
  for _ in 0..30 {
    picnic.session.advance(1s)
    expect picnic.screen() == start
  }
}

test "undo, or taking over from the computer, comes back to the strip that you snipped for" {
  var picnic = Picnic.new(["aaa...", "aaa.^.", "aaa...", "~~~~~~", "aaaaaaaaa........."])
  expect picnic.press("\t++s\r").contains("3 deep: covers 8 squares")
  expect picnic.press(each("\ru", "s\ru", "ff")).contains("3 deep: covers 8 squares")
}

test "however you come back to a turn, it starts as it first did" (seed: u16, moves: Moves) {
  set_time_limit(120s)
  var picnic = Picnic.at_random(seed, moves, scatter_span: 9)
  var rng = random.new(seed), starts = List<(Game, Text)>()
  picnic.skip_waiting()
  while starts.size < 6 and picnic.app.game.turn == :you {
    (position, screen) = (copy picnic.app.game, picnic.screen())
    expect picnic.press("\tff") == screen
    starts.push((position, screen))
    picnic.app.leave_plans()
    if rng.chance(0.2) {
      _ = picnic.press("\tx")
    } else if rng.chance(0.4) {
      _ = picnic.press("p" + "\t".repeat(rng.below(4)) + "+\r")
      picnic.skip_waiting()
    }

    // A pass or an unfolding may be refused, and then the turn goes on.
    while picnic.app.game == position {
      _ = picnic.press("\t".repeat(rng.below(4)) + "+" + if rng.chance(0.5) { "s\r" } else { "\r" })
    }

    picnic.skip_waiting()
  }

  for (position, screen) in reverse starts {
    expect picnic.press("u") == screen and picnic.app.game == position
  }

  expect not picnic.app.can_undo()
}

test "the end of the game names the winner" {
  (row, words) = each(
    ("aaR", "The county is yours, by 2 to 1!"),
    ("aR", "It's a draw, at 1 each."),
    ("..^", "It's a draw, at 0 each."),
  )
  var picnic = Picnic.new([row])
  expect picnic.screen().contains(words)
}

test "n changes the county before a game or after it, but not during one" {
  var picnic = Picnic.new(["a..."])
  expect picnic.press("\rn").contains("You      2")
  expect picnic.press("\rn").contains("You      8")
  picnic = Picnic.new(["a..."])
  expect picnic.press("n").contains("You      8")
}

test "Enter alone plays a whole game" {
  var picnic = Picnic.on_turn(13, number: 14)
  expect picnic.screen().contains(spoiled) and picnic.scores() == (133, 163)
  picnic = Picnic.on_turn(18, number: 14)
  expect picnic.scores() == (144, 228)
  expect words(picnic.screen())
    == ["Plan 1 of 1, facing south, 1 deep: 2 snips, covers 1 square.", "Loses 1 in 3 turns."]
  _ = picnic.press("\r")
  expect picnic.wait().contains("Your rival takes the county, by 237 to 143.")
}

test "a game in which you cut your blanket to rags ends, and the most cloth wins" (seed: u16) {
  set_time_limit(120s)
  var picnic = Picnic.on(County.new(seed).board, :sleepy, seed), rng = random.new(seed)
  var hints_left = rng.below(10)
  while picnic.app.game.turn == :you {
    picnic.app.leave_plans()
    if hints_left > 0 or rng.chance(0.3) {
      hints_left -= 1
      _ = picnic.press("h\r")
    } else {
      hole = rng.choice(cloth_of(picnic.app.game.board, :you)) else panic("you have cloth")
      picnic.hold_scissors_over(hole)
      _ = picnic.press("\r")
      expect picnic.app.game.board.at(hole) == :molehill
    }

    picnic.skip_waiting()
  }

  yours = cloth_of(picnic.app.game.board, :you).size
  theirs = cloth_of(picnic.app.game.board, :rival).size
  screen = picnic.screen()
  expect screen.contains("The county is yours, by {yours} to {theirs}!") == (yours > theirs)
  expect screen.contains("rival takes the county, by {theirs} to {yours}.") == (yours < theirs)
  expect screen.contains("It's a draw, at {yours} each.") == (yours == theirs)
}
