// Moving the scissors, what they show, and the snip that they make.
import random
import ../board { Board }
import ../commentary
import ../geometry { Square, Strip }
import ../model
import ../positions { Moves, all_squares, cloth_of, each_position, squares_that_differ }
import ./picnic { Picnic, column_and_row, down, left, right, up, words }

const ruined = "After this snip, the strip can't be unfolded."

// The squares between two corners.
fn block(from: (Int, Int), to: (Int, Int)) -> Set<Square> {
  Set.of(all_squares().filter(square => {
    (column, row) = column_and_row(square)
    from.0 <= column <= to.0 and from.1 <= row <= to.1
  }))
}

test "the scissors stay on the map, cut only your cloth, and can be put down" {
  var picnic = Picnic.new(["a.R"])
  before = copy picnic.app
  expect picnic.press("s" + up + left + right + right + "\r").contains("only snip your own cloth")
  expect picnic.corner(3, 1) == ["→→░░8<"]
  expect picnic.press("\x1b").contains("facing east")
  expect picnic.app.game == before.game and picnic.app.phase == before.phase
}

test "s puts the scissors down again, and Space snips, unless it's closing the rules" {
  var picnic = Picnic.on_turn(3)
  before = picnic.screen()
  expect picnic.scores() == (28, 26) and picnic.press("ss") == before
  expect picnic.press("s?").contains("How to play")
  expect not picnic.press(" ").contains("How to play")
  expect picnic.scissors() == [(5, 12)] and picnic.scores() == (28, 26)
  expect picnic.press(" ").contains("You snipped a hole in Upper Scone.")
  expect picnic.scores() == (27, 26)
}

test "the scissors start on the snag, and the next turn comes back to the same strip" {
  var picnic = Picnic.new(["aaa...", "aaa.^.", "aaa...", "~~~~~~", "R."])
  expect picnic.press("++s").contains("the hole will be repeated at []")
  expect picnic.corner(6, 2)[1] == "::8<→→░░[]░░"
  expect picnic.press("\r").contains("You snipped a hole in ")
  expect picnic.app.game.turn == :rival
  expect picnic.wait().contains("3 deep: covers 8 squares")
  _ = picnic.press("\r")
  expect picnic.corner(6, 2)[1] == `██()████/\██`
}

test "inside the strip, the scissors mark a corner's lane, or else just the hole" {
  var picnic = Picnic.on_turn(3)
  expect picnic.press("--s" + up)
    .contains("This cuts a corner off, so the strip will be narrower, and won't cover [].")
  expect picnic.scissors() == [(5, 10)] and picnic.map().marked("[]") == block((5, 8), (5, 9))
  expect picnic.press(down + right)
    .contains("When this strip unfolds, the hole will be repeated at [].")
  expect picnic.scissors() == [(6, 11)] and picnic.map().marked("[]") == block((6, 8), (6, 8))
}

test "the scissors warn that a snip in a corner narrows the strip" {
  var picnic = Picnic.new(["aaa^..", "aaa..."])
  expect picnic.press("\x1b++s").contains("This cuts a corner off")
  expect picnic.corner(6, 2) == ["::::8<[][][]", "::::→→░░░░░░"]
  expect picnic.press("\r").contains("3 deep: covers 3 squares")
}

test "the scissors warn that a snip leaves nothing of the strip to unfold" {
  var picnic = Picnic.new(["aa.."])
  expect picnic.press("s" + right).contains("After this snip, the strip can't be unfolded.")
  expect picnic.corner(4, 1) == ["::8<[][]"]
}

test "the scissors warn of a snip beside the strip that takes its corner, and still make it" {
  var picnic = Picnic.on_turn(3)
  screen = picnic.press("--s" + left + up + up)
  expect picnic.scissors() == [(4, 9)] and picnic.map().marked("░░").is_empty()
  expect picnic.map().marked("[]") == block((5, 8), (8, 9)) and screen.contains(ruined)
  _ = picnic.press("\r")
  expect picnic.wait().contains("Edge 2 of 2 facing north, 2 deep: refused, as it hits a molehill.")
  expect picnic.scores() == (27, 42)
}

test "the scissors warn of a snip that takes the strip's other corner" {
  var picnic = Picnic.on_turn(3, number: 6)
  expect picnic.scores() == (26, 13)
  expect picnic.press("s" + right.repeat(3) + down.repeat(4)).contains(ruined)
  expect picnic.scissors() == [(5, 13)] and picnic.map().marked("[]") == block((5, 9), (8, 12))
}

test "the scissors warn of a snip beside a strip that's already refused" {
  var picnic = Picnic.new(["aaa~", "aa..", "aa.^"])
  expect picnic.press("+").contains("2 deep: refused")
  expect picnic.press("s" + up + up + right + right).contains(ruined)
  expect picnic.corner(4, 3) == ["████8<≈≈", "::→→[][]", "!!→→[][]"]
}

test "any other snip outside the strip gets no mark and no warning" {
  var picnic = Picnic.on_turn(3)
  expect words(picnic.press("--s" + left + up + up + left))
    == ["Snip here? It takes your turn, and this square of cloth."]
  expect picnic.scissors() == [(3, 9)] and picnic.map().marked("[]").is_empty()
  expect picnic.map().marked("░░") == block((5, 8), (8, 9))
  _ = picnic.press("\r")
  expect picnic.wait().contains("Edge 1 of 2 facing north, 2 deep: covers 8 squares.")
  expect picnic.scores() == (27, 42)
}

test "if you snip your last square, the rival plays on alone" {
  var picnic = Picnic.new(["a..R"])
  expect picnic.press("s\r").contains("You can't unfold any more")
  expect picnic.wait().contains("Your rival takes the county, by 3 to 0.")
}

test "the new cloth that's shown under the scissors is what the snip leaves" (
  seed: u16,
  moves: Moves,
) {
  set_time_limit(120s)

  // With no rival, nothing happens between the snip and your next turn.
  position = each_position(seed, moves, scatter_span: 9).board
  board = Board.new(square => {
    if position.at(square) is :cloth(:rival, _) { :pond } else { position.at(square) }
  })

  var picnic = Picnic.on(board), rng = random.new(seed)
  for _ in 0..8 {
    if picnic.app.phase is :over { return }
    picnic.app.leave_plans()
    _ = picnic.press("\t".repeat(rng.below(4)) + "+".repeat(rng.below(3)))
    in_strip = cloth_of(picnic.app.game.board, :you).filter(square => picnic.aim().has(square))
    picnic.hold_scissors_over(rng.choice(in_strip) else panic("a strip has cloth"))
    promised = picnic.map().marked("░░")
    is_warned = picnic.screen().contains("the strip can't be unfolded")
    _ = picnic.press("\r")
    expect promised == if is_warned { Set<Square>() } else { picnic.map().marked("░░") }
  }
}

test "on every square of your cloth, the scissors show what you can unfold after that snip" (
  seed: u16,
  moves: Moves,
) {
  set_time_limit(120s)
  var picnic = Picnic.aiming_at_random(seed, moves, scatter_span: 9) else return
  board = copy picnic.app.game.board
  var rng = random.new(seed)
  _ = picnic.press("\t".repeat(rng.below(4)) + ["", "+", "++", "-"][rng.below(4)])
  (strip, aimed) = (picnic.aim(), picnic.map())
  landings = aimed.marked("░░").union(aimed.marked("><"))
  for hole in cloth_of(board, :you) {
    picnic.hold_scissors_over(hole)
    (shown, advice) = (picnic.map(), commentary.advice(picnic.app))
    var snipped = copy board
    snipped.snip(:you, hole)
    edges = model.edges(snipped, :you)
    if advice == ruined {
      expect shown.marked("░░").is_empty()
    } else if not shown.has_snags() {
      expect edges.any(edge => {
        model.unfolded(snipped, :you, Strip { ..strip, edge }) is some(after)
          and squares_that_differ(snipped, after) == shown.marked("░░")
      })
    }

    if strip.has(hole) { continue }
    if edges.has(strip.edge) {
      expect advice == "" and shown.marked("[]").is_empty()
      expect shown.marked("░░") == aimed.marked("░░")
    } else {
      expect advice == ruined and shown.marked("[]") == landings
    }
  }
}
