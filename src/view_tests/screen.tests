// The screen as a whole: the map, the side panel, the rules and the terminal's size.
import random
import ../picture
import ../positions { Moves }
import ../view { beat }
import ./picnic { Picnic, beside_box, some_keys }

fn without_trailing_space(screen: Str) -> Text {
  screen.lines().map(line => "{line.trim_end()}").join("\n").trim_end()
}

test "the screen shows the map and the scores" {
  var picnic = Picnic.new(["ab^.", "Ro~."])
  expect picnic.corner(4, 2) == [`████/\  `, "▒▒()≈≈  "]
  expect picnic.screen().contains("You      2") and picnic.screen().contains("Rival    1")
}

test "the side panel has room for x, with all the other keys and the legend" {
  (turn, turn_key) = each((1, "n"), (2, "u"))
  (keys, own_keys, mark) = each(("", "s p", "·  within reach"), ("p", "Esc s", "8< to be snipped"))
  var picnic = Picnic.on_turn(turn)
  panel = picnic.press(keys).lines()[1..19].map(line => {
    line.char_list()[picture.columns + 2..].map(char => "{char}").join("")
  })

  expect panel[..14].map(line => line.cut(' ').0).join(" ")
    == "██ ▒▒ Arrows Tab + Enter {own_keys} h f x {turn_key} ? q"
  expect panel.has("x      pass")
  expect panel[14..] == ["░░ new cloth", mark, `/\ steeple  ≈≈ pond`, "() molehill"]
  expect not picnic.press(each("s", "x", "f")).contains("x      pass")
}

test "? shows all of the rules, and the key that closes them doesn't move" {
  var picnic = Picnic.new(["a..."])
  before = picnic.screen()
  rules = picnic.press("?")
  expect rules.contains("Cover more meadow") and rules.contains("Press Esc to go back.")
  expect rules.contains("PLAN: p shows") and rules.contains("A Blanket Over the County")
  expect rules.contains("PASS: x passes your turn") and rules.contains("f tidies up for you.")
  expect picnic.press(each("\x1b", "\r", "?")) == before
}

test "nothing shows beside the rules, or the question" {
  var picnic = Picnic.on_turn(2)
  picnic.session.resize((each(80, 81, 82, 133), each(24, 25, 50)))
  expect beside_box(picnic.press(each("?", "q"))) == ""
}

test "a larger terminal has the same screen in its middle" {
  var picnic = Picnic.on_turn(1)
  moved = picnic.screen().lines().map(line => " ".repeat(10) + line).join("\n")
  picnic.session.resize((100, 30))
  expect without_trailing_space(picnic.screen()) == "\n".repeat(3) + without_trailing_space(moved)
}

test "a terminal that's too small is told so" {
  var picnic = Picnic.new(["a."])
  picnic.session.resize(each((79, 24), (80, 23)))
  expect picnic.screen().contains("needs a terminal of 80 by 24")
}

test "the game fits any terminal that's large enough, and waits in any other" (
  seed: u16,
  moves: Moves,
) {
  set_time_limit(120s)
  var picnic = Picnic.at_random(seed, moves, scatter_span: 9)
  var rng = random.new(seed)
  for _ in 0..30 {
    columns = [0, 1, 79, 80, 81, rng.below(300)][rng.below(6)]
    rows = [0, 1, 23, 24, 25, rng.below(100)][rng.below(6)]
    picnic.session.resize((columns, rows))
    _ = picnic.screen()
    before = copy picnic.app
    picnic.session.advance(beat)
    screen = picnic.press(some_keys[rng.below(some_keys.size)])
    if columns >= 80 and rows >= 24 {
      expect screen.contains("A Blanket Over the County") and not screen.contains("…")
    } else {
      expect picnic.app == before
    }
  }
}

test "whatever is pressed, the screen fits and Enter does what's previewed" (
  seed: u16,
  moves: Moves,
) {
  set_time_limit(120s)
  var picnic = Picnic.at_random(seed, moves)
  var rng = random.new(seed)
  for _ in 0..60 {
    key = some_keys[rng.below(some_keys.size)]
    shown = picnic.map()
    before = copy picnic.app
    screen = picnic.press(key)
    expect not screen.contains("…")

    if key == "\r" and before.phase is :aiming(_) and not before.is_reading_rules {
      is_refused = before.game == picnic.app.game
      expect is_refused == shown.has_snags()
      expect is_refused or picnic.app.game.board == shown.board_with_new_cloth()
    }

    // Give the computer time for about one move.
    for _ in 0..12 { picnic.app.beat() }
  }
}
