// Quitting, and the question that q asks during a game.
import random
import extra/term_ui as ui
import ../positions { Moves }
import ../view { beat }
import ./picnic { Picnic, all_keys, beside_box, question, some_keys, up }

test "q quits at once before your first move, after undoing it, and after the end" {
  var picnic = Picnic.new(["a..."])
  _ = picnic.press(each("", "s", "f", "\ru", "\r\r"))
  picnic.session.resize(each((80, 24), (60, 20)))
  expect not picnic.press("q").contains(question) and picnic.session.has_quit()
}

test "q asks after an unfolding, after a snip, and after undoing the game's last move" {
  var picnic = Picnic.new(["aa......"])
  expect picnic.press(each("\r", "s\r", "\r\ru") + "q").contains(question)
  expect not picnic.session.has_quit()
}

test "q asks after a first move that the computer made for you" {
  var picnic = Picnic.new(["a..."])
  _ = picnic.press("f")
  picnic.skip_to_move()
  expect picnic.press("q").contains(question) and not picnic.session.has_quit()
}

test "the question ignores other keys, n closes it, and y quits only while it's open" {
  var picnic = Picnic.on_turn(2)
  before = picnic.screen()
  asking = picnic.press("q")
  expect asking.contains(question)
  for key in ["q", "\r", " ", "\t", "u", "?"] { expect picnic.press(key) == asking }
  expect picnic.press("n") == before
  expect picnic.press("y") == before and not picnic.session.has_quit()
  _ = picnic.press("qy")
  expect picnic.session.has_quit()
}

test "Esc closes the question, and leaves the scissors where they were" {
  var picnic = Picnic.on_turn(2)
  before = picnic.press("s" + up)
  expect before.contains("8<") and picnic.press("q").contains(question)
  expect picnic.press("\x1b") == before
}

test "the rival waits for the answer, and then moves" {
  var picnic = Picnic.on_turn(1)
  before = picnic.press("\r")
  _ = picnic.press("q")
  for _ in 0..100 {
    picnic.session.advance(100ms)
    expect picnic.screen().contains(question)
  }

  expect picnic.press("n") == before
  expect before.contains("You     16") and before.contains("Rival    8")
  after = picnic.wait()
  expect after.contains("You     16") and after.contains("Rival   14")
  expect after.contains("Edge 1 of 3 facing east, 3 deep: covers 12 squares.")
}

test "Esc closes the question, and the computer goes on playing your side" {
  var picnic = Picnic.on_turn(2)
  expect picnic.press("fq").contains(question)
  expect picnic.press("\x1b").contains("The computer is playing your side")
  expect picnic.wait().contains("Neither of you can unfold")
  _ = picnic.press("q")
  expect picnic.session.has_quit()
}

test "in a small terminal the question replaces the notice, and resizing doesn't close it" {
  var picnic = Picnic.on_turn(2)
  picnic.session.resize((60, 20))
  notice = picnic.screen()
  expect picnic.press("q").trim() == question
  picnic.session.resize((80, 24))
  expect picnic.screen().contains(question)
  picnic.session.resize((60, 20))
  expect picnic.press("q\r").trim() == question
  expect picnic.press(each("n", "\x1b")) == notice and not picnic.session.has_quit()
}

test "q and y quit, however small the terminal is" {
  var picnic = Picnic.on_turn(2)
  picnic.session.resize(each((60, 20), (1, 1), (0, 0)))
  _ = picnic.press("q")
  expect not picnic.session.has_quit()
  _ = picnic.press("y")
  expect picnic.session.has_quit()
}

test "q only closes the rules, and a second q asks" {
  var picnic = Picnic.on_turn(2)
  before = picnic.screen()
  expect picnic.press("?q") == before and picnic.press("q").contains(question)
}

test "q only closes the rules before your first move too, and a second q quits" {
  var picnic = Picnic.on_turn(2)
  before = picnic.press("u")
  expect picnic.press("?q") == before and not picnic.session.has_quit()
  _ = picnic.press("q")
  expect picnic.session.has_quit()
}

test "q asks if a small terminal hides the rules, and they come back after the question" {
  var picnic = Picnic.on_turn(2)
  rules = picnic.press("?")
  picnic.session.resize((60, 20))
  expect picnic.press("q").contains(question)
  picnic.session.resize((80, 24))
  expect picnic.press("q").contains(question) and not picnic.screen().contains("How to play")
  expect picnic.press("\x1b") == rules and not picnic.session.has_quit()
}

test "no key but y, n and Esc does anything to the question" {
  set_time_limit(120s)
  var picnic = Picnic.on_turn(2)
  _ = picnic.press(each("", "s", "\r", "f", "?"))
  picnic.session.resize((60, 20))
  _ = picnic.press("q")
  picnic.session.resize(each((80, 24), (60, 20)))
  (asking, before) = (picnic.screen(), copy picnic.app)
  expect asking.contains(question)
  for key in all_keys() {
    if key is "y" | "n" | "\x1b" { continue }
    picnic.session.advance(beat)
    expect picnic.press(key) == asking and picnic.app == before and not picnic.session.has_quit()
  }
}

test "no one key quits a game that's under way, even if it's held down" {
  set_time_limit(120s)
  var start = Picnic.new(["a.......", "~~~~~~~~", "R......."])
  _ = start.press("\r")
  start.skip_waiting()
  _ = start.press(each("", "s", "\r", "f", "?"))
  size = each((80, 24), (60, 20))
  for key in all_keys() {
    var picnic = Picnic { app: start.app, session: ui.Session.new(size) }
    _ = picnic.press(key.repeat(3))
    expect not picnic.session.has_quit()
  }
}

test "a game goes just the same if you keep asking to quit, and playing on" (
  seed: u16,
  moves: Moves,
) {
  set_time_limit(120s)
  var steady = Picnic.at_random(seed, moves, scatter_span: 9)
  var wavering = Picnic { app: steady.app, session: ui.Session.new((80, 24)) }
  var rng = random.new(seed)

  // Between games, n would give each of them a different county.
  keys = some_keys.filter(key => key != "n")
  for _ in 0..30 {
    if wavering.app.is_under_way() and not wavering.app.is_reading_rules {
      expect wavering.press("q").contains(question)
      wavering.session.advance(10s)
      expect beside_box(wavering.screen()) == ""
      _ = wavering.press(if rng.chance(0.5) { "n" } else { "\x1b" })
    }

    key = keys[rng.below(keys.size)]
    expect wavering.press(key) == steady.press(key)
    expect wavering.app == steady.app and not wavering.session.has_quit()
    for _ in 0..rng.below(12) {
      steady.app.beat()
      wavering.app.beat()
    }
  }
}
