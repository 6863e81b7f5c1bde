// Looking through the plans.
import random
import ../model
import ../positions { Moves }
import ./picnic { Picnic, back_tab, down, left, right, up, words }

test "p shows the best plan, and doesn't get the game under way" {
  var picnic = Picnic.on_turn(1)
  expect picnic.screen().contains("p      plan with snips")
  expect words(picnic.press("p"))
    == ["Plan 1 of 6, facing south, 3 deep: no snips, covers 8 squares.", "Gains 8 in 1 turn."]
  _ = picnic.press("q")
  expect picnic.session.has_quit()
}

test "a plan is drawn as its strip, its new cloth and its scissors" {
  var picnic = Picnic.new(["aa^.", "aa..", "aa.^", "aa.."])
  expect picnic.press("+").contains("8< to be snipped")
  expect picnic.corner(4, 4) == [`██8</\  `, "::→→░░░░", `8<→→░░/\`, "::→→░░░░"]
}

test "a plan keeps its number at any depth, and Esc or p brings back the aim" {
  var picnic = Picnic.on_turn(3)
  before = picnic.press(each("", "\t-"))
  expect picnic.scores() == (28, 26)
  expect words(picnic.press("p\t\t"))
    == ["Plan 3 of 10, facing east, 6 deep: 1 snip, covers 23 squares.", "Gains 22 in 2 turns."]
  expect picnic.scissors() == [(6, 13)]
  expect picnic.press("----")
    .contains("Plan 3 of 10, facing east, 2 deep: no snips, covers 8 squares.")
  expect picnic.press(each("\x1b", "p")) == before
}

test "Shift-Tab goes round to the worst plan, and + offers any number of snips" {
  var picnic = Picnic.on_turn(5)
  expect picnic.scores() == (56, 62)
  expect words(picnic.press("p" + back_tab))
    == ["Plan 14 of 14, facing east, 1 deep: 4 snips, covers 7 squares.", "Gains 3 in 5 turns."]
  expect picnic.scissors() == [(8, 6), (8, 7), (8, 8), (8, 9)]
  expect words(picnic.press("+"))
    == ["Plan 14 of 14, facing east, 2 deep: 11 snips, covers 11 squares.", "Gains 0 in 12 turns."]
}

test "+ and - skip a plan's depths that cover no more, and stop at each end" {
  var picnic = Picnic.new(["aa~aa.^..^"])
  expect picnic.press("p-_").contains("1 deep: no snips, covers 1 square.")
  expect picnic.press("=").contains("4 deep") and picnic.press("++").contains("4 deep")
  expect picnic.press("_").contains("1 deep")
}

test "an arrow goes round the plans that face its way, if there are any" {
  var picnic = Picnic.new(["aaa...", "~~~~~~", "..aa~~", "~~~~~~", "a."])
  expect picnic.press("p" + right).contains("Plan 3 of 3, facing east")
  expect picnic.press(right).contains("Plan 1 of 3, facing east, 3 deep")
  expect picnic.press("-" + up + down).contains("Plan 1 of 3, facing east, 2 deep")
  expect picnic.press(left).contains("Plan 2 of 3, facing west")
  expect picnic.press(right).contains("Plan 1 of 3, facing east, 3 deep")
}

test "s and f do from a plan what they would have done from the aim" {
  var aiming = Picnic.on_turn(3), planning = Picnic.on_turn(3)
  key = each("s", "f")
  expect planning.press("\t-p\t\t" + key) == aiming.press("\t-" + key)
  expect planning.app == aiming.app
}

test "there's always a plan to look at, it's drawn as the model has it, and nothing changes" (
  seed: u16,
  moves: Moves,
) {
  set_time_limit(120s)
  var picnic = Picnic.aiming_at_random(seed, moves, scatter_span: 12) else return
  var rng = random.new(seed)
  before = (picnic.press("\t+"), copy picnic.app)
  offered = model.every_plan(picnic.app.game.board, :you).values().flat_map(depths => depths)
  for _ in 0..4 {
    screen = picnic.browse_plans(edit rng)
    shown = picnic.map()
    :planning(_, plan) = picnic.app.phase else panic("no plan is on show in {screen}")
    expect offered.has(plan) and not screen.contains("…") and not screen.contains("><")
    expect shown.marked("8<") == Set.of(plan.snips) and shown.marked("░░") == Set.of(plan.covered)
  }

  expect (picnic.press("p"), picnic.app) == before
}
