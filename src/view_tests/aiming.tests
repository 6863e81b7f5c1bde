// Aiming at a strip, its preview, and unfolding it.
import ../board { Board }
import ../commentary
import ../geometry { Edge }
import ../model
import ../positions { Moves, all_squares, squares_that_differ }
import ./picnic { Picnic, back_tab, column_and_row, down, left, right, square_at, up }

// Presses a key until the aim comes round to an edge that it has been at, and returns those edges.
fn Picnic.tour(edit self, key: Str, visit: fn(edit Picnic)) -> Set<Edge> {
  @app.leave_plans()
  var edges = Set<Edge>()
  loop {
    _ = @press(key)
    if edges.has(@aim().edge) { return edges }
    edges.add(@aim().edge)
    visit(edit self)
  }
}

// Visits every strip that Tab and + lead to, which includes all that are refused.
fn Picnic.tour_deepening(edit self, visit: fn(edit Picnic)) {
  _ = @tour(
    "\t",
    (edit picnic) => loop {
      strip = picnic.aim()
      visit(edit picnic)
      _ = picnic.press("+")
      if picnic.aim() == strip { break }
    },
  )
}

// The boards that are previewed at this depth, and at each one that - leads to.
fn Picnic.previews_from_here(edit self) -> List<Board> {
  var boards = List<Board>()
  loop {
    (shown, strip) = (@map(), @aim())
    snags = all_squares().filter(square => @app.game.board.snags(:you, strip, square))
    expect shown.marked("!!") == Set.of(snags)
    if snags.is_empty() {
      var after = copy @app
      after.unfold()
      expect after.game.board == shown.board_with_new_cloth()
      boards.push(after.game.board)
    }

    if strip.depth == 1 { return boards }
    _ = @press("-")
    expect @aim().depth < strip.depth
  }
}

test "the preview shows the strip and its mirror image, and Enter makes it cloth" {
  var picnic = Picnic.new(["aaa...", "a^a.^.", "aaa..."])
  expect picnic.corner(6, 3) == ["::::→→░░░░░░", `::/\→→░░/\░░`, "::::→→░░░░░░"]
  expect picnic.screen().contains("Edge 1 of 1 facing east, 3 deep: covers 8 squares.")
  expect picnic.press("\r").contains("You unfolded 8 squares over ")
  expect picnic.corner(6, 3) == ["████████████", `██/\████/\██`, "████████████"]
}

test "- and + change the depth, as far as there's cloth" {
  var picnic = Picnic.new(["aaa..."])
  expect picnic.press("---").contains("1 deep: covers 1 square.")
  expect picnic.corner(6, 1) == ["████→→░░· · "]
  expect picnic.press("+").contains("2 deep") and picnic.press("+==").contains("3 deep")
}

test "_, = and Space do as -, + and Enter do" {
  var picnic = Picnic.on_turn(1)
  expect picnic.press("_").contains("Edge 1 of 1 facing south, 2 deep: covers 6 squares.")
  _ = picnic.press("= ")
  after = picnic.wait()
  expect picnic.scores() == (16, 14) and after.contains("You unfolded 8 squares over Upper Scone.")
  expect after.contains("Your rival unfolded 6 squares over Nether Crumpet.")
}

test "the first turn goes as README.md shows it" {
  var picnic = Picnic.on_turn(1)
  expect picnic.corner(8, 14)[7..].map(row => "{row.trim_end()}") == [
    "    · · ·",
    "· · ::::· ·",
    "· · ::::::· · ·",
    "· · ↓↓↓↓↓↓· · ·",
    "    ░░░░░░",
    "    ░░░░░░",
    `    ░░░░  /\`,
  ]

  expect picnic.screen().contains("Edge 1 of 1 facing south, 3 deep: covers 8 squares.")
  expect picnic.press("-").contains("covers 6 squares.")
  _ = picnic.press("+\r")
  expect picnic.wait().lines()[19..22].map(line => "{line.trim_end()}") == [
    "You unfolded 8 squares over Upper Scone.",
    "Your rival unfolded 6 squares over Nether Crumpet.",
    "Edge 1 of 3 facing east, 3 deep: covers 12 squares.",
  ]

  expect picnic.scores() == (16, 14)
}

test "an arrow steps through the edges that face its way, and Tab through them all" {
  var picnic = Picnic.new(["~aa..", ".a~~~", "~a~~~", "~aa.."])
  expect picnic.screen().contains("Edge 1 of 3 facing east, 2 deep: covers 2 squares")
  expect picnic.press(right).contains("Edge 2 of 3 facing east")
  expect picnic.press(up + down).contains("Edge 2 of 3 facing east")
  expect picnic.press(right + right).contains("Edge 1 of 3 facing east")
  expect picnic.press(left).contains("Edge 1 of 1 facing west")
  expect picnic.press("\t").contains("Edge 1 of 3 facing east")
  expect picnic.press(back_tab).contains("Edge 1 of 1 facing west")
}

test "a refused unfolding says why, shows where, and doesn't use the turn" {
  (thing, name) =
    each(("^", "a steeple"), ("~", "a pond"), ("o", "a molehill"), ("R", "your rival's cloth"))
  var picnic = Picnic.new(["aa..", "aa.{thing}"])
  before = copy picnic.app.game
  expect picnic.press("+\r").contains("2 deep: refused, as it hits {name}.")
  expect picnic.corner(4, 2) == ["::→→░░░░", "!!→→░░><"] and picnic.app.game == before
}

test "your own cloth refuses an unfolding too" {
  var picnic = Picnic.on_turn(8, number: 5)
  expect picnic.scores() == (120, 76)
  before = (picnic.press("\t+"), copy picnic.app)
  expect before.0.contains("Edge 1 of 2 facing east, 2 deep: refused, as it hits your own cloth.")
  expect picnic.map().marked("><").map(column_and_row) == [(14, 1), (14, 2)]
  expect (picnic.press("\r"), picnic.app) == before
}

test "the reason for a refusal fits on the screen, however many edges there are" {
  var picnic = Picnic.new(["a~a~a~a~a", "R........"])
  expect picnic.press(down.repeat(13))
    .contains("Edge 14 of 14 facing south, 1 deep: refused, as it hits your rival's cloth.")
}

test "cloth that would hang over the map's edge is marked on the hedge" {
  var picnic = Picnic.new([".aa"])
  expect picnic.press("+").contains("hits the map's edge")
  expect picnic.screen().lines()[2].starts_with("><░░←←!!")
}

test "cloth that would land beyond the hedge is marked on it too" {
  var picnic = Picnic.new([".a~a"])
  expect picnic.press("+").contains("would land on ><")
  expect picnic.screen().lines()[2].starts_with("><░░←←≈≈!!")
  expect picnic.press("s").lines()[2].starts_with("[]░░←←≈≈8<")
}

test "an unfolding isn't named after a parish that only its gap lies over" {
  var picnic = Picnic.new(["a" + "~".repeat(24) + "a", "." + "~".repeat(24) + "."])
  screen = picnic.press("\r")
  parishes = [1, 26].map(column => picnic.app.county.parish_at(square_at(column, 2)))
  expect parishes.any(parish => screen.contains("You unfolded 2 squares over {parish}."))
}

test "the keys reach every unfolding, and each does just what's drawn" (seed: u16, moves: Moves) {
  set_time_limit(120s)

  // A whole map of scraps has hundreds of edges, and each takes several screens.
  var picnic = Picnic.aiming_at_random(seed, moves, scatter_span: 7) else return
  board = copy picnic.app.game.board
  var previewed = Set<Board>()
  by_tab = picnic.tour("\t", (edit visited) => previewed.extend(visited.previews_from_here()))
  expect previewed == model.every_unfolding(board, :you)

  var by_arrows = Set<Edge>()
  for key in [up, down, left, right] {
    by_arrows.add_all(picnic.tour(key, (edit _) => {}))
  }

  expect by_arrows == by_tab and picnic.tour(back_tab, (edit _) => {}) == by_tab
}

test "each mark that the advice names is on the map or the hedge" (seed: u16, moves: Moves) {
  set_time_limit(120s)
  var picnic = Picnic.aiming_at_random(seed, moves, scatter_span: 7) else return
  picnic.tour_deepening(
    (edit visited) => for key in ["s", "\x1b"] {
      map = visited.press(key).lines()[1..19].join("\n")
      for mark in ["!!", "><", "[]"] {
        if commentary.advice(visited.app).contains(mark) { expect map.contains(mark) }
      }
    }
  )
}

test "an unfolding is reported by its size, and a parish that it lands in" (
  seed: u16,
  moves: Moves,
) {
  set_time_limit(120s)
  var app = Picnic.aiming_at_random(seed, moves)?.app else return
  board = copy app.game.board
  for _ in app.choices() {
    var after = copy app
    after.unfold()
    covered = squares_that_differ(board, after.game.board)
    if covered.is_empty() { break }
    expect covered.any(square => {
      after.last_deeds.get(:you) == :unfolded(covered.size, app.county.parish_at(square))
    })

    app.step_through_edges(1)
  }
}
