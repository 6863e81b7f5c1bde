// What the tests in this folder share. Each of them plays the game by its keys, and reads the
// screen.
import random
import extra/term_ui as ui
import extra/tui
import ../app { App }
import ../board { Board, Ground }
import ../county { County }
import ../drawn_map { DrawnMap }
import ../geometry { Square, Strip }
import ../positions { Moves, each_position }
import ../rival { Skill }
import ../sketch { sketch }
import ../view { beat, show }

pub const up = "\x1b[A"
pub const down = "\x1b[B"
pub const right = "\x1b[C"
pub const left = "\x1b[D"
pub const back_tab = "\x1b[Z"

// Keys to press at random. Those that are listed more than once come up more often.
pub const some_keys: List<Text> = [
  up,
  down,
  left,
  right,
  "\t",
  back_tab,
  "+",
  "+",
  "-",
  "\r",
  "\r",
  "\r",
  "s",
  "\x1b",
  "p",
  "p",
  "x",
  "h",
  "f",
  "u",
  "n",
  "?",
]

// The keys that play the game, and all of ASCII but Ctrl-C, which the event loop takes.
pub fn all_keys() -> List<Text> {
  var keys = copy some_keys
  for code in 0..128 {
    if code != 3 { keys.push_unique("{Char(u8(code))}") }
  }

  keys
}

pub const question = "Quit this game? Press y to quit, or n to play on."

pub const spoiled = "Your rival spoiled your plan."

// A Session runs the view with no terminal.
pub data Picnic { app: App, session: ui.Session }

pub fn Picnic.on(board: Board, skill: Skill = :keen, number: u16 = 1) -> Picnic {
  county = County { ..County.new(number), board }
  Picnic { app: App.new(county, skill), session: ui.Session.new((80, 24)) }
}

pub fn Picnic.new(rows: [Str]) -> Picnic { Picnic.on(sketch(rows)) }

// A county with the keen rival, after Enter on each of the earlier turns.
pub fn Picnic.on_turn(turn: Int, number: u16 = 11) -> Picnic {
  var picnic = Picnic.on(County.new(number).board, number: number)
  for _ in 1..turn {
    _ = picnic.press("\r")
    picnic.skip_waiting()
  }

  picnic
}

// A test that calls this runs once for each kind of position. The rival is sleepy, for speed.
pub fn Picnic.at_random(seed: u16, moves: Moves, scatter_span: Int = 26) -> Picnic {
  Picnic.on(each_position(seed, moves, scatter_span).board, :sleepy, seed)
}

// The same, but aiming even if the turn started on a plan. Returns none if you have no room.
pub fn Picnic.aiming_at_random(seed: u16, moves: Moves, scatter_span: Int = 26) -> Picnic? {
  var picnic = Picnic.at_random(seed, moves, scatter_span)
  if not picnic.app.game.board.has_room(:you) { return none }
  picnic.app.leave_plans()
  picnic
}

fn Picnic.frame(edit self) -> tui.Frame {
  edit app = @app
  @session.render((edit provider) => with ui.View = edit provider { show(edit app) })
}

pub fn Picnic.screen(edit self) -> Text { @frame().text() }
pub fn Picnic.map(edit self) -> DrawnMap { DrawnMap.read_from(@frame()) }

pub fn Picnic.press(edit self, keys: Str) -> Text {
  @session.send_keys(keys, uses_alt: false)
  @screen()
}

// Opens the plans, and presses some of the keys that look through them.
pub fn Picnic.browse_plans(edit self, edit rng: random.Rng) -> Text {
  keys = [up, down, left, right, "\t", back_tab, "+", "++", "-", "h"]
  if @app.phase is :aiming(_) { _ = @press("p") }
  for _ in 0..rng.below(6) { _ = @press(keys[rng.below(keys.size)]) }
  @screen()
}

pub fn Picnic.hold_scissors_over(edit self, hole: Square) {
  if @app.phase is not :snipping(_, _) { _ = @press("s") }
  :snipping(_, start) = @app.phase else panic("s picks up the scissors")
  (dx, dy) = (hole.x - start.x, hole.y - start.y)
  across = (if dx < 0 { left } else { right }).repeat(dx.abs())
  along = (if dy < 0 { up } else { down }).repeat(dy.abs())
  _ = @press(across + along)
}

// Lets time pass until the computer has stopped moving.
pub fn Picnic.wait(edit self) -> Text {
  while @app.phase is :watching(_, _, _) {
    _ = @screen()
    @session.advance(beat)
  }

  @screen()
}

// This is quicker than `wait`, since it draws nothing.
pub fn Picnic.skip_waiting(edit self) {
  while @app.phase is :watching(_, _, _) { @app.beat() }
}

// Calls `pass_time` until one more move has been made.
pub fn Picnic.until_next_move(edit self, pass_time: fn(edit Picnic)) {
  before = copy @app.game
  while @app.game == before {
    expect @app.phase is :watching(_, _, _)
    pass_time(edit self)
  }
}

pub fn Picnic.wait_for_move(edit self) {
  @until_next_move((edit picnic) => {
    picnic.session.advance(beat)
    _ = picnic.screen()
  })
}

// This is quicker than `wait_for_move`, since it draws nothing.
pub fn Picnic.skip_to_move(edit self) { @until_next_move((edit picnic) => picnic.app.beat()) }

pub fn Picnic.aim(self) -> Strip {
  :aiming(strip) = @app.phase else panic("it's your turn")
  strip
}

pub fn Picnic.scores(self) -> (Int, Int) {
  (@app.game.board.score(:you), @app.game.board.score(:rival))
}

// These tests name a square as a player would, by its column and row, counted from 1.
pub fn square_at(column: Int, row: Int) -> Square { Square { x: column - 1, y: row - 1 } }
pub fn column_and_row(square: Square) -> (Int, Int) { (square.x + 1, square.y + 1) }

pub fn Picnic.ground_at(self, column: Int, row: Int) -> Ground {
  @app.game.board.at(square_at(column, row))
}

// Where each pair of scissors is drawn, in reading order.
pub fn Picnic.scissors(edit self) -> List<(Int, Int)> { @map().marked("8<").map(column_and_row) }

// The top left of the map, inside the hedge.
pub fn Picnic.corner(edit self, width: Size, height: Size) -> List<Text> {
  @screen().lines()[2..2 + height].map(line => {
    line.char_list()[2..2 + 2 * width].map(char => "{char}").join("")
  })
}

// The lines that come under the map and its report of the two last moves.
pub fn words(screen: Str) -> List<Text> {
  screen.lines()[21..].filter(line => not line.is_blank()).map(line => "{line.trim()}")
}

// All that's drawn to the left and right of the box that's on the screen.
pub fn beside_box(screen: Str) -> Text {
  lines = screen.lines()
  top = lines.find_where(line => line.contains("╭")) else panic("there's no box in {screen}")
  bottom = lines.find_last_where(line => line.contains("╯")) else panic("the box is cut off")
  lid = lines[top].char_list()
  (some(first), some(last)) = (lid.find('╭'), lid.find('╮')) else panic("the box is cut off")
  var beside = ""
  for line in lines[top..=bottom] {
    for column, char in line.char_list() {
      if char != ' ' and not first <= column <= last { beside.push_char(char) }
    }
  }

  beside
}
