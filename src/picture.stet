// Draws the county. A square is two columns wide, and has its own characters as well as its own
// colors, so that the map can be read on a terminal with no color.
import extra/tui { Color, Frame, Style }
import ./aim
import ./app { App }
import ./board { Board, Ground, Player, Shade }
import ./geometry { Direction, Square, Strip, map_height, map_width }
import ./plans { Plan }
import ./scissors

// These include the hedge that runs around the map.
pub const columns = 2 * (map_width + 2)
pub const rows = map_height + 2

// How one square is drawn.
pub data Tile { text: Str, style: Style }

const grass = Color.numbered(65)
const white = Color.numbered(231)
const black = Color.numbered(16)
const yellow = Color.numbered(226)

pub table dye(player: Player, shade: Shade) -> Color {
  :you   | :pale   => :numbered(217)
  :you   | :middle => :numbered(203)
  :you   | :deep   => :numbered(160)
  :rival | :pale   => :numbered(147)
  :rival | :middle => :numbered(99)
  :rival | :deep   => :numbered(55)
}

fn tile(text: Str, color: Color, background: Color) -> Tile {
  Tile { text, style: Style { color, background } }
}

pub fn ground_tile(ground: Ground) -> Tile {
  match ground {
    :meadow => tile("  ", grass, grass)
    :steeple => tile("/\\", white, :numbered(240))
    :pond => tile("≈≈", white, :numbered(32))
    :molehill => tile("()", :numbered(180), :numbered(94))
    :cloth(:you, shade) => tile("██", dye(:you, shade), dye(:you, shade))
    :cloth(:rival, shade) => tile("▒▒", dye(:rival, shade), dye(:rival, shade))
    :off_map => tile("##", :numbered(28), :numbered(234))
  }
}

table arrow(direction: Direction) -> Str {
  :north => "↑↑"
  :east  => "→→"
  :south => "↓↓"
  :west  => "←←"
}

pub fn new_cloth_tile(color: Color) -> Tile { tile("░░", color, :numbered(230)) }
pub fn reach_tile() -> Tile { tile("· ", white, grass) }
pub fn scissors_tile() -> Tile { tile("8<", black, white) }

// Dots the meadow that any of the user's unfoldings could cover.
fn mark_reach(edit marks: Map<Square, Tile>, board: Board, choices: [Strip]) {
  for strip in choices {
    preview = aim.preview(board, :you, strip)
    if not preview.snags.is_empty() { continue }
    for square in preview.clear { marks[strip.edge.reflect(square)] = reach_tile() }
  }
}

fn dye_at(board: Board, square: Square) -> Color {
  :cloth(player, shade) = board.at(square) else panic("a preview only lists cloth")
  dye(player, shade)
}

// Where to mark a square's mirror image. One that's beyond the hedge is marked on the hedge.
fn landing(strip: Strip, square: Square) -> Square {
  Square { x, y } = strip.edge.reflect(square)
  Square { x: x.clamp(-1, map_width), y: y.clamp(-1, map_height) }
}

// Marks these squares of the strip, and the new cloth that they would make.
fn mark_unfolding(edit marks: Map<Square, Tile>, board: Board, strip: Strip, lifted: [Square]) {
  for square in lifted {
    color = dye_at(board, square)
    is_hem = Strip { ..strip, depth: 1 }.has(square)
    marks[square] = tile(if is_hem { arrow(strip.edge.facing) } else { "::" }, black, color)
    marks[strip.edge.reflect(square)] = new_cloth_tile(color)
  }
}

fn mark_plan(edit marks: Map<Square, Tile>, board: Board, plan: Plan) {
  mark_unfolding(edit marks, board, plan.strip, aim.preview(board, :you, plan.strip).clear)
  for hole in plan.snips { marks[hole] = scissors_tile() }
}

fn mark_strip(edit marks: Map<Square, Tile>, board: Board, player: Player, strip: Strip) {
  preview = aim.preview(board, player, strip)
  mark_unfolding(edit marks, board, strip, preview.clear)
  for square in preview.snags {
    marks[square] = tile("!!", yellow, black)
    marks[landing(strip, square)] = tile("><", black, yellow)
  }
}

// Marks all that the snip takes out of the unfolding.
fn mark_snip(edit marks: Map<Square, Tile>, board: Board, strip: Strip, hole: Square) {
  proved require aim.can_aim_at(board, :you, strip) and board.at(hole).is_cloth_of(:you)

  effect = scissors.effect_of_snip(board, :you, strip, hole)
  preview = aim.preview(board, :you, strip)
  for square in preview.clear + preview.snags {
    if effect.loses(square) { marks[landing(strip, square)] = tile("[]", black, white) }
  }
}

pub fn draw(edit frame: Frame, app: App) {
  claim never panics

  board = app.game.board
  var marks = Map<Square, Tile>()
  if app.phase is :aiming(_) { mark_reach(edit marks, board, app.choices()) }
  if app.phase is :planning(_, plan) { mark_plan(edit marks, board, plan) }
  if app.strip_on_show() is some((player, strip)) { mark_strip(edit marks, board, player, strip) }
  if app.phase is :snipping(strip, hole) and board.at(hole).is_cloth_of(:you) {
    mark_snip(edit marks, board, strip, hole)
  }

  if app.phase is :snipping(_, hole) | :watching(_, :snip(hole), _) {
    marks[hole] = scissors_tile()
  }

  for y in -1..=map_height {
    for x in -1..=map_width {
      square = Square { x, y }
      shown = marks.get(square) else ground_tile(board.at(square))
      frame.put(2 * (x + 1), y + 1, shown.text, shown.style)
    }
  }
}
