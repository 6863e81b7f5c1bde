// Draws the county. A square is two columns wide, and has its own characters as well as its own
// colors, so that the map can be read on a terminal with no color.
import extra/tui { Color, Frame, Style }
import ./board { Board, Ground, Player, Shade }
import ./geometry { Square, map_height, map_width }

// These include the hedge that runs around the map.
pub const columns = 2 * (map_width + 2)
pub const rows = map_height + 2

// How one square is drawn.
pub data Tile { text: Str, style: Style }

const grass = Color.numbered(65)

pub table dye(player: Player, shade: Shade) -> Color {
  :you   | :pale   => :numbered(217)
  :you   | :middle => :numbered(203)
  :you   | :deep   => :numbered(160)
  :rival | :pale   => :numbered(147)
  :rival | :middle => :numbered(99)
  :rival | :deep   => :numbered(55)
}

fn tile(text: Str, color: Color, background: Color) -> Tile {
  Tile { text, style: Style { color, background } }
}

pub fn ground_tile(ground: Ground) -> Tile {
  match ground {
    :meadow => tile("  ", grass, grass)
    :steeple => tile("/\\", :numbered(231), :numbered(240))
    :pond => tile("≈≈", :numbered(195), :numbered(32))
    :molehill => tile("()", :numbered(180), :numbered(94))
    :cloth(:you, shade) => tile("██", dye(:you, shade), dye(:you, shade))
    :cloth(:rival, shade) => tile("▒▒", dye(:rival, shade), dye(:rival, shade))
    :off_map => tile("##", :numbered(28), :numbered(22))
  }
}

pub fn draw(edit frame: Frame, board: Board) {
  for y in -1..=map_height {
    for x in -1..=map_width {
      shown = ground_tile(board.at(Square { x, y }))
      frame.put(2 * (x + 1), y + 1, shown.text, shown.style)
    }
  }
}
