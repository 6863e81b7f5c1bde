// Reads the map back from the screen as a player would, for tests.
import extra/tui { Color, Frame, Style }
import ./board { Board, Ground, Player, Shade }
import ./geometry { Square }
import ./picture
import ./positions { all_squares }

data Mark { text: Text, style: Style }
pub type DrawnMap { marks: Map<Square, Mark> }

// The frame is a whole screen of 80 by 24, with the title and the hedge above the map.
pub fn DrawnMap.read_from(frame: Frame) -> DrawnMap {
  cells = frame.runs().map(runs => {
    runs.flat_map(run => run.text.char_list().map(char => (char, run.style)))
  })

  marks = Map.of(all_squares(), square => {
    row = cells[square.y + 2]
    ((first, style), (second, _)) = (row[2 * square.x + 2], row[2 * square.x + 3])
    (square, Mark { text: "{first}{second}", style })
  })

  DrawnMap { marks }
}

pub fn DrawnMap.marked(self, text: Str) -> Set<Square> {
  Set.of(@marks.filter_map((square, mark) => if mark.text == text { square } else { none }))
}

pub fn DrawnMap.has_snags(self) -> Bool { not @marked("!!").is_empty() }

fn cloth_in(color: Color) -> Ground {
  for player in Player.all {
    for shade in Shade.all {
      if picture.dye(player, shade) == color { return :cloth(player, shade) }
    }
  }

  panic("no cloth has this color")
}

// The board that an unfolding's preview promises, going by the screen alone.
pub fn DrawnMap.board_with_new_cloth(self) -> Board {
  Board.new(square => {
    Mark { text, style } = @marks.get(square) else panic("every square is drawn")
    match text {
      "  " | "· " => :meadow
      `/\` => :steeple
      "≈≈" => :pond
      "()" => :molehill
      "██" | "▒▒" | "░░" => cloth_in(style.color)
      "::" | "↑↑" | "→→" | "↓↓" | "←←" => cloth_in(style.background)
      else => panic("a preview that fits has no {text}")
    }
  })
}
