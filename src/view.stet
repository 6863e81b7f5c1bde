// What the screen shows, and what each key does.
import extra/term_ui as ui
import extra/tui { Run, Style }
import ./app { App }
import ./board { Ground, Player }
import ./picture

const screen_columns = 80
const screen_rows = 24

const bold = Style { bold: true }
const dim = Style { dim: true }

// This runs again after every key or timer, so change the state only inside a handler, such as
// `if ui.is_pressed(…)` or `if ui.every(…)`.
pub fn show(edit app: App) {
  ui.with_size((columns, rows) => {
    if columns < screen_columns or rows < screen_rows {
      ui.text("The county needs a terminal of {screen_columns} by {screen_rows}. Press q to quit.")
    } else {
      margins = ((columns - screen_columns) / 2, (rows - screen_rows) / 2)
      ui.column(padding: margins, () => playing_screen(app))
    }
  })

  if ui.is_pressed(:char('q')) { ui.quit() }
}

fn playing_screen(app: App) {
  line_of([
    Run { text: "A Blanket Over the County", style: bold },
    Run { text: "   county {app.county.number}", style: dim },
  ])

  ui.row(height: :fixed(picture.rows), gap: 2, () => {
    ui.canvas(
      width: :fixed(picture.columns),
      (edit frame) => picture.draw(edit frame, app.game.board),
    )
    ui.column(width: :fill, () => side_panel(app))
  })
}

fn side_panel(app: App) {
  score_line(app, :you, "You")
  score_line(app, :rival, "Rival")
  ui.label("")
  legend_line(picture.ground_tile(:steeple), "steeple")
  legend_line(picture.ground_tile(:pond), "pond")
}

fn score_line(app: App, player: Player, name: Str) {
  score = "{app.game.board.score(player)}".pad_start(4)
  legend_line(picture.ground_tile(Ground.cloth(player, :middle)), name.pad_end(6) + score, bold)
}

fn legend_line(tile: picture.Tile, meaning: Str, style: Style = Style {}) {
  line_of([Run { text: tile.text, style: tile.style }, Run { text: " {meaning}", style }])
}

fn line_of(take runs: List<Run>) { ui.styled_text(runs, wraps: false) }
