// What the screen shows, and what each key does.
import extra/term_ui as ui
import extra/tui { Key, Run, Style }
import ./app { App }
import ./board { Ground, Player }
import ./commentary
import ./county { County }
import ./geometry { Direction }
import ./picture

const screen_columns = 80
const screen_rows = 24

// The time from one `App.beat` to the next.
pub const beat = 70ms

const bold = Style { bold: true }
const dim = Style { dim: true }

// This runs again after every key or timer, so change the state only inside a handler, such as
// `if ui.is_pressed(…)` or `if ui.every(…)`.
pub fn show(edit app: App) {
  // Only y quits a game that's under way, and only once q has opened the question.
  claim before ui.quit() {
    if (old app).is_under_way() {
      ui.is_pressed(:char('y'), _, _) returned true
        and ((old app).is_confirming_quit or ui.is_pressed(:char('q'), _, _) returned true)
    }
  }

  claim if app.is_confirming_quit and not (old app).is_confirming_quit {
    (old app).is_under_way() and ui.is_pressed(:char('q'), _, _) returned true
  }

  // Nothing else changes as the question opens, while it's open, or as it closes.
  claim if app.is_confirming_quit or (old app).is_confirming_quit {
    app.is_same_but_for_question(old app)
  }

  if not app.is_confirming_quit and ui.is_pressed(:char('q')) {
    if app.is_under_way() { app.is_confirming_quit = true } else { ui.quit() }
  }

  ui.with_size((columns, rows) => {
    if columns < screen_columns or rows < screen_rows {
      if app.is_confirming_quit { quit_question(edit app) } else { size_notice() }
    } else {
      margins = ((columns - screen_columns) / 2, (rows - screen_rows) / 2)
      ui.column(padding: margins, () => playing_screen(app))
      if app.is_confirming_quit {
        wide_dialog("quit", "Quit", () => quit_question(edit app))
      } else if app.is_reading_rules {
        rules_dialog(edit app)
      } else {
        handle_turn(edit app)
      }
    }
  })
}

fn size_notice() {
  ui.text("The county needs a terminal of {screen_columns} by {screen_rows}. Press q to quit.")
}

fn quit_question(edit app: App) {
  ui.text("Quit this game? Press y to quit, or n to play on.")
  if ui.is_pressed(:char('y')) { ui.quit() }
  if is_any_pressed([:char('n'), :escape]) { app.is_confirming_quit = false }
}

table arrow_key(direction: Direction) -> Key {
  :north => :up
  :east  => :right
  :south => :down
  :west  => :left
}

fn is_any_pressed(keys: [Key]) -> Bool { keys.any(key => ui.is_pressed(key)) }

fn handle_turn(edit app: App) {
  match app.phase {
    :aiming(_) => aiming_keys(edit app)
    :snipping(_, _) => snipping_keys(edit app)
    :planning(_, _) => planning_keys(edit app)
    :watching(_, _, _) => {
      if ui.every("beat", beat) { app.beat() }
      if app.is_on_autopilot and is_any_pressed([:escape, :char('f')]) { app.set_autopilot(false) }
      if app.running is not none and ui.is_pressed(:escape) { app.stop_plan() }
    }
    :over => {}
  }

  if ui.is_pressed(:char('?')) { app.is_reading_rules = true }
  if ui.is_pressed(:char('u')) { app.undo() }
  if app.can_change_county() and ui.is_pressed(:char('n')) {
    app = App.new(County.new(county.random_number()), app.skill)
  }
}

// The keys that do the same whether the user is aiming or looking at plans.
fn browsing_keys(edit app: App) {
  for direction in Direction.all {
    if ui.is_pressed(arrow_key(direction)) { app.face(direction) }
  }

  if ui.is_pressed(:tab) { app.step_through_edges(1) }
  if ui.is_pressed(:tab, mods: :shift) { app.step_through_edges(-1) }
  if is_any_pressed([:char('+'), :char('=')]) { app.deepen(1) }
  if is_any_pressed([:char('-'), :char('_')]) { app.deepen(-1) }
  if ui.is_pressed(:char('s')) { app.pick_up_scissors() }
  if ui.is_pressed(:char('x')) { app.pass() }
  if ui.is_pressed(:char('h')) { app.hint() }
  if ui.is_pressed(:char('f')) { app.set_autopilot(true) }
}

fn aiming_keys(edit app: App) {
  browsing_keys(edit app)
  if is_any_pressed([:enter, :char(' ')]) { app.unfold() }
  if ui.is_pressed(:char('p')) { app.show_plans() }
}

fn planning_keys(edit app: App) {
  browsing_keys(edit app)
  if is_any_pressed([:enter, :char(' ')]) { app.start_plan() }
  if is_any_pressed([:escape, :char('p')]) { app.leave_plans() }
}

fn snipping_keys(edit app: App) {
  for direction in Direction.all {
    if ui.is_pressed(arrow_key(direction)) { app.move_scissors(direction) }
  }

  if is_any_pressed([:enter, :char(' ')]) { app.snip() }
  if is_any_pressed([:escape, :char('s')]) { app.put_down_scissors() }
}

// A box that's as wide as the playing screen, so that no piece of a word shows beside it.
fn wide_dialog(name: Str, title: Str, children: fn()) {
  ui.dialog(name, title, width: :fixed(screen_columns), () => {
    ui.column(gap: 1, padding: (1, 0), children)
  })
}

fn rules_dialog(edit app: App) {
  wide_dialog("rules", "How to play", () => {
    for paragraph in commentary.rules { ui.text(paragraph) }
    ui.label("Press Esc to go back.", style: dim)
    if is_any_pressed([:escape, :enter, :char(' '), :char('?'), :char('q')]) {
      app.is_reading_rules = false
    }
  })
}

fn playing_screen(app: App) {
  line_of([
    Run { text: "A Blanket Over the County", style: bold },
    Run { text: "   county {app.county.number}, {app.skill} rival", style: dim },
  ])

  ui.row(height: :fixed(picture.rows), gap: 2, () => {
    ui.canvas(width: :fixed(picture.columns), (edit frame) => picture.draw(edit frame, app))
    ui.column(width: :fill, () => side_panel(app))
  })

  for player in Player.all { ui.label(commentary.last_deed(app, player), style: dim) }
  ui.label(commentary.headline(app), style: bold)
  ui.text(commentary.advice(app))
  ui.label(commentary.news(app), style: bold)
}

fn side_panel(app: App) {
  score_line(app, :you, "You")
  score_line(app, :rival, "Rival")
  for (key, meaning) in key_help(app) {
    line_of([Run { text: key.pad_end(7), style: bold }, Run { text: meaning }])
  }

  ui.spacer()
  legend_line(picture.new_cloth_tile(picture.dye(:you, :middle)), "new cloth")
  if app.phase is :planning(_, _) {
    legend_line(picture.scissors_tile(), "to be snipped")
  } else {
    legend_line(picture.reach_tile(), "within reach")
  }

  ui.row(gap: 2, () => {
    legend_line(picture.ground_tile(:steeple), "steeple")
    legend_line(picture.ground_tile(:pond), "pond")
  })

  legend_line(picture.ground_tile(:molehill), "molehill")
}

fn key_help(app: App) -> List<(Str, Str)> {
  var keys: List<(Str, Str)> = match app.phase {
    :aiming(_) => [
      ("Arrows", "edge that way"),
      ("Tab", "next edge"),
      ("+ -", "strip's depth"),
      ("Enter", "unfold"),
      ("s", "snip a hole"),
      ("p", "plan with snips"),
      ("h", "hint"),
      ("f", "finish for me"),
    ]
    :planning(_, _) => [
      ("Arrows", "plan that way"),
      ("Tab", "next plan"),
      ("+ -", "plan's depth"),
      ("Enter", "carry it out"),
      ("Esc p", "back to aiming"),
      ("s", "snip a hole"),
      ("h", "hint"),
      ("f", "finish for me"),
    ]
    :snipping(_, _) => [("Arrows", "move scissors"), ("Enter", "snip"), ("Esc", "don't snip")]
    :watching(_, _, _) if app.is_on_autopilot => [("Esc", "take over")]
    :watching(_, _, _) if app.running is not none => [("Esc", "stop the plan")]
    :watching(_, _, _) | :over => []
  }

  if app.can_pass() { keys.push(("x", "pass")) }
  if app.can_undo() { keys.push(("u", "undo")) }
  if app.can_change_county() { keys.push(("n", "new county")) }
  keys.push(("?", "rules"))
  keys.push(("q", "quit"))
  keys
}

fn score_line(app: App, player: Player, name: Str) {
  score = "{app.game.board.score(player)}".pad_start(4)
  legend_line(picture.ground_tile(Ground.cloth(player, :middle)), name.pad_end(6) + score, bold)
}

fn legend_line(tile: picture.Tile, meaning: Str, style: Style = Style {}) {
  line_of([Run { text: tile.text, style: tile.style }, Run { text: " {meaning}", style }])
}

fn line_of(take runs: List<Run>) { ui.styled_text(runs, wraps: false) }
