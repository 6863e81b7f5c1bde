// blanket [--county N] [--rival sleepy|keen|cunning]
//
// Plays A Blanket Over the County on the terminal until the user quits.
import cli
import io
import screen_io { ScreenIo }
import terminal
import extra/term_ui as ui
import ./app { App }
import ./county { County, CountyNumber }
import ./rival { Skill }
import ./view

// Unfold your picnic blanket over more meadow than your rival does.
data Options {
  county: CountyNumber?,  // play on this map, and not a random one
  rival: Skill = :keen,   // how well the computer plays
}

Options is cli.Cli { county as "--county N", rival as "--rival" }

// How long the program has to finish after a signal such as SIGTERM.
const time_to_stop = 5s

// Takes over the terminal, runs the view until it ends, and then puts the terminal back.
fn run_on_screen(edit app: App) -> ui.Ending {
  (ending, received) = terminal.full_screen(time_to_stop, screen => with ScreenIo = screen.io() {
    // With Alt on, an Esc and a key right behind it would be read as one key, and both be lost.
    options = ui.Options { uses_mouse: false, uses_alt: false }
    ui.run(edit app, options, (edit draft, edit provider) => with ui.View = edit provider {
      view.show(edit draft)
    })
  })

  // If a signal stopped the program, it exits by that signal once main has returned.
  if received is some(signal) { Signals.exit_with_signal(signal) }
  ending
}

fn main() -> u8 {
  options = cli.read<Options>("blanket") catch e { return cli.report(e) }
  var app = App.new(County.new(options.county else county.random_number()), options.rival)
  ending = run_on_screen(edit app) catch e {
    return io.report(1, "blanket: can't use the terminal: {e}")
  }

  match ending {
    :quit => 0
    :interrupted => 130  // as a shell reports Ctrl-C
  }
}
