// A Session runs the view with no terminal.
import ./county { County }
import ./sketch { sketch }

type Picnic { app: App, session: ui.Session }

fn Picnic.new(rows: [Str]) -> Picnic {
  county = County { ..County.new(1), board: sketch(rows) }
  Picnic { app: App.new(county), session: ui.Session.new((80, 24)) }
}

fn Picnic.screen(edit self) -> Text {
  edit app = @app
  @session.render((edit provider) => with ui.View = edit provider { show(edit app) }).text()
}

// The top left of the map, inside the hedge.
fn Picnic.corner(edit self, width: Size, height: Size) -> List<Text> {
  @screen().lines()[2..2 + height].map(line => {
    line.char_list()[2..2 + 2 * width].map(char => "{char}").join("")
  })
}

test "the screen shows the map and the scores" {
  var picnic = Picnic.new(["ab^.", "Ro~."])
  expect picnic.corner(4, 2) == [`████/\  `, "▒▒()≈≈  "]
  expect picnic.screen().contains("You      2") and picnic.screen().contains("Rival    1")
}

test "a terminal that's too small is told so" {
  var picnic = Picnic.new(["a."])
  picnic.session.resize(each((79, 24), (80, 23)))
  expect picnic.screen().contains("needs a terminal of 80 by 24")
}
