// The state of the interface, and what the user can do to it. This module knows nothing about the
// screen or the keys.
import ./county { County }
import ./game { Game }

pub type App { pub readonly county: County, pub readonly game: Game }

pub fn App.new(take county: County) -> App {
  game = Game.new(county.board)
  App { county, game }
}
