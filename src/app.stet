// The state of the interface, and what the user can do to it. This module knows nothing about the
// screen or the keys.
import ./aim
import ./board { Board, Player }
import ./county { County }
import ./game { Game, Move, is_legal }
import ./geometry { Depth, Direction, Square, Strip }
import ./plan_menu
import ./plans { Plan }
import ./rival { Skill }

part app/turns, app/browsing, app/moves, app/running, app/undo, app/timing, app/specs, proofs/app

pub type Phase =
  // The user is looking at what this strip would do.
  | aiming(Strip)
  // The user is holding the scissors over this square, with the strip that the snip is for on show.
  | snipping(Strip, Square)
  // The user is looking at this plan. The strip is the aim to go back to.
  | planning(Strip, Plan)
  // The computer's move, or the next in the user's plan, has been on show for this many beats.
  | watching(Player, Move, Int)
  | over

// A player's last move.
pub type Deed = unfolded(squares: Int, parish: Text) | snipped(parish: Text) | passed

// What the user's last move leaves for their next turn.
pub type Intent =
  | nothing
  // It was a snip for this strip, so the turn starts there.
  | strip(Strip)
  // It was part of a plan that the rival has since spoiled.
  | spoiled_plan

// A plan that's being carried out. `rest` is what it still has to do.
pub data Running { rest: Plan, has_moved: Bool }

// How things stand as a turn starts. It's all that undo has to bring back.
data Snapshot { game: Game, last_deeds: Map<Player, Deed>, intended: Intent }

pub type App {
  pub readonly county: County,
  pub readonly skill: Skill,
  pub readonly game: Game,
  pub readonly phase: Phase,
  pub readonly last_deeds: Map<Player, Deed> = Map(),
  // Whether the computer is playing the user's side too.
  pub readonly is_on_autopilot: Bool = false,
  pub is_reading_rules: Bool = false,
  pub is_confirming_quit: Bool = false,
  pub readonly running: Running? = none,
  pub readonly intended: Intent = :nothing,
  // One from before each of the user's moves, where a whole plan counts as one move.
  past: List<Snapshot> = [],
}
  claim suits(@phase, @game)
  claim can_go_on(@running, @game.board) and keeps_to(@running, @phase, @game)
  claim if @running?.has_moved == true { @past.size > 0 }

pub fn App.new(take county: County, skill: Skill) -> App {
  claim never panics
  claim if result.game.board.has_room(:you) { result.game.turn == :you }

  game = Game.new(county.board)
  phase = starting_phase(game, skill, is_on_autopilot: false, intended: :nothing, running: none)
  App { county, skill, game, phase }
}

// A stray key mustn't throw away a game that's under way.
pub fn App.is_under_way(self) -> Bool {
  claim result == (@past.size > 0 and (@game.board.has_room(:you) or @game.board.has_room(:rival)))

  not @past.is_empty() and @phase is not :over
}

pub fn App.can_change_county(self) -> Bool { not @is_under_way() }
