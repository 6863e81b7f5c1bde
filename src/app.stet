// The state of the interface, and what the user can do to it. This module knows nothing about the
// screen or the keys.
import ./aim
import ./board { Player }
import ./county { County }
import ./game { Game, Move }
import ./geometry { Depth, Direction, Square, Strip }
import ./plans { Plan }
import ./rival { Skill }

pub type Phase =
  // The user is looking at what this strip would do.
  | aiming(Strip)
  // The user is holding the scissors over this square, with the strip that the snip is for on show.
  // After a hint, that strip may not have its corners yet.
  | snipping(Strip, Square)
  // The computer has chosen a move, and has been showing it for this many beats.
  | watching(Player, Move, Int)
  | over

// A player's last move.
pub type Deed = unfolded(squares: Int, parish: Text) | snipped(parish: Text)

// How things stood before one of the user's moves.
data Snapshot { game: Game, last_deeds: Map<Player, Deed> }

// How long the computer's move stays on show once it's fully open, and before it's played.
const pause_beats = 7

// When the user has no turn coming, a long pause is only tedious.
const hurried_pause_beats = 2

pub type App {
  pub readonly county: County,
  pub readonly skill: Skill,
  pub readonly game: Game,
  pub readonly phase: Phase = :over,
  pub readonly last_deeds: Map<Player, Deed> = Map(),
  // Whether the computer is playing the user's side too.
  pub readonly is_on_autopilot: Bool = false,
  pub is_reading_rules: Bool = false,
  // The strip that the user last snipped for, which their next turn comes back to.
  intended: Strip? = none,
  past: List<Snapshot> = [],
}

pub fn App.new(take county: County, skill: Skill) -> App {
  game = Game.new(county.board)
  var app = App { county, skill, game }
  app.begin_turn()
  app
}

pub fn App.choices(self) -> List<Strip> { aim.choices(@game.board, :you) }

// The strip that's most like `wanted`, or else the largest unfolding.
fn App.opening_aim(self, wanted: Strip?) -> Strip {
  if wanted is some(strip) and aim.nearest(@game.board, :you, strip) is some(near) { return near }
  @choices().first() else panic("a player with room has an edge")
}

// What the computer would do. It plays the user's side keenly, whatever the rival's skill.
fn App.computer_plan(self, player: Player) -> Plan {
  skill: Skill = if player is :rival { @skill } else { :keen }
  rival.choose_plan(@game.board, player, skill) else panic("a player with room has a plan")
}

fn App.begin_turn(edit self) {
  @phase = match @game.turn {
    none => :over
    some(:you) if not @is_on_autopilot => :aiming(@opening_aim(@intended))
    some(player) => :watching(player, @computer_plan(player).first_move(), 0)
  }
}

// Fails, and changes nothing, if the move is refused.
fn App.play(edit self, player: Player, move: Move) {
  before = Snapshot { game: @game, last_deeds: @last_deeds }
  score_before = @game.board.score(player)
  @game.play(move)
  if player is :you { @past.push(before) }
  @last_deeds[player] = match move {
    :unfold(Strip { edge, depth }) => {
      middle = edge.ahead((edge.first + edge.last) / 2, depth / 2)
      :unfolded(@game.board.score(player) - score_before, @county.parish_at(middle))
    }
    :snip(hole) => :snipped(@county.parish_at(hole))
  }

  @begin_turn()
}

// Aims at the choice that's `steps` on from the present one, or at the first if that isn't in the
// list.
fn App.cycle(edit self, choices: [Strip], steps: Int) {
  :aiming(strip) = @phase else return
  if choices.is_empty() { return }
  next = choices.find_where(choice => choice.edge == strip.edge).map(index => index + steps) else 0
  @phase = :aiming(choices[next.floor_mod(choices.size)])
}

pub fn App.step_through_edges(edit self, steps: Int) { @cycle(@choices(), steps) }

// Aims at the next edge that faces this way, if there is one.
pub fn App.face(edit self, direction: Direction) {
  @cycle(@choices().filter(choice => choice.edge.facing == direction), 1)
}

// Makes the strip deeper, or thinner if `steps` is negative, as far as there's cloth.
pub fn App.deepen(edit self, steps: Int) {
  :aiming(strip) = @phase else return
  strips = aim.strips_behind(@game.board, :you, strip.edge)
  index = strips.find(strip) else panic("the aim is always one of its edge's strips")
  if strips.get(index + steps) is some(next) { @phase = :aiming(next) }
}

pub fn App.unfold(edit self) {
  :aiming(strip) = @phase else return

  @intended = none

  // The preview already says why it's refused.
  @play(:you, :unfold(strip)) catch refusal {
    if refusal is not :blocked { panic("the aim is always at an edge") }
  }
}

// The scissors start on the first square that's in the strip's way, or else in its middle.
pub fn App.pick_up_scissors(edit self) {
  :aiming(strip) = @phase else return
  aim.Preview { clear, snags } = aim.preview(@game.board, :you, strip)
  @phase = :snipping(strip, snags.first() else clear[clear.size / 2])
}

pub fn App.put_down_scissors(edit self) {
  if @phase is :snipping(strip, _) { @phase = :aiming(@opening_aim(strip)) }
}

pub fn App.move_scissors(edit self, direction: Direction) {
  :snipping(strip, square) = @phase else return
  if square.step(direction).is_on_map() { @phase = :snipping(strip, square.step(direction)) }
}

pub fn App.snip(edit self) {
  :snipping(strip, hole) = @phase else return
  @intended = strip

  // The headline already says if this isn't the user's cloth.
  @play(:you, :snip(hole)) catch _ {}
}

// Points at the move that the computer would make, without making it.
pub fn App.hint(edit self) {
  :aiming(_) = @phase else return
  plan = @computer_plan(:you)
  @phase = match plan.first_move() {
    :unfold(strip) => :aiming(strip)
    :snip(hole) => :snipping(plan.strip, hole)
  }
}

pub fn App.set_autopilot(edit self, is_on: Bool) {
  (@is_on_autopilot, @intended) = (is_on, none)
  if @game.turn == :you { @begin_turn() }
}

pub fn App.can_undo(self) -> Bool { not @past.is_empty() }

// Takes back the user's last move, and whatever the rival has done since.
pub fn App.undo(edit self) {
  Snapshot { game, last_deeds } = @past.pop() else return
  (@game, @last_deeds) = (game, last_deeds)
  @set_autopilot(false)
}

// A stray key mustn't throw away a game that's under way.
pub fn App.can_change_county(self) -> Bool { not @can_undo() or @phase is :over }

// Moves the computer's turn along. An unfolding opens by a row at each beat.
pub fn App.beat(edit self) {
  :watching(player, move, beats) = @phase else return
  opening = if move is :unfold(strip) { Int(strip.depth) } else { 1 }
  is_hurried = @is_on_autopilot or not @game.board.has_room(:you)
  pause = if is_hurried { hurried_pause_beats } else { pause_beats }
  if beats < opening + pause {
    @phase = :watching(player, move, beats + 1)
  } else {
    @play(player, move) catch _ { panic("the computer only chooses legal moves") }
  }
}

// The strip that's being previewed, and whose it is.
pub fn App.strip_on_show(self) -> (Player, Strip)? {
  match @phase {
    :aiming(strip) | :snipping(strip, _) => (Player.you, strip)
    :watching(player, :unfold(strip), beats) => {
      (player, Strip { ..strip, depth: Depth(min(beats + 1, strip.depth)) })
    }
    :watching(_, :snip(_), _) | :over => none
  }
}
