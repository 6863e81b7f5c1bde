// The state of the interface, and what the user can do to it. This module knows nothing about the
// screen or the keys.
import ./aim
import ./board { Board, Player }
import ./county { County }
import ./game { Game, Move, is_legal }
import ./geometry { Depth, Direction, Square, Strip }
import ./planner
import ./plans { Plan }
import ./rival { Skill }

part app/turns, app/browsing, app/specs, proofs/app

pub type Phase =
  // The user is looking at what this strip would do.
  | aiming(Strip)
  // The user is holding the scissors over this square, with the strip that the snip is for on show.
  | snipping(Strip, Square)
  // The user is looking at this plan. The strip is the aim to go back to.
  | planning(Strip, Plan)
  // The computer's move, or the next in the user's plan, has been on show for this many beats.
  | watching(Player, Move, Int)
  | over

// A player's last move.
pub type Deed = unfolded(squares: Int, parish: Text) | snipped(parish: Text) | passed

// What the user's last move leaves for their next turn.
pub type Intent =
  | nothing
  // It was a snip for this strip, so the turn starts there.
  | strip(Strip)
  // It was part of a plan that the rival has since spoiled.
  | spoiled_plan

// A plan that's being carried out. `rest` is what it still has to do.
pub data Running { rest: Plan, has_moved: Bool }

// How things stood before one of the user's moves, or before the first move of a plan.
data Snapshot { game: Game, last_deeds: Map<Player, Deed>, intended: Intent }

// How long a move stays on show once it's fully open, and before it's played.
const pause_beats = 7

// When the user has no turn coming, a long pause is only tedious.
const hurried_pause_beats = 2

pub type App {
  pub readonly county: County,
  pub readonly skill: Skill,
  pub readonly game: Game,
  pub readonly phase: Phase,
  pub readonly last_deeds: Map<Player, Deed> = Map(),
  // Whether the computer is playing the user's side too.
  pub readonly is_on_autopilot: Bool = false,
  pub is_reading_rules: Bool = false,
  pub is_confirming_quit: Bool = false,
  pub readonly running: Running? = none,
  pub readonly intended: Intent = :nothing,
  past: List<Snapshot> = [],
}
  claim suits(@phase, @game)
  claim can_go_on(@running, @game.board) and keeps_to(@running, @phase, @game)
  claim if @running?.has_moved == true { @past.size > 0 }

pub fn App.new(take county: County, skill: Skill) -> App {
  claim never panics
  claim if result.game.board.has_room(:you) { result.game.turn == :you }

  game = Game.new(county.board)
  phase = opening_phase(game, skill, is_on_autopilot: false, intended: :nothing, running: none)
  App { county, skill, game, phase }
}

fn App.snapshot(self) -> Snapshot {
  Snapshot { game: @game, last_deeds: @last_deeds, intended: @intended }
}

fn App.play(edit self, player: Player, move: Move) {
  proved require @game.turn == player
  proved require if player is :you and @running is some(plan) { move == plan.rest.first_move() }
  claim never panics
  claim succeeds == is_legal((old @game).board, player, move)
  claim if fails { identical(self, old self) }
  claim if succeeds { is_moved(@game.board, (old @game).board, player, move) }

  // Only the user's moves are kept for undo, and of a plan's moves, only the first.
  claim if player is :rival or (old @running)?.has_moved == true {
    @past == old @past
  } else if succeeds {
    @past.size == (old @past).size + 1 and @past.last()?.game == old @game
  }

  claim if player is :rival and @running == old @running { @intended == old @intended }
  claim if succeeds and old @phase is :snipping(strip, _) { @intended == :strip(strip) }
  claim if succeeds { comes_back_to(@phase, @game.board, @intended) }
  claim if succeeds {
    match (player, old @running) {
      (_, none) => @running is none
      (:you, some(plan)) => is_one_move_on(self, (old @game).board, plan.rest)
      (:rival, some(plan)) => stops_only_if_spoiled(self, plan)
    }
  }

  before = @snapshot()
  score_before = @game.board.score(player)
  @game.play(move)
  match (player, copy @running) {
    (:you, none) => {
      @past.push(before)
      @intended = if @phase is :snipping(strip, _) { :strip(strip) } else { :nothing }
    }
    (:you, some(plan)) => {
      if not plan.has_moved { @past.push(before) }
      @intended = if move is :snip(_) { :strip(plan.rest.strip) } else { :nothing }
      @running = plan.rest.after_first_move().map(rest => Running { rest, has_moved: true })
      if @running is some(next) {
        proof plans.a_snip_leaves_the_rest_sound(
          before.game.board, @game.board, :you, plan.rest, next.rest,
        )
      } else {
        proof plans.the_unfolding_covers_as_planned(before.game.board, :you, plan.rest)
      }
    }
    (:rival, some(plan)) if plan.rest.is_spoiled(@game.board) => {
      (@intended, @running) = (:spoiled_plan, none)
    }
    (:rival, some(plan)) => {
      proof plans.an_unspoiled_plan_stays_sound(before.game.board, @game.board, :you, plan.rest)
    }
    (:rival, none) => {}
  }

  @last_deeds[player] = match move {
    :unfold(strip) => {
      middle = aim.middle_of_new_cloth(before.game.board, player, strip)
      :unfolded(@game.board.score(player) - score_before, @county.parish_at(middle))
    }
    :snip(hole) => :snipped(@county.parish_at(hole))
  }

  @phase = opening_phase(@game, @skill, @is_on_autopilot, @intended, @running)
}

pub fn App.unfold(edit self) {
  claim never panics

  // The strip that's unfolded is the one aimed at. If it's refused, the turn goes on as it was.
  claim if old @phase is :aiming(strip) {
    if (old @game).board.refusal(:you, strip) is none {
      is_unfolded(@game.board, (old @game).board, :you, strip)
    } else {
      @game == old @game and @phase == old @phase
    }
  }

  :aiming(strip) = @phase else return

  // The preview already says why it's refused.
  @play(:you, :unfold(strip)) catch refusal {
    if refusal is not :blocked { panic("the aim is always at an edge") }
  }
}

pub fn App.snip(edit self) {
  claim never panics

  // The square that's cut is the one under the scissors. If it's refused, the turn goes on.
  claim if old @phase is :snipping(strip, hole) {
    if (old @game).board.at(hole).is_cloth_of(:you) {
      is_moved(@game.board, (old @game).board, :you, :snip(hole))
        and @intended == :strip(strip)
        and comes_back_to(@phase, @game.board, @intended)
    } else {
      @game == old @game and @phase == old @phase
    }
  }

  :snipping(_, hole) = @phase else return

  // The headline already says if this isn't the user's cloth.
  @play(:you, :snip(hole)) catch _ {}
}

pub fn App.can_pass(self) -> Bool { @phase is :aiming(_) | :planning(_, _) and @game.can_pass() }

pub fn App.pass(edit self) {
  claim never panics

  // A pass changes no square of the map, and neither score.
  claim @game.board == (old @game).board
  claim every player: Player { @game.board.score(player) == (old @game).board.score(player) }

  claim if old @phase is :aiming(_) | :planning(_, _) and @game.board.has_room(:rival) {
    @game.turn == :rival and @intended == :nothing and @is_under_way()
  } else {
    identical(self, old self)
  }

  // Nobody can pass for ever.
  claim identical(self, old self) or @game.most_turns_left() < (old @game).most_turns_left()

  if not @can_pass() { return }
  @past.push(@snapshot())
  @game.pass()
  @last_deeds[:you] = :passed
  @intended = :nothing
  @phase = opening_phase(@game, @skill, @is_on_autopilot, @intended, @running)
}

// Starts to carry out the plan that's on show. Its moves are made by `beat`.
pub fn App.start_plan(edit self) {
  claim never panics
  claim @game == old @game
  claim if old @phase is :planning(_, plan) { @running == Running { rest: plan, has_moved: false } }

  :planning(_, plan) = @phase else return
  @running = Running { rest: plan, has_moved: false }
  @phase = opening_phase(@game, @skill, @is_on_autopilot, @intended, @running)
}

// The plan's next move isn't made, even if it's already on show.
pub fn App.stop_plan(edit self) {
  claim never panics
  claim @game == old @game and @running is none
  claim if old @running is not none { comes_back_to(@phase, @game.board, old @intended) }

  if @running is none { return }
  @running = none
  if @game.turn == :you { @phase = choosing_phase(@game.board, @intended) }
}

pub fn App.can_undo(self) -> Bool { not @past.is_empty() or @running is not none }

// Takes back the user's last move or their whole plan, and whatever the rival has done since.
pub fn App.undo(edit self) {
  claim never panics
  claim @running is none
  claim if (old @running)?.has_moved != false and (old @past).last() is some(kept) {
    @game == kept.game
      and @past.size == (old @past).size - 1
      and comes_back_to(@phase, @game.board, kept.intended)
  } else {
    @game == old @game
  }

  // A plan that hasn't moved yet is still on the turn that it began in.
  if @running?.has_moved != false {
    Snapshot { game, last_deeds, intended } = @past.pop() else return
    (@game, @last_deeds, @intended) = (game, last_deeds, intended)
  }

  (@is_on_autopilot, @running) = (false, none)
  @phase = opening_phase(@game, @skill, @is_on_autopilot, @intended, @running)
}

// A stray key mustn't throw away a game that's under way.
pub fn App.is_under_way(self) -> Bool {
  claim result == (@past.size > 0 and (@game.board.has_room(:you) or @game.board.has_room(:rival)))

  not @past.is_empty() and @phase is not :over
}

pub fn App.can_change_county(self) -> Bool { not @is_under_way() }

// Moves the computer's turn along, or a plan's. An unfolding opens by a row at each beat.
pub fn App.beat(edit self) {
  claim never panics

  // The only move that's made is the one that has been on show.
  claim @game == old @game
    or (old @phase is :watching(player, move, _)
      and is_moved(@game.board, (old @game).board, player, move))
  claim if old @phase is :watching(:rival, _, _) {
    (@intended == old @intended or @running != old @running)
      and comes_back_to(@phase, @game.board, @intended)
  }

  // A plan moves on with each of the user's moves, and stops only if the rival spoils it.
  claim (@game == old @game and @running == old @running)
    or match ((old @game).turn, old @running) {
      (_, none) => @running is none
      (some(:you), some(plan)) => is_one_move_on(self, (old @game).board, plan.rest)
      (_, some(plan)) => stops_only_if_spoiled(self, plan)
    }

  :watching(player, move, beats) = @phase else return
  opening = if move is :unfold(strip) { Int(strip.depth) } else { 1 }
  is_hurried = @is_on_autopilot or not @game.board.has_room(:you)
  pause = if is_hurried { hurried_pause_beats } else { pause_beats }
  if beats < opening + pause {
    @phase = :watching(player, move, beats + 1)
  } else {
    @play(player, move) catch _ { panic("the computer only chooses legal moves") }
  }
}

// The strip that's being previewed as it stands, without a plan's snips, and whose it is.
pub fn App.strip_on_show(self) -> (Player, Strip)? {
  match @phase {
    :aiming(strip) | :snipping(strip, _) => (Player.you, strip)
    :watching(player, :unfold(strip), beats) => {
      (player, Strip { ..strip, depth: Depth(min(beats, strip.depth - 1) + 1) })
    }
    :planning(_, _) | :watching(_, :snip(_), _) | :over => none
  }
}
