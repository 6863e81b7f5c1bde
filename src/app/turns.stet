// How a turn starts.
part of app

// Takes the game to `state`, and starts whichever turn is due there. App's claims tie the game, the
// plan and the phase to each other, so all three change in this one call.
fn App.start_turn(edit self, take state: Snapshot, take running: Running?) {
  proved require can_go_on(running, state.game.board)
  proved require if running?.has_moved == true { @past.size > 0 }

  Snapshot { game, last_deeds, intended } = take state
  (@game, @last_deeds, @intended, @running) = (game, last_deeds, intended, running)
  @phase = starting_phase(@game, @skill, @is_on_autopilot, @intended, @running)
}

fn starting_phase(
  game: Game,
  skill: Skill,
  is_on_autopilot: Bool,
  intended: Intent,
  running: Running?,
) -> Phase {
  proved require can_go_on(running, game.board)
  claim suits(result, game) and comes_back_to(result, game.board, intended)
  claim keeps_to(running, result, game)

  match game.turn {
    none => :over
    some(:you) if running is some(plan) => {
      proof plans.a_plan_starts_legally(game.board, :you, plan.rest)
      :watching(:you, plan.rest.first_move(), 0)
    }
    some(:you) if not is_on_autopilot => choosing_phase(game.board, intended)
    some(player) => :watching(player, computer_plan(game.board, player, skill).first_move(), 0)
  }
}

// How a turn starts when the user has a move to choose.
fn choosing_phase(board: Board, intended: Intent) -> Phase {
  proved require board.has_room(:you)

  if intended is :strip(wanted) and aim.nearest(board, :you, wanted) is some(near) {
    return :aiming(near)
  }

  largest = largest_aim(board)
  is_stuck = board.refusal(:you, largest) is not none
  if is_stuck or intended is :spoiled_plan {
    :planning(largest, best_plan(board))
  } else {
    :aiming(largest)
  }
}

// The largest unfolding, or the first edge if none fits.
fn largest_aim(board: Board) -> Strip {
  proved require board.has_room(:you)
  claim aim.can_aim_at(board, :you, result)

  aim.choices(board, :you).first() else panic("a player with room has an edge")
}

fn best_plan(board: Board) -> Plan {
  proved require board.has_room(:you)
  claim result.is_sound(board, :you)

  plan_menu.choices(board).first() else panic("a player with room has a plan")
}

// What the computer would do. It plays the user's side keenly, whatever the rival's skill.
fn computer_plan(board: Board, player: Player, rival_skill: Skill) -> Plan {
  proved require board.has_room(player)
  claim result.is_sound(board, player) and is_legal(board, player, result.first_move())

  skill: Skill = if player is :rival { rival_skill } else { :keen }
  plan = rival.choose_plan(board, player, skill) else panic("a player with room has a plan")
  proof plans.a_plan_starts_legally(board, player, plan)
  plan
}

pub fn App.set_autopilot(edit self, is_on: Bool) {
  claim never panics
  claim @game == old @game

  @is_on_autopilot = is_on
  if @game.turn == :you { @start_turn(@snapshot(), @running) }
}
