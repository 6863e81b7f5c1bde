// The terms that App's claims are written in. None of this runs.
part of app

// The user only ever aims at, or snips for, a strip that's on offer, and the computer only shows a
// legal move.
spec fn suits(phase: Phase, position: Game) -> Bool {
  match phase {
    :aiming(strip) => position.turn == :you and aim.can_aim_at(position.board, :you, strip)
    :snipping(strip, hole) =>
      position.turn == :you and aim.can_aim_at(position.board, :you, strip) and hole.is_on_map()
    :planning(strip, plan) => position.turn == :you
      and aim.can_aim_at(position.board, :you, strip)
      and plan.is_sound(position.board, :you)
    :watching(player, move, beats) =>
      position.turn == player and is_legal(position.board, player, move) and beats >= 0
    :over => position.turn is none
  }
}

// A plan only runs for as long as it can be finished as it was shown.
spec fn can_go_on(running: Running?, board: Board) -> Bool {
  plan = running else return true
  plan.rest.is_sound(board, :you)
}

// While a plan runs, each of the user's turns shows its next move.
spec fn keeps_to(running: Running?, phase: Phase, position: Game) -> Bool {
  (some(plan), some(:you)) = (running, position.turn) else return true
  phase is :watching(:you, move, _) and move == plan.rest.first_move()
}

// If the user is choosing a move, and the strip that they snipped for is on offer, they aim at it.
spec fn comes_back_to(phase: Phase, board: Board, intended: Intent) -> Bool {
  (:aiming(_) | :planning(_, _), :strip(wanted)) = (phase, intended) else return true
  phase == :aiming(wanted) or not aim.can_aim_at(board, :you, wanted)
}

// Whether the phases differ only in which strip is aimed at, or only in which plan is on show.
spec fn is_another_look(after: Phase, before: Phase) -> Bool {
  match before {
    :aiming(_) => after is :aiming(_)
    :planning(strip, _) => after is :planning(kept, _) and kept == strip
    else => after == before
  }
}

spec fn App.can_turn_to(self, phase: Phase) -> Bool {
  suits(phase, @game) and is_another_look(phase, @phase)
}

// Whether nothing has changed but what's on show. Among the plans, not even the aim has.
spec fn App.has_only_looked(self, before: App) -> Bool {
  identical(self, App { ..before, phase: @phase }) and is_another_look(@phase, before.phase)
}

// Whether the two differ in nothing but whether the user is being asked about quitting.
pub spec fn App.is_same_but_for_question(self, other: App) -> Bool {
  identical(self, App { ..other, is_confirming_quit: @is_confirming_quit })
}

// Whether `after` is `before` with a mirror image of the player's cloth in the strip.
spec fn is_unfolded(after: Board, before: Board, player: Player, strip: Strip) -> Bool {
  every square: Square {
    if square.is_on_map() {
      source = strip.edge.reflect(square)
      after.at(square)
        == before.at(if before.lifts(player, strip, source) { source } else { square })
    }
  }
}

// Whether `after` is `before` with this move made, and no other.
spec fn is_moved(after: Board, before: Board, player: Player, move: Move) -> Bool {
  match move {
    :unfold(strip) => is_unfolded(after, before, player, strip)
    :snip(hole) => every square: Square {
      after.at(square) == if square == hole { :molehill } else { before.at(square) }
    }
  }
}

// Whether the user has made the plan's next move. Each snip costs 1 and is crossed off, and then
// the unfolding covers just the squares that were shown. So the gain and the turns are as stated.
spec fn is_one_move_on(after: App, before: Board, plan: Plan) -> Bool {
  board = after.game.board
  gain = board.score(:you) - before.score(:you)
  if plan.snips.first() is some(hole) {
    Running { rest, has_moved } = after.running else return false
    is_moved(board, before, :you, :snip(hole))
      and gain == -1
      and has_moved
      and rest.snips == plan.snips[1..]
      and rest.strip == plan.strip
      and rest.covered == plan.covered
      and after.intended == :strip(plan.strip)
  } else {
    gain == plan.covered.size and after.running is none and every square: Square {
      if plan.covered.has(square) {
        board.at(square).is_cloth_of(:you)
      } else {
        board.at(square) == before.at(square)
      }
    }
  }
}

// Whether the plan has stopped if one of its squares is taken, and is otherwise just as it was.
spec fn stops_only_if_spoiled(after: App, plan: Running) -> Bool {
  if every square in plan.rest.covered { after.game.board.at(square) == :meadow } {
    after.running == plan
  } else {
    after.running is none and after.intended == :spoiled_plan
  }
}
