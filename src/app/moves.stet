// Making a move, for either player.
part of app

pub fn App.unfold(edit self) {
  claim never panics

  // The strip that's unfolded is the one aimed at. If it's refused, the turn goes on as it was.
  claim if old @phase is :aiming(strip) {
    if (old @game).board.refusal(:you, strip) is none {
      is_unfolded(@game.board, (old @game).board, :you, strip)
    } else {
      @game == old @game and @phase == old @phase
    }
  }

  :aiming(strip) = @phase else return

  // The preview already says why it's refused.
  @play(:you, :unfold(strip)) catch refusal {
    if refusal is not :blocked { panic("the aim is always at an edge") }
  }
}

pub fn App.snip(edit self) {
  claim never panics

  // The square that's cut is the one under the scissors. If it's refused, the turn goes on.
  claim if old @phase is :snipping(strip, hole) {
    if (old @game).board.at(hole).is_cloth_of(:you) {
      is_moved(@game.board, (old @game).board, :you, :snip(hole))
        and @intended == :strip(strip)
        and comes_back_to(@phase, @game.board, @intended)
    } else {
      @game == old @game and @phase == old @phase
    }
  }

  :snipping(_, hole) = @phase else return

  // The headline already says if this isn't the user's cloth.
  @play(:you, :snip(hole)) catch _ {}
}

pub fn App.can_pass(self) -> Bool { @phase is :aiming(_) | :planning(_, _) and @game.can_pass() }

pub fn App.pass(edit self) {
  claim never panics

  // A pass changes no square of the map, and so neither score.
  claim @game.board == (old @game).board

  claim if old @phase is :aiming(_) | :planning(_, _) and @game.board.has_room(:rival) {
    @game.turn == :rival and @intended == :nothing and @is_under_way()
  } else {
    identical(self, old self)
  }

  // Nobody can pass for ever.
  claim identical(self, old self) or @game.most_turns_left() < (old @game).most_turns_left()

  if not @can_pass() { return }
  var next = Snapshot { ..@snapshot(), intended: :nothing }
  next.game.pass()
  @end_turn(:you, :passed, next, running: none)
}

fn App.play(edit self, player: Player, move: Move) {
  proved require @game.turn == player
  proved require if player is :you and @running is some(plan) { move == plan.rest.first_move() }
  claim never panics
  claim succeeds == is_legal((old @game).board, player, move)
  claim if fails { identical(self, old self) }
  claim if succeeds { is_moved(@game.board, (old @game).board, player, move) }

  // Only the user's moves are kept for undo, and of a plan's moves, only the first.
  claim if player is :rival or (old @running)?.has_moved == true {
    @past == old @past
  } else if succeeds {
    @past.size == (old @past).size + 1 and @past.last()?.game == old @game
  }

  claim if player is :rival and @running == old @running { @intended == old @intended }
  claim if succeeds and old @phase is :snipping(strip, _) { @intended == :strip(strip) }
  claim if succeeds { comes_back_to(@phase, @game.board, @intended) }
  claim if succeeds {
    match (player, old @running) {
      (_, none) => @running is none
      (:you, some(plan)) => is_one_move_on(self, (old @game).board, plan.rest)
      (:rival, some(plan)) => stops_only_if_spoiled(self, plan)
    }
  }

  var next = @snapshot()
  next.game.play(move)
  proof a_running_plan_keeps_up(self, player, move, next.game.board)
  running = @running_after(player, next.game.board)
  next.intended = @intent_after(player, move, running)
  @end_turn(player, @deed_of(player, move, next.game.board), next, running)
}

// What a move leaves for the user's next turn. `running` is what it has left of their plan.
fn App.intent_after(self, player: Player, move: Move, running: Running?) -> Intent {
  match (player, @running) {
    (:you, none) => if @phase is :snipping(strip, _) { :strip(strip) } else { :nothing }
    (:you, some(plan)) => if move is :snip(_) { :strip(plan.rest.strip) } else { :nothing }
    (:rival, some(_)) if running is none => :spoiled_plan
    (:rival, _) => @intended
  }
}

// How to report a move that leads to `board`.
fn App.deed_of(self, player: Player, move: Move, board: Board) -> Deed {
  proved require is_legal(@game.board, player, move)

  match move {
    :unfold(strip) => {
      middle = aim.middle_of_new_cloth(@game.board, player, strip)
      :unfolded(board.score(player) - @game.board.score(player), @county.parish_at(middle))
    }
    :snip(hole) => :snipped(@county.parish_at(hole))
  }
}

// Every move ends here, and so does a pass.
fn App.end_turn(
  edit self,
  player: Player,
  take deed: Deed,
  take next: Snapshot,
  take running: Running?,
) {
  proved require can_go_on(running, next.game.board)
  proved require player is :you or running is none or running == @running

  if player is :you { @save_for_undo() }
  next.last_deeds[player] = deed
  @start_turn(next, running)
}
