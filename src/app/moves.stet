// Making a move, for either player.
part of app

pub fn App.unfold(edit self) {
  claim never panics

  // The strip that's unfolded is the one aimed at. If it's refused, the turn goes on as it was.
  claim if old @phase is :aiming(strip) {
    if (old @game).board.refusal(:you, strip) is none {
      is_unfolded(@game.board, (old @game).board, :you, strip)
    } else {
      @game == old @game and @phase == old @phase
    }
  }

  :aiming(strip) = @phase else return

  // The preview already says why it's refused.
  @play(:you, :unfold(strip)) catch refusal {
    if refusal is not :blocked { panic("the aim is always at an edge") }
  }
}

pub fn App.snip(edit self) {
  claim never panics

  // The square that's cut is the one under the scissors. If it's refused, the turn goes on.
  claim if old @phase is :snipping(strip, hole) {
    if (old @game).board.at(hole).is_cloth_of(:you) {
      is_moved(@game.board, (old @game).board, :you, :snip(hole))
        and @intended == :strip(strip)
        and comes_back_to(@phase, @game.board, @intended)
    } else {
      @game == old @game and @phase == old @phase
    }
  }

  :snipping(_, hole) = @phase else return

  // The headline already says if this isn't the user's cloth.
  @play(:you, :snip(hole)) catch _ {}
}

pub fn App.can_pass(self) -> Bool { @phase is :aiming(_) | :planning(_, _) and @game.can_pass() }

pub fn App.pass(edit self) {
  claim never panics

  // A pass changes no square of the map, and neither score.
  claim @game.board == (old @game).board
  claim every player: Player { @game.board.score(player) == (old @game).board.score(player) }

  claim if old @phase is :aiming(_) | :planning(_, _) and @game.board.has_room(:rival) {
    @game.turn == :rival and @intended == :nothing and @is_under_way()
  } else {
    identical(self, old self)
  }

  // Nobody can pass for ever.
  claim identical(self, old self) or @game.most_turns_left() < (old @game).most_turns_left()

  if not @can_pass() { return }
  @past.push(@snapshot())
  @game.pass()
  @last_deeds[:you] = :passed
  @intended = :nothing
  @phase = opening_phase(@game, @skill, @is_on_autopilot, @intended, @running)
}

fn App.play(edit self, player: Player, move: Move) {
  proved require @game.turn == player
  proved require if player is :you and @running is some(plan) { move == plan.rest.first_move() }
  claim never panics
  claim succeeds == is_legal((old @game).board, player, move)
  claim if fails { identical(self, old self) }
  claim if succeeds { is_moved(@game.board, (old @game).board, player, move) }

  // Only the user's moves are kept for undo, and of a plan's moves, only the first.
  claim if player is :rival or (old @running)?.has_moved == true {
    @past == old @past
  } else if succeeds {
    @past.size == (old @past).size + 1 and @past.last()?.game == old @game
  }

  claim if player is :rival and @running == old @running { @intended == old @intended }
  claim if succeeds and old @phase is :snipping(strip, _) { @intended == :strip(strip) }
  claim if succeeds { comes_back_to(@phase, @game.board, @intended) }
  claim if succeeds {
    match (player, old @running) {
      (_, none) => @running is none
      (:you, some(plan)) => is_one_move_on(self, (old @game).board, plan.rest)
      (:rival, some(plan)) => stops_only_if_spoiled(self, plan)
    }
  }

  before = @snapshot()
  score_before = @game.board.score(player)
  @game.play(move)
  match (player, copy @running) {
    (:you, none) => {
      @past.push(before)
      @intended = if @phase is :snipping(strip, _) { :strip(strip) } else { :nothing }
    }
    (:you, some(plan)) => {
      if not plan.has_moved { @past.push(before) }
      @intended = if move is :snip(_) { :strip(plan.rest.strip) } else { :nothing }
      @running = plan.rest.after_first_move().map(rest => Running { rest, has_moved: true })
      if @running is some(next) {
        proof plans.a_snip_leaves_the_rest_sound(
          before.game.board, @game.board, :you, plan.rest, next.rest,
        )
      } else {
        proof plans.the_unfolding_covers_as_planned(before.game.board, :you, plan.rest)
      }
    }
    (:rival, some(plan)) if plan.rest.is_spoiled(@game.board) => {
      (@intended, @running) = (:spoiled_plan, none)
    }
    (:rival, some(plan)) => {
      proof plans.an_unspoiled_plan_stays_sound(before.game.board, @game.board, :you, plan.rest)
    }
    (:rival, none) => {}
  }

  @last_deeds[player] = match move {
    :unfold(strip) => {
      middle = aim.middle_of_new_cloth(before.game.board, player, strip)
      :unfolded(@game.board.score(player) - score_before, @county.parish_at(middle))
    }
    :snip(hole) => :snipped(@county.parish_at(hole))
  }

  @phase = opening_phase(@game, @skill, @is_on_autopilot, @intended, @running)
}
