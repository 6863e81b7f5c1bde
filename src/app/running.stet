// Carrying out a plan, a move on each of the user's turns.
part of app

// Starts to carry out the plan that's on show. Its moves are made by `beat`.
pub fn App.start_plan(edit self) {
  claim never panics
  claim @game == old @game
  claim if old @phase is :planning(_, plan) { @running == Running { rest: plan, has_moved: false } }

  :planning(_, plan) = @phase else return
  @start_turn(@snapshot(), Running { rest: plan, has_moved: false })
}

// What's left of the running plan, once the player has made a move that leads to `board`.
fn App.running_after(self, player: Player, board: Board) -> Running? {
  plan = try @running
  match player {
    :you => Running { rest: try plan.rest.after_first_move(), has_moved: true }
    :rival => if plan.rest.is_spoiled(board) { none } else { plan }
  }
}

// The plan's next move isn't made, even if it's already on show.
pub fn App.stop_plan(edit self) {
  claim never panics
  claim @game == old @game and @running is none
  claim if old @running is not none { comes_back_to(@phase, @game.board, old @intended) }

  if @running is none { return }
  @running = none
  if @game.turn == :you { @phase = choosing_phase(@game.board, @intended) }
}
