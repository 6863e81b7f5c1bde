// Carrying out a plan, a move on each of the user's turns.
part of app

// Starts to carry out the plan that's on show. Its moves are made by `beat`.
pub fn App.start_plan(edit self) {
  claim never panics
  claim @game == old @game
  claim if old @phase is :planning(_, plan) { @running == Running { rest: plan, has_moved: false } }

  :planning(_, plan) = @phase else return
  @running = Running { rest: plan, has_moved: false }
  @phase = opening_phase(@game, @skill, @is_on_autopilot, @intended, @running)
}

// The plan's next move isn't made, even if it's already on show.
pub fn App.stop_plan(edit self) {
  claim never panics
  claim @game == old @game and @running is none
  claim if old @running is not none { comes_back_to(@phase, @game.board, old @intended) }

  if @running is none { return }
  @running = none
  if @game.turn == :you { @phase = choosing_phase(@game.board, @intended) }
}
