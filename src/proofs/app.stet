// Proofs about App that take more than a claim on one of its methods.
part of app

// Undoing a pass brings back all that it changed, however far the rival has got with their reply.
// Nothing calls this. It's here for its claim, which can't make calls that edit an App itself.
pub fn undo_takes_back_a_pass(before: App, beats: Size) -> Bool {
  proved require before.can_pass()
  claim result

  var app = copy before
  app.pass()
  for _ in 0..beats {
    invariant app.running is none and app.past == before.past + [before.snapshot()]

    if app.game.turn == :rival { app.beat() }
  }

  app.undo()
  app.game == before.game
    and app.last_deeds == before.last_deeds
    and app.intended == before.intended
    and app.past == before.past
}

// After any legal move, what's left of a running plan can still be finished as it was shown, and
// its unfolding covers just what it lists.
proof fn a_running_plan_keeps_up(app: App, player: Player, move: Move, after: Board) {
  require is_legal(app.game.board, player, move) and is_moved(after, app.game.board, player, move)
  require if player is :you and app.running is some(plan) { move == plan.rest.first_move() }
  claim can_go_on(app.running_after(player, after), after)
  claim if player is :you and app.running is some(plan) and plan.rest.snips.is_empty() {
    app.game.board.cloth_in(:you, plan.rest.strip) == plan.rest.covered.size
      and every square: Square {
        if plan.rest.covered.has(square) {
          after.at(square).is_cloth_of(:you)
        } else {
          after.at(square) == app.game.board.at(square)
        }
      }
  }

  before = app.game.board
  match (player, app.running, app.running_after(player, after)) {
    (:you, some(plan), some(next)) => {
      plans.a_snip_leaves_the_rest_sound(before, after, :you, plan.rest, next.rest)
    }
    (:you, some(plan), none) => plans.the_unfolding_covers_as_planned(before, :you, plan.rest)
    (:rival, some(plan), some(_)) =>
      plans.an_unspoiled_plan_stays_sound(before, after, :you, plan.rest)
    (:rival, some(_), none) | (_, none, _) => {}
  }
}
