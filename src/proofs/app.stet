// Proofs about App that take more than a claim on one of its methods.
part of app

// Undoing a pass brings back all that it changed, however far the rival has got with their reply.
// Nothing calls this. It's here for its claim, which can't make calls that edit an App itself.
pub fn undo_takes_back_a_pass(before: App, beats: Size) -> Bool {
  proved require before.can_pass()
  claim result

  var app = copy before
  app.pass()
  for _ in 0..beats {
    invariant app.running is none and app.past == before.past + [before.snapshot()]

    if app.game.turn == :rival { app.beat() }
  }

  app.undo()
  app.game == before.game
    and app.last_deeds == before.last_deeds
    and app.intended == before.intended
    and app.past == before.past
}
