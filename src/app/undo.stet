// Taking moves back.
part of app

fn App.snapshot(self) -> Snapshot {
  Snapshot { game: @game, last_deeds: @last_deeds, intended: @intended }
}

pub fn App.can_undo(self) -> Bool { not @past.is_empty() or @running is not none }

// Takes back the user's last move or their whole plan, and whatever the rival has done since.
pub fn App.undo(edit self) {
  claim never panics
  claim @running is none
  claim if (old @running)?.has_moved != false and (old @past).last() is some(kept) {
    @game == kept.game
      and @past.size == (old @past).size - 1
      and comes_back_to(@phase, @game.board, kept.intended)
  } else {
    @game == old @game
  }

  // A plan that hasn't moved yet is still on the turn that it began in.
  if @running?.has_moved != false {
    Snapshot { game, last_deeds, intended } = @past.pop() else return
    (@game, @last_deeds, @intended) = (game, last_deeds, intended)
  }

  (@is_on_autopilot, @running) = (false, none)
  @phase = opening_phase(@game, @skill, @is_on_autopilot, @intended, @running)
}
