// Taking moves back.
part of app

fn App.snapshot(self) -> Snapshot {
  Snapshot { game: @game, last_deeds: @last_deeds, intended: @intended }
}

// A whole plan is undone at once, so only its first move is saved.
fn App.save_for_undo(edit self) {
  if @running is some(plan) and plan.has_moved { return }
  @past.push(@snapshot())
}

pub fn App.can_undo(self) -> Bool { not @past.is_empty() or @running is not none }

// Takes back the user's last move or their whole plan, and whatever the rival has done since.
pub fn App.undo(edit self) {
  claim never panics
  claim @running is none
  claim if old @running is none | some(Running { has_moved: true, .. })
      and (old @past).last() is some(kept) {
    @game == kept.game
      and @past.size == (old @past).size - 1
      and comes_back_to(@phase, @game.board, kept.intended)
  } else {
    @game == old @game
  }

  state = match @running.take() {
    // A plan that hasn't moved yet is still on the turn that it began in, so it's only called off.
    some(plan) if not plan.has_moved => @snapshot()
    some(_) => @past.pop() else panic("a plan's first move is saved")
    none => @past.pop() else return
  }

  @is_on_autopilot = false
  @start_turn(state, running: none)
}
