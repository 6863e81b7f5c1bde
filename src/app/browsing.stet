// Looking for a move: at strips, at plans and with the scissors. None of this changes the game.
part of app

// One place on or back in a list.
pub type Steps = Int where -1 <= it <= 1

// An aim or a plan that the user can turn to, with the phase that shows it.
data Candidate { strip: Strip, phase: Phase }

fn aiming_at(strip: Strip) -> Candidate { Candidate { strip, phase: :aiming(strip) } }

fn looking_at(plan: Plan, aimed: Strip) -> Candidate {
  Candidate { strip: plan.strip, phase: :planning(aimed, plan) }
}

pub fn App.choices(self) -> List<Strip> { aim.choices(@game.board, :you) }
pub fn App.plan_choices(self) -> List<Plan> { plan_menu.choices(@game.board) }

// Aims and plans are browsed in the same way, and differ only in this list and the next. This one
// has each edge, or each stretch, at its best depth.
fn App.each_edge(self) -> List<Candidate> {
  claim every candidate in result { @can_turn_to(candidate.phase) }

  match @phase {
    :aiming(_) => @choices().map(aiming_at)
    :planning(aimed, _) => @plan_choices().map(plan => looking_at(plan, aimed))
    :snipping(_, _) | :watching(_, _, _) | :over => []
  }
}

// The edge or the stretch that's on show, at each depth that's on offer.
fn App.each_depth(self) -> List<Candidate> {
  claim every candidate in result { @can_turn_to(candidate.phase) }

  match @phase {
    :aiming(strip) => aim.strips_behind(@game.board, :you, strip.edge).map(aiming_at)
    :planning(aimed, shown) => {
      plan_menu.depths(@game.board, shown.strip.edge).map(plan => looking_at(plan, aimed))
    }
    :snipping(_, _) | :watching(_, _, _) | :over => []
  }
}

fn App.browsed_strip(self) -> Strip? {
  if @phase is :aiming(strip) | :planning(_, Plan { strip, .. }) { strip } else { none }
}

// Goes `steps` on from the edge that's on show, or to the first candidate if that isn't among them.
fn App.cycle(edit self, candidates: [Candidate], steps: Steps) {
  proved require every candidate in candidates { @can_turn_to(candidate.phase) }

  shown = @browsed_strip() else return
  if candidates.is_empty() { return }
  present = candidates.find_where(candidate => candidate.strip.edge == shown.edge)
  next = present.map(index => index + steps) else 0
  @phase = candidates[next.floor_mod(candidates.size)].phase
}

pub fn App.step_through_edges(edit self, steps: Steps) {
  claim never panics
  claim @has_only_looked(old self)

  @cycle(@each_edge(), steps)
}

// Shows the next edge or plan that faces this way, if there is one.
pub fn App.face(edit self, direction: Direction) {
  claim never panics
  claim @has_only_looked(old self)

  @cycle(@each_edge().filter(candidate => candidate.strip.edge.facing == direction), 1)
}

// Shows the next depth that's on offer, or the one before if `steps` is negative.
pub fn App.deepen(edit self, steps: Steps) {
  claim never panics
  claim @has_only_looked(old self)

  shown = @browsed_strip() else return
  ahead = @each_depth().filter(candidate => steps * candidate.strip.depth > steps * shown.depth)
  if ahead.min_by(candidate => steps * candidate.strip.depth) is some(next) { @phase = next.phase }
}

// Shows the whole plan that the computer would choose. If the user is aiming and it needs no snip,
// they just aim at it.
pub fn App.hint(edit self) {
  claim never panics
  claim identical(self, App { ..old self, phase: @phase })
  claim if old @phase is not :aiming(_) { @has_only_looked(old self) }

  // Either the unfolding needs no snip, or it's shown as a plan, which lists all that it needs.
  claim if old @phase is :aiming(aimed) {
    match @phase {
      :aiming(strip) => @game.board.refusal(:you, strip) is none
      :planning(kept, _) => kept == aimed
      else => false
    }
  }

  :aiming(aimed) | :planning(aimed, _) = @phase else return
  plan = computer_plan(@game.board, :you, @skill)
  @phase = if @phase is :aiming(_) and plan.snips.is_empty() {
    :aiming(plan.strip)
  } else {
    :planning(aimed, plan_menu.in_playing_order(plan))
  }
}

pub fn App.show_plans(edit self) {
  claim never panics
  claim identical(self, App { ..old self, phase: @phase })
  claim if old @phase is :aiming(strip) { @phase is :planning(kept, _) and kept == strip }

  if @phase is :aiming(strip) { @phase = :planning(strip, best_plan(@game.board)) }
}

pub fn App.leave_plans(edit self) {
  claim never panics
  claim identical(self, App { ..old self, phase: @phase })
  claim if old @phase is :planning(strip, _) { @phase == :aiming(strip) }

  if @phase is :planning(strip, _) { @phase = :aiming(strip) }
}

// The scissors are for the aim, even if a plan is on show. They start on the first square that's in
// its way, or else in its middle.
pub fn App.pick_up_scissors(edit self) {
  claim never panics
  claim @game == old @game

  :aiming(strip) | :planning(strip, _) = @phase else return
  aim.Preview { clear, snags } = aim.preview(@game.board, :you, strip)
  @phase = :snipping(strip, snags.first() else clear[clear.size / 2])
}

pub fn App.put_down_scissors(edit self) {
  claim never panics
  claim @game == old @game
  claim if old @phase is :snipping(strip, _) { @phase == :aiming(strip) }

  if @phase is :snipping(strip, _) { @phase = :aiming(strip) }
}

pub fn App.move_scissors(edit self, direction: Direction) {
  claim never panics
  claim @game == old @game

  :snipping(strip, square) = @phase else return
  if square.step(direction).is_on_map() { @phase = :snipping(strip, square.step(direction)) }
}
