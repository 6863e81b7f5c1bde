// Looking for a move: at strips, at plans and with the scissors. None of this changes the game.
part of app

// One place on or back in a list.
pub type Steps = Int where -1 <= it <= 1

pub fn App.choices(self) -> List<Strip> { aim.choices(@game.board, :you) }
pub fn App.plan_choices(self) -> List<Plan> { planner.choices(@game.board) }

// The place in a list that's `steps` on from the present one, or the first if there's no present
// one.
fn next_place(present: Size?, steps: Steps, size: Size) -> Size {
  proved require size > 0

  (present.map(index => index + steps) else 0).floor_mod(size)
}

fn App.cycle(edit self, choices: [Strip], steps: Steps) {
  proved require every choice in choices { aim.can_aim_at(@game.board, :you, choice) }

  :aiming(strip) = @phase else return
  if choices.is_empty() { return }
  present = choices.find_where(choice => choice.edge == strip.edge)
  @phase = :aiming(choices[next_place(present, steps, choices.size)])
}

pub fn App.step_through_edges(edit self, steps: Steps) {
  claim never panics
  claim @game == old @game

  @cycle(@choices(), steps)
}

// Aims at the next edge that faces this way, if there is one.
pub fn App.face(edit self, direction: Direction) {
  claim never panics
  claim @game == old @game

  @cycle(@choices().filter(choice => choice.edge.facing == direction), 1)
}

// Makes the strip deeper, or thinner if `steps` is negative, as far as there's cloth.
pub fn App.deepen(edit self, steps: Steps) {
  claim never panics
  claim @game == old @game

  :aiming(strip) = @phase else return
  strips = aim.strips_behind(@game.board, :you, strip.edge)
  index = strips.find(strip) else panic("the aim is always one of its edge's strips")
  if strips.get(index + steps) is some(next) { @phase = :aiming(next) }
}

// Aims at the unfolding that the computer would make, or shows its whole plan if it would snip.
pub fn App.hint(edit self) {
  claim never panics
  claim identical(self, App { ..old self, phase: @phase })

  // Either the unfolding needs no snip, or it's shown as a plan, which lists all that it needs.
  claim if old @phase is :aiming(aimed) {
    match @phase {
      :aiming(strip) => @game.board.refusal(:you, strip) is none
      :planning(kept, _) => kept == aimed
      else => false
    }
  }

  :aiming(aimed) = @phase else return
  plan = computer_plan(@game.board, :you, @skill)
  @phase = match plan.first_move() {
    :unfold(strip) => :aiming(strip)
    :snip(_) => :planning(aimed, planner.in_playing_order(plan))
  }
}

pub fn App.show_plans(edit self) {
  claim never panics
  claim identical(self, App { ..old self, phase: @phase })
  claim if old @phase is :aiming(strip) { @phase is :planning(kept, _) and kept == strip }

  if @phase is :aiming(strip) { @phase = :planning(strip, best_plan(@game.board)) }
}

pub fn App.leave_plans(edit self) {
  claim never panics
  claim identical(self, App { ..old self, phase: @phase })
  claim if old @phase is :planning(strip, _) { @phase == :aiming(strip) }

  if @phase is :planning(strip, _) { @phase = :aiming(strip) }
}

fn App.cycle_plans(edit self, choices: [Plan], steps: Steps) {
  proved require every choice in choices { choice.is_sound(@game.board, :you) }

  :planning(strip, plan) = @phase else return
  if choices.is_empty() { return }
  present = choices.find_where(choice => choice.strip.edge == plan.strip.edge)
  @phase = :planning(strip, choices[next_place(present, steps, choices.size)])
}

pub fn App.step_through_plans(edit self, steps: Steps) {
  claim never panics
  claim @has_only_looked(old self)

  @cycle_plans(@plan_choices(), steps)
}

// Shows the next plan that faces this way, if there is one.
pub fn App.face_plan(edit self, direction: Direction) {
  claim never panics
  claim @has_only_looked(old self)

  @cycle_plans(@plan_choices().filter(choice => choice.strip.edge.facing == direction), 1)
}

// Shows the same stretch at the next depth on offer, or the one before if `steps` is negative.
pub fn App.deepen_plan(edit self, steps: Steps) {
  claim never panics
  claim @has_only_looked(old self)

  :planning(strip, plan) = @phase else return
  ahead = planner.depths(@game.board, plan.strip.edge)
    .filter(other => steps * other.strip.depth > steps * plan.strip.depth)
  if ahead.min_by(other => steps * other.strip.depth) is some(next) {
    @phase = :planning(strip, next)
  }
}

// Shows the whole plan that the computer would choose.
pub fn App.hint_plan(edit self) {
  claim never panics
  claim @has_only_looked(old self)

  :planning(strip, _) = @phase else return
  @phase = :planning(strip, planner.in_playing_order(computer_plan(@game.board, :you, @skill)))
}

// The scissors start on the first square that's in the strip's way, or else in its middle.
pub fn App.pick_up_scissors(edit self) {
  claim never panics
  claim @game == old @game

  :aiming(strip) = @phase else return
  aim.Preview { clear, snags } = aim.preview(@game.board, :you, strip)
  @phase = :snipping(strip, snags.first() else clear[clear.size / 2])
}

pub fn App.put_down_scissors(edit self) {
  claim never panics
  claim @game == old @game
  claim if old @phase is :snipping(strip, _) { @phase == :aiming(strip) }

  if @phase is :snipping(strip, _) { @phase = :aiming(strip) }
}

pub fn App.move_scissors(edit self, direction: Direction) {
  claim never panics
  claim @game == old @game

  :snipping(strip, square) = @phase else return
  if square.step(direction).is_on_map() { @phase = :snipping(strip, square.step(direction)) }
}
