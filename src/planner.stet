// The plans that the user can choose from, and the order that they come in.
import ./board { Board }
import ./geometry { Edge, map_height, map_width }
import ./plans { Plan }

// No plan could snip more than the whole map.
const any_number_of_snips = map_width * map_height

// The same plan, with its snips nearest the edge first, and then in reading order. The computer's
// own plans make both corners first.
pub fn in_playing_order(plan: Plan) -> Plan {
  facing = plan.strip.edge.facing
  snips = plan.snips.sorted_by(hole => (-facing.dx * hole.x - facing.dy * hole.y, hole.y, hole.x))
  Plan { ..plan, snips }
}

// A stretch's plan at each depth that's on offer, thinnest first.
pub fn depths(board: Board, stretch: Edge) -> List<Plan> {
  proved require plans.is_inland(stretch) and plans.is_stretch(board, :you, :open_hem, stretch)

  plans.plans_behind(board, :you, stretch, any_number_of_snips).map(in_playing_order)
}

// A better plan has a lower rank. A loss counts in full, since it's no smaller for being slow.
fn rank(plan: Plan) -> (F64, Int) {
  gain = F64(plan.gain())
  worth = if plan.gain() > 0 { gain / F64(plan.turns()) } else { gain }
  (-worth, plan.turns())
}

// Each of the user's stretches at its best depth, with the best first.
pub fn choices(board: Board) -> List<Plan> {
  plans.stretches(board, :you, :open_hem)
    .filter_map(stretch => depths(board, stretch).min_by(rank))
    .sorted_by(rank)
}
