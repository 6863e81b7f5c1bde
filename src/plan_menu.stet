// The plans that the user can choose from, and the order that they come in. `plans` finds them, for
// this menu and for the computer.
import ./board { Board }
import ./geometry { Edge, map_height, map_width }
import ./hem
import ./plans { Plan }

// No plan could snip more than the whole map.
const any_number_of_snips = map_width * map_height

// The same plan, with its snips nearest the edge first, and then in reading order. The computer's
// own plans make both corners first.
pub fn in_playing_order(plan: Plan) -> Plan {
  claim result.strip == plan.strip and result.covered == plan.covered
  claim is_permutation(result.snips, plan.snips)

  facing = plan.strip.edge.facing
  snips = plan.snips.sorted_by(hole => (-facing.dx * hole.x - facing.dy * hole.y, hole.y, hole.x))
  Plan { ..plan, snips }
}

// A stretch's plan at each depth that's on offer, thinnest first.
pub fn depths(board: Board, stretch: Edge) -> List<Plan> {
  proved require plans.is_stretch(board, :you, stretch)
  claim every plan in result { plan.strip.edge == stretch and plan.is_sound(board, :you) }
  claim not result.is_empty()

  plans.plans_behind(board, :you, stretch, any_number_of_snips).map(in_playing_order)
}

// A better plan has a lower rank. A loss counts in full, since it's no smaller for being slow.
fn rank(plan: Plan) -> (F64, Int) {
  gain = F64(plan.gain())
  worth = if plan.gain() > 0 { gain / F64(plan.turns()) } else { gain }
  (-worth, plan.turns())
}

fn at_best_depth(board: Board, stretch: Edge) -> Plan {
  proved require plans.is_stretch(board, :you, stretch)
  claim result.strip.edge == stretch and result.is_sound(board, :you)

  depths(board, stretch).min_by(rank) else panic("a stretch's first row covers something")
}

// Each of the user's stretches at its best depth, with the best first.
pub fn choices(board: Board) -> List<Plan> {
  claim never panics
  claim every plan in result { plan.is_sound(board, :you) }
  claim every edge: Edge {
    if plans.is_stretch(board, :you, edge) {
      any plan in result { plan.strip.edge == edge }
    }
  }

  claim if board.has_room(:you) { not result.is_empty() }

  proof hem.room_means_a_run(board, :you, :open_hem)
  plans.stretches(board, :you).map(stretch => at_best_depth(board, stretch)).sorted_by(rank)
}
