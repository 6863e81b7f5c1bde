// The computer's choice of move. It only proposes, and the game's own rules check what it plays.
import ./board { Board, Player }
import ./game { Game, opponent }
import ./geometry { Direction, Square, map_height, map_width }
import ./plans { Plan }

pub type Skill =
  | sleepy   // grabs the most cloth that it can see
  | keen     // also tries to fence off meadow
  | cunning  // also plays its best ideas out in its head

const max_snips = 4

// Judging a position is slow, so only this many of the largest plans are judged.
const shortlist_size = 24

// A cunning player tries this many of the best plans, and follows each for this many moves.
const finalist_count = 8
const moves_foreseen = 11

// What a square that's nearer to one blanket is worth, where a covered square is worth 1.
const nearness_weight = 0.6

spec fn are_short(distances: [Int?]) -> Bool {
  every distance in distances { 0 <= (distance else 0) <= map_width * map_height }
}

spec fn squares_reached(distances: [Int?]) -> Int {
  distances.count(distance => distance is not none)
}

// No walk has more steps than there are squares that have been reached.
spec fn is_within_reach(walks: [(Square, Int)], distances: [Int?]) -> Bool {
  every walk in walks {
    walk.0.is_on_map() and 0 <= walk.1 <= squares_reached(distances)
  }
}

// The number of steps across open meadow from the player's cloth to each square, row by row.
fn walking_distances(board: Board, player: Player) -> List<Int?> {
  claim never panics
  claim result.size == map_width * map_height and are_short(result)

  var distances: List<Int?> = List.filled(map_width * map_height, none)
  var queue = Deque<(Square, Int)>()
  for y in 0..map_height {
    for x in 0..map_width {
      if board.at(Square { x, y }).is_cloth_of(player) { queue.push_back((Square { x, y }, 0)) }
    }
  }

  while queue.pop_front() is some((square, steps)) {
    invariant is_within_reach(queue.items(), distances) and are_short(distances)
    decreases queue.size + distances.size - squares_reached(distances)

    // A square only joins the queue when it's first reached.
    spec backlog = queue.size - squares_reached(distances)
    for direction in Direction.all {
      invariant steps <= squares_reached(distances)
      invariant queue.size - squares_reached(distances) == backlog

      next = square.step(direction)
      if board.at(next) is not :meadow { continue }
      edit distance = distances[next.y * map_width + next.x]
      if distance is none {
        distance = steps + 1
        queue.push_back((next, steps + 1))
      }
    }
  }

  distances
}

// The player's lead, with some credit for the open meadow that they're nearer to.
fn outlook(board: Board, player: Player) -> F64 {
  theirs = walking_distances(board, opponent(player))
  var nearer = 0
  for index, ours in walking_distances(board, player) {
    nearer += match (ours, theirs[index]) {
      (some(our_steps), some(their_steps)) => (their_steps - our_steps).sign()
      (some(_), none) => 1
      (none, some(_)) => -1
      (none, none) => 0
    }
  }

  F64(board.score(player) - board.score(opponent(player))) + nearness_weight * F64(nearer)
}

// Whether there's any meadow that both players could walk to.
fn is_contested(board: Board) -> Bool {
  rivals = walking_distances(board, :rival)
  for index, yours in walking_distances(board, :you) {
    if yours is not none and rivals[index] is not none { return true }
  }

  false
}

// The player's plans, with the most squares for each turn first.
fn largest_plans(board: Board, player: Player) -> List<Plan> {
  claim every plan in result { plan.is_sound(board, player) }
  claim result.is_empty() == not board.has_room(player)

  plans.all(board, player, max_snips).sorted_by(plan => -F64(plan.gain()) / F64(plan.turns()))
}

// The improvement is in the player's outlook, for each turn that the plan takes.
data Judged { plan: Plan, improvement: F64 }

// The best comes first.
fn judged_plans(board: Board, player: Player) -> List<Judged> {
  claim every each in result { each.plan.is_sound(board, player) }
  claim result.is_empty() == not board.has_room(player)

  before = outlook(board, player)
  judged = largest_plans(board, player).first_items(shortlist_size).map(plan => {
    after = outlook(plan.board_after(board, player), player)
    Judged { plan, improvement: (after - before) / F64(plan.turns()) }
  })

  judged.sorted_by(each => -each.improvement)
}

fn keen_plan(board: Board, player: Player) -> Plan? {
  if is_contested(board) { return judged_plans(board, player).first()?.plan }

  // Once the race is over, time is free and only cloth counts, so snips are a last resort.
  plans.all(board, player, max_snips).min_by(plan => (plan.snips.size, -plan.covered.size))
}

fn begin(edit game: Game, plan: Plan) {
  proved require game.turn is some(mover) and plan.is_sound(game.board, mover)

  proof plans.a_plan_starts_legally(game.board, game.turn else :you, plan)
  game.play(plan.first_move()) catch _ { panic("a plan only has legal moves") }
}

// The player's outlook if they begin this plan, and both sides then play keenly for a while.
fn foreseen_outlook(board: Board, player: Player, plan: Plan) -> F64 {
  proved require board.has_room(player) and plan.is_sound(board, player)

  var game = Game.new(board, first: player)
  begin(edit game, plan)
  for _ in 0..moves_foreseen {
    mover = game.turn else break
    next = keen_plan(game.board, mover) else panic("a player with room has a plan")
    begin(edit game, next)
  }

  outlook(game.board, player)
}

pub fn choose_plan(board: Board, player: Player, skill: Skill) -> Plan? {
  claim (result is not none) == board.has_room(player)
  claim if result is some(plan) { plan.is_sound(board, player) }
  claim never panics
  claim terminates

  match skill {
    :sleepy if is_contested(board) => largest_plans(board, player).first()
    :cunning if is_contested(board) => {
      judged = judged_plans(board, player)
      judged.first_items(finalist_count)
        .max_by(each => foreseen_outlook(board, player, each.plan))?.plan
    }
    :sleepy | :keen | :cunning => keen_plan(board, player)
  }
}
