// Positions for tests, from tidy games to boards that no game would reach.
import random
import ./board { Board, Ground, Player, Shade }
import ./county { County }
import ./game { Game }
import ./geometry { Square, Strip }
import ./model
import ./plans

// Enough to reach the end of most random games.
pub type Moves = Int where 0 <= it <= 120

// Plays up to this many moves, each from one of the computer's plans at random.
pub fn game_after(seed: u16, moves: Int) -> Game {
  var game = Game.new(County.new(seed).board), rng = random.new(seed)
  for _ in 0..moves {
    player = game.turn else break
    plan = rng.choice(plans.all(game.board, player, 2)) else panic("a player with room has a plan")
    game.play(plan.first_move())
  }

  game
}

// Both players unfold for a while, and then snip anywhere on about half of their turns.
pub fn ragged_game_after(seed: u16, moves: Int) -> Game {
  var game = Game.new(County.new(seed).board), rng = random.new(seed)
  tidy_moves = rng.below(40)
  for move in 0..moves {
    player = game.turn else break
    if (move < tidy_moves or rng.chance(0.5)) and unfold_any(edit game, player, edit rng) {
      continue
    }

    hole = rng.choice(cloth_of(game.board, player)) else panic("a player with room has cloth")
    game.play(:snip(hole))
  }

  game
}

// Tries each edge at a random depth. Returns false if all of those are refused.
fn unfold_any(edit game: Game, player: Player, edit rng: random.Rng) -> Bool {
  var edges = model.edges(game.board, player)
  rng.shuffle(edit edges)
  for edge in edges {
    game.play(:unfold(Strip { edge, depth: rng.between(1, 8) })) catch :blocked { continue }
    return true
  }

  false
}

// Each square is drawn by itself, so there are scraps of cloth everywhere, even along the hedge.
// Beyond `span` squares from one corner of the map, it's all pond.
fn scattered(seed: u16, span: Int) -> Board {
  var rng = random.new(seed)
  var bag: List<Ground> = [:steeple, :pond, :molehill]
  bag.grow_by(rng.between(1, 60), :meadow)
  for player in Player.all {
    copies = rng.between(1, 4).pow(2)
    for shade in Shade.all { bag.grow_by(copies, :cloth(player, shade)) }
  }

  corner = Square { x: 25 * rng.below(2), y: 15 * rng.below(2) }
  Board.new(square => {
    is_near = (square.x - corner.x).abs() < span and (square.y - corner.y).abs() < span
    if is_near { bag[rng.below(bag.size)] } else { :pond }
  })
}

type PositionKind = planned | ragged | scattered

// A test that calls this runs once for each kind of position.
pub fn each_position(seed: u16, moves: Moves, scatter_span: Int = 26) -> Game {
  match each(PositionKind.all) {
    :planned => game_after(seed, moves)
    :ragged => ragged_game_after(seed, moves)
    :scattered => Game.new(scattered(seed, scatter_span), first: Player.all[moves % 2])
  }
}

pub fn all_squares() -> List<Square> {
  List.filled_by(26 * 16, index => Square { x: index % 26, y: index / 26 })
}

pub fn cloth_of(board: Board, player: Player) -> List<Square> {
  all_squares().filter(square => board.at(square) is :cloth(owner, _) and owner == player)
}

pub fn squares_that_differ(a: Board, b: Board) -> Set<Square> {
  Set.of(all_squares().filter(square => a.at(square) != b.at(square)))
}
