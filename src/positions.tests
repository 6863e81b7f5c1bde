// Positions from real games, for tests.
import random
import ./board { Board, Player }
import ./county { County }
import ./game { Game }
import ./geometry { Square }
import ./plans

// Enough to reach the end of most random games.
pub type Moves = Int where 0 <= it <= 120

// Plays up to this many moves at random.
pub fn game_after(seed: u16, moves: Int) -> Game {
  var game = Game.new(County.new(seed).board), rng = random.new(seed)
  for _ in 0..moves {
    player = game.turn else break
    plan = rng.choice(plans.all(game.board, player, 2)) else panic("a player with room has a plan")
    game.play(plan.first_move())
  }

  game
}

pub fn squares_that_differ(a: Board, b: Board) -> Set<Square> {
  var squares = Set<Square>()
  for y in 0..16 {
    for x in 0..26 {
      if a.at(Square { x, y }) != b.at(Square { x, y }) { squares.add(Square { x, y }) }
    }
  }

  squares
}
