// Positions from real games, and a slow model of unfolding, for tests.
import random
import ./board { Board, Player }
import ./county { County }
import ./game { Game }
import ./geometry { Direction, Edge, Square, Strip }
import ./plans

// Enough to reach the end of most random games.
pub type Moves = Int where 0 <= it <= 120

// Plays up to this many moves at random.
pub fn game_after(seed: u16, moves: Int) -> Game {
  var game = Game.new(County.new(seed).board), rng = random.new(seed)
  for _ in 0..moves {
    player = game.turn else break
    plan = rng.choice(plans.all(game.board, player, 2)) else panic("a player with room has a plan")
    game.play(plan.first_move())
  }

  game
}

// Every board that one unfolding leads to, found by asking the board about every strip there is.
pub fn every_unfolding(board: Board, player: Player) -> Set<Board> {
  var results = Set<Board>()
  for facing in Direction.all {
    for line in 0..=26 {
      for first in 0..26 {
        for last in first..26 {
          edge = Edge { facing, line, first, last }
          if not board.has_edge(player, edge) { continue }
          for depth in 1..=26 {
            var after = copy board

            // A deeper strip includes this one, so it would be refused too.
            after.unfold(player, Strip { edge, depth }) catch _ { break }
            results.add(after)
          }
        }
      }
    }
  }

  results
}

pub fn squares_that_differ(a: Board, b: Board) -> Set<Square> {
  var squares = Set<Square>()
  for y in 0..16 {
    for x in 0..26 {
      if a.at(Square { x, y }) != b.at(Square { x, y }) { squares.add(Square { x, y }) }
    }
  }

  squares
}
