// Whose turn it is, when the game ends, and who wins.
import ./board { Board, Player }
import ./geometry { Square, Strip }

// A move that changes the map. The computer only chooses among these, so it can't pass.
pub type Move = unfold(Strip) | snip(Square)

pub type Outcome = won_by(Player) | drawn

pub table opponent(player: Player) -> Player {
  :you   => :rival
  :rival => :you
}

// `turn` is none once the game is over.
pub type Game { pub readonly board: Board, pub readonly turn: Player? }
  // The game is over exactly when neither player could unfold, even after snipping.
  claim (@turn is none) == (not @board.has_room(:you) and not @board.has_room(:rival))

  // Nobody is given a turn that they can't use.
  claim if @turn is some(player) { @board.has_room(player) }

// It's `due`'s turn, unless they have no room left.
fn next_turn(board: Board, due: Player) -> Player? {
  if board.has_room(due) {
    due
  } else if board.has_room(opponent(due)) {
    opponent(due)
  } else {
    none
  }
}

pub fn Game.new(take board: Board, first: Player = :you) -> Game {
  claim result.board == old board
  claim if result.board.has_room(first) { result.turn == first }

  turn = next_turn(board, first)
  Game { board, turn }
}

pub spec fn is_legal(board: Board, player: Player, move: Move) -> Bool {
  match move {
    :unfold(strip) => board.refusal(player, strip) is none
    :snip(hole) => board.at(hole).is_cloth_of(player)
  }
}

// Every move lowers this, and so does a pass, so no game goes on for ever.
pub spec fn Game.most_turns_left(self) -> Int {
  claim result >= 0

  2 * @board.most_moves_left() + Int(@turn == :you)
}

// Makes a move for the player whose turn it is.
pub fn Game.play(edit self, move: Move) {
  require @turn is not none

  // A move is refused only by the board's rules, as they apply to the player on turn.
  claim if old @turn is some(mover) { succeeds == is_legal(old @board, mover, move) }

  // The move that's made is the one that was asked for.
  claim if succeeds and old @turn is some(mover) and move is :unfold(strip) {
    every square: Square {
      if square.is_on_map() {
        source = strip.edge.reflect(square)
        is_covered = (old @board).lifts(mover, strip, source)
        @board.at(square) == (old @board).at(if is_covered { source } else { square })
      }
    }
  }

  claim if succeeds and move is :snip(hole) {
    every square: Square {
      @board.at(square) == if square == hole { :molehill } else { (old @board).at(square) }
    }
  }

  // Whatever the move, it leaves the obstacles and the other player's cloth alone.
  claim if old @turn is some(mover) {
    every square: Square {
      ground = (old @board).at(square)
      if ground != :meadow and not ground.is_cloth_of(mover) { @board.at(square) == ground }
    }
  }

  // An unfolding scores the cloth in its strip, a snip costs 1, and the other's score stands.
  claim if succeeds and old @turn is some(mover) {
    @board.score(mover) - (old @board).score(mover) == match move {
      :unfold(strip) => (old @board).cloth_in(mover, strip)
      :snip(_) => -1
    }
  }

  claim if old @turn is some(mover) {
    @board.score(opponent(mover)) == (old @board).score(opponent(mover))
  }

  // A refused move costs nothing, not even the turn.
  claim if fails { self == old self }

  // A player who has room is never skipped.
  claim if succeeds and old @turn == :you and @board.has_room(:rival) { @turn == :rival }
  claim if succeeds and old @turn == :rival and @board.has_room(:you) { @turn == :you }

  claim if succeeds { @board.most_moves_left() < (old @board).most_moves_left() }
  claim if succeeds { @most_turns_left() < (old self).most_turns_left() }

  player = @turn else panic("the game is over")
  match move {
    :unfold(strip) => @board.unfold(player, strip)
    :snip(hole) => @board.snip(player, hole)
  }

  @turn = next_turn(@board, opponent(player))
}

// A pass needs a rival who can reply. Otherwise the turn would come straight back, and the game
// could go on for ever.
pub fn Game.can_pass(self) -> Bool { @turn == :you and @board.has_room(:rival) }

// Gives the user's turn to the rival.
pub fn Game.pass(edit self) {
  proved require @can_pass()
  claim @board == old @board and @turn == :rival
  claim @most_turns_left() < (old self).most_turns_left()

  @turn = :rival
}

// Returns none while the game is still going.
pub fn Game.outcome(self) -> Outcome? {
  claim (result is none) == (@turn is not none)
  claim if result is :won_by(winner) { @board.score(winner) > @board.score(opponent(winner)) }
  claim if result is :drawn { @board.score(:you) == @board.score(:rival) }

  // Whoever has more cloth on the map never loses or draws.
  claim if result is some(outcome) {
    (yours, theirs) = (@board.cloth_on_map(:you), @board.cloth_on_map(:rival))
    (outcome == :won_by(:you)) == (yours > theirs)
      and (outcome == :won_by(:rival)) == (yours < theirs)
  }

  if @turn is not none { return none }
  lead = @board.score(:you) - @board.score(:rival)
  if lead > 0 { :won_by(:you) } else if lead < 0 { :won_by(:rival) } else { :drawn }
}
