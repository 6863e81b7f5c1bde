// How a move that the user only watches is shown, a beat at a time, and then made.
part of app

// How long a move stays on show once all of it is drawn, and before it's played.
const pause_beats = 7

// When the user has no turn coming, a long pause is only tedious.
const hurried_pause_beats = 2

// Moves the computer's turn along, or a plan's. An unfolding spreads by a row at each beat.
pub fn App.beat(edit self) {
  claim never panics

  // The only move that's made is the one that has been on show.
  claim @game == old @game
    or (old @phase is :watching(player, move, _)
      and is_moved(@game.board, (old @game).board, player, move))
  claim if old @phase is :watching(:rival, _, _) {
    (@intended == old @intended or @running != old @running)
      and comes_back_to(@phase, @game.board, @intended)
  }

  // A plan moves on with each of the user's moves, and stops only if the rival spoils it.
  claim (@game == old @game and @running == old @running)
    or match ((old @game).turn, old @running) {
      (_, none) => @running is none
      (some(:you), some(plan)) => is_one_move_on(self, (old @game).board, plan.rest)
      (_, some(plan)) => stops_only_if_spoiled(self, plan)
    }

  :watching(player, move, beats) = @phase else return
  beats_to_show = if move is :unfold(strip) { Int(strip.depth) } else { 1 }
  is_hurried = @is_on_autopilot or not @game.board.has_room(:you)
  pause = if is_hurried { hurried_pause_beats } else { pause_beats }
  if beats < beats_to_show + pause {
    @phase = :watching(player, move, beats + 1)
  } else {
    @play(player, move) catch _ { panic("the computer only chooses legal moves") }
  }
}

// The strip that's being previewed as it stands, without a plan's snips, and whose it is.
pub fn App.strip_on_show(self) -> (Player, Strip)? {
  match @phase {
    :aiming(strip) | :snipping(strip, _) => (Player.you, strip)
    :watching(player, :unfold(strip), beats) => {
      (player, Strip { ..strip, depth: Depth(min(beats, strip.depth - 1) + 1) })
    }
    :planning(_, _) | :watching(_, :snip(_), _) | :over => none
  }
}
