# Notes

## Rules that must always hold
1. My new cloth is an exact mirror image of the strip that I chose, holes and all.
2. Nobody's cloth ever lands on a steeple, a pond, a molehill or other cloth, or off the map.
3. An unfolding happens whole or not at all. If it's refused, I lose nothing, not even my turn, and
   one that fits is never refused.
4. A snip takes one square of my own cloth, and one turn.
5. The game never ends, and I'm never skipped, while I could still unfold, even if I'd have to snip
   first. And every game does end.
6. Whoever covers the most meadow wins.
7. I can preview every unfolding that's open to me, and what I see is what I get.
8. No keys quit a game that's under way, except `y` in answer to the question, and Ctrl-C.
9. Asking to quit and then playing on changes nothing: not the map, whose turn it is, my aim, or what
   undo brings back.

## Other rules
- A molehill comes up where you snip, and that square is lost for good. The holes that unfoldings
  repeat are plain meadow, which anyone may cover.
- "Even after snipping" means any number of snips. So a player is in the game for as long as their
  cloth touches open meadow.
- There's no passing or retiring, so a snip can be forced, even at a loss.
- An edge runs from one corner of the blanket to another on the same line, and may bridge notches.
  The strip is as wide as the edge, and the player chooses how deep it is.
- The map is 26 by 16, with eight steeples and four ponds, and looks the same upside down. Each
  blanket starts as eight squares. All other ground is meadow.
- Parishes only give names to the places where moves are made. They don't affect the score.
- A strip takes all of the player's cloth in its rectangle, even pieces that aren't joined to the
  edge. A snip may cut a blanket in two, or take its last square.
- A player who can't unfold any more, even by snipping, is skipped for the rest of the game.
- An edge with no open meadow in front of it isn't offered. One that's partly blocked is, so that
  the player can see what to snip, unless it cuts across the middle of their own blanket.
- In a preview, cloth that would land anywhere off the map is marked on the hedge.
- The scissors mark all that a snip would take out of the unfolding on show, and warn if it would
  narrow the strip, or leave none of it to unfold.
- A turn starts on the largest unfolding, or after a snip, on the strip that it was made for. That's
  the one on show under the scissors, which after a hint is the one that the hint means to unfold. If
  it has lost a corner or still lacks one, the turn starts on the narrowest edge that takes in its
  hem. If none of its hem faces open meadow any more, the turn starts on the largest unfolding.
- A turn that you come back to, by undo or by taking over from the computer, starts as it first did.
  If the computer made your last move, even a snip, that's on the largest unfolding.
- The rival always makes the same move in the same position.
- Games aren't saved. A game is under way from your first move, even one that the computer made for
  you, until it's over or you undo back to the start. In a game under way, `q` shows "Quit this
  game? Press y to quit, or n to play on." Otherwise it quits at once.
- While that question is open, the game waits. `y` quits with status 0, `n` or Esc only closes it,
  and other keys do nothing. Ctrl-C and signals stop the program at once, and Ctrl-Z suspends it.
- While the rules are on show, `q` only closes them.
- While the terminal is too small, the game waits. `q` follows the same rules, and the question takes
  the place of the notice about the size. Resizing doesn't close it.
- Rules that a small terminal hides aren't on show, so `q` asks or quits there too. If the terminal
  then grows, they stay hidden until the question is closed.
- No piece of a word shows beside the rules or the question.
