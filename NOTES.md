# Notes

## Open questions
None.

## Rules that must always hold
1. My new cloth is an exact mirror image of the strip that I chose, holes and all.
2. Nobody's cloth ever lands on a steeple, a pond, a molehill or other cloth, or off the map.
3. An unfolding happens whole or not at all. If it's refused, I lose nothing, not even my turn, and
   one that fits is never refused.
4. A snip takes one square of my own cloth, and one turn.
5. The game never ends, and I'm never skipped, while I could still unfold, even if I'd have to snip
   first. And every game does end.
6. Whoever covers the most meadow wins.
7. I can preview every unfolding that's open to me, and what I see is what I get.
8. No keys quit a game that's under way, except `y` in answer to the question, and Ctrl-C.
9. Asking to quit and then playing on changes nothing: not the map, whose turn it is, my aim, or what
   undo brings back.
10. A plan snips only the squares that its preview marked. Unless I stop it or the rival spoils it, it
    covers exactly the squares shown, with the gain and in the turns stated.
11. A plan never makes another move once it can't be finished as shown.
12. Whenever it's my turn there's a plan to look at, and looking changes nothing in the game.
13. A pass changes no square of the map, and neither score.
14. Undoing a pass brings back exactly the position that I passed in.
15. A hint marks every snip that its unfolding needs, and changes nothing in the game.
16. If the scissors are on any square of my cloth and nothing shows as blocked, then after that snip I
    can unfold exactly the new cloth on show, unless my rival takes some of those squares.

## Other rules
- A molehill comes up where you snip, and that square is lost for good. The holes that unfoldings
  repeat are plain meadow, which anyone may cover.
- "Even after snipping" means any number of snips. So a player is in the game for as long as their
  cloth touches open meadow.
- `x` passes while you're aiming or looking at plans, as often as you like, unless the rival can't
  unfold any more. At any other time it does nothing, even if your last snips then cost you the win.
  The side panel lists it only if you can pass.
- A pass is one of your moves, and is reported as "You passed." Your next turn starts as it would
  after an unfolding. `u` takes back one pass and its reply.
- The computer never passes, for either side, and `h` never suggests it.
- While you're aiming, `h` aims at the computer's move if that's an unfolding. If it's a snip, `h`
  shows the whole plan, exactly as `p` and then `h` does, and Esc brings back your aim.
- An edge runs from one corner of the blanket to another on the same line, and may bridge notches.
  The strip is as wide as the edge, and the player chooses how deep it is.
- The map is 26 by 16, with eight steeples and four ponds, and looks the same upside down. Each
  blanket starts as eight squares. All other ground is meadow.
- Parishes only give names to the places where moves are made. They don't affect the score.
- A strip takes all of the player's cloth in its rectangle, even pieces that aren't joined to the
  edge. A snip may cut a blanket in two, or take its last square.
- A player who can't unfold any more, even by snipping, is skipped for the rest of the game.
- An edge with no open meadow in front of it isn't offered. One that's partly blocked is, so that
  the player can see what to snip, unless it cuts across the middle of their own blanket.
- In a preview, cloth that would land anywhere off the map is marked on the hedge.
- The scissors mark all that a snip would take out of the unfolding on show, and warn if it would
  narrow the strip, or leave none of it to unfold.
- A snip outside the strip that would take away one of its corners marks all of its unfolding with
  `[]`, even if it's already refused, and says "After this snip, the strip can't be unfolded." You may
  still make it. Any other snip outside the strip gets no mark and no warning.
- A turn starts on the largest unfolding, or after a snip, on the strip that it was made for. That's
  the one on show under the scissors, or that of a plan that you've stopped. If it has lost a corner
  or still lacks one, the turn starts on the narrowest edge that takes in its hem. If none of its hem
  faces open meadow any more, the turn starts on the largest unfolding.
- A turn that would start on the largest unfolding starts on the best plan, if no unfolding fits.
- A turn that you come back to, by undo or by taking over from the computer, starts as it first did.
  If the computer made your last move, even a snip, it starts as it would after an unfolding.
- A plan is a stretch and a depth. A stretch goes from the start of a run of hem that faces open
  meadow to the end of that run or a later one, and can't cross the middle of the blanket. A depth is
  offered only if its farthest row would cover something. There's no limit on snips.
- A plan gains what it covers, less its snips. The best gains most for each turn. Those that gain
  nothing come last, the smallest loss first. Ties go to fewer turns, and then in a fixed order.
- A stretch is numbered by its best depth, among those facing any way, and keeps that number at
  other depths.
- Leaving the plans brings back your aim as it was. If the turn started on a plan, that's the largest
  unfolding, or the first edge if none fits.
- A plan's snips go nearest the edge first, and then in reading order, even in a hinted plan.
- If the rival covers a square that a running plan would cover, the plan stops, and its snips stay
  made. Your next turn, if you have one, starts on the best plan. "Your rival spoiled your plan."
  shows for as long as you're choosing that move, and again if you come back to that turn.
- Esc stops a plan, even while its next move is on show. The turn starts as if you'd made its snips
  by hand, for its strip, whatever the rival then covers.
- `u` takes back all of a plan's moves and their replies at once. Before a plan's first move, `u` or
  Esc only calls it off, and the turn starts as it first did.
- A plan waits for the rules, the question about quitting and a terminal that's too small.
- The rival always makes the same move in the same position.
- Games aren't saved. A game is under way from your first move, even one that the computer made for
  you, until it's over or you undo back to the start. In a game under way, `q` shows "Quit this
  game? Press y to quit, or n to play on." Otherwise it quits at once.
- While that question is open, the game waits. `y` quits with status 0, `n` or Esc only closes it,
  and other keys do nothing. Ctrl-C and signals stop the program at once, and Ctrl-Z suspends it.
- While the rules are on show, `q` only closes them.
- While the terminal is too small, the game waits. `q` follows the same rules, and the question takes
  the place of the notice about the size. Resizing doesn't close it.
- Rules that a small terminal hides aren't on show, so `q` asks or quits there too. If the terminal
  then grows, they stay hidden until the question is closed.
- No piece of a word shows beside the rules or the question.
