# Notes

## Open questions
None.

## Rules that must always hold
1. My new cloth is an exact mirror image of the strip that I chose, holes and all.
2. Nobody's cloth ever lands on a steeple, a pond, a molehill or other cloth, or off the map.
3. An unfolding happens whole or not at all. If it's refused, I lose nothing, not even my turn, and
   one that fits is never refused.
4. A snip takes one square of my own cloth, and one turn.
5. The game never ends, and I'm never skipped, while I could still unfold, even if I'd have to snip
   first. And every game does end.
6. Whoever covers the most meadow wins.
7. I can preview every unfolding that's open to me, and what I see is what I get.
8. No keys quit a game that's under way, except `y` in answer to the question, and Ctrl-C.
9. Asking to quit and then playing on changes nothing: not the map, whose turn it is, my aim, or what
   undo brings back.
10. A plan snips only the squares that its preview marked. Unless I stop it or the rival spoils it, it
    covers exactly the squares shown, with the gain and in the turns stated.
11. A plan never makes another move once it can't be finished as shown.
12. Whenever it's my turn there's a plan to look at, and looking changes nothing in the game.
13. A pass changes no square of the map, and neither score.
14. Undoing a pass brings back exactly the position that I passed in.
15. A hint marks every snip that its unfolding needs, and changes nothing in the game.
16. If the scissors are on any square of my cloth and nothing shows as blocked, then after that snip I
    can unfold exactly the new cloth on show, unless my rival takes some of those squares.

## Other rules
These are the rules that neither SPEC.md nor README.md gives.

**The map and the moves**
- The map is 26 by 16, with eight steeples and four ponds, and looks the same upside down. Each
  blanket starts as eight squares, and all other ground is meadow. Parishes only name the places
  where moves are made.
- An edge's two corners are on the same line, and it may bridge notches. Its strip is as wide as it is,
  and takes all of the player's cloth in that rectangle, even pieces that aren't joined to the edge.
- A snip may cut a blanket in two, or take its last square. The holes that unfoldings repeat are plain
  meadow, which anyone may cover.
- "Even after snipping" means any number of snips. So a player is in the game for as long as their
  cloth touches open meadow, and is then skipped for the rest of it.
- A pass counts as one of your moves, and is reported as "You passed." When you can't pass, the side
  panel doesn't list `x`, and it does nothing, even if your last snips then cost you the win.
- The computer never passes, for either side, and `h` never suggests it. The rival always makes the
  same move in the same position.

**Aiming and snipping**
- An edge with no open meadow in front of it isn't offered. One that's partly blocked is, so that you
  can see what to snip, unless it cuts across the middle of your own blanket. Cloth that would land
  anywhere off the map is marked on the hedge.
- The scissors warn if a snip would narrow the strip, or leave none of it to unfold, but you may still
  make it. A snip outside the strip gets marks and a warning only if it would take away a corner. Then
  all of the unfolding is marked, even if it's already refused, and the warning is "After this snip,
  the strip can't be unfolded."
- Your turn starts on the first of these that applies, and starts the same way if you come back to it
  by undo or by taking over from the computer.
  1. If the rival has just spoiled your plan, it starts on the best plan. "Your rival spoiled your
     plan." shows for as long as you're choosing that move.
  2. If your last move was a snip, and the computer wasn't playing your side, it starts on the
     strip that the snip was for: the one on show under the scissors, or that of a plan that you've
     stopped. If that has lost a corner or still lacks one, it starts on the narrowest edge that takes
     in its hem. This doesn't apply if none of its hem faces open meadow any more.
  3. It starts on the largest unfolding, or on the best plan if no unfolding fits.

**Plans**
- A stretch goes from the start of a run of hem that faces open meadow to the end of that run or a
  later one, and can't cross the middle of the blanket. A depth is offered only if its farthest row
  would cover something. There's no limit on snips.
- Among plans that gain nothing, the smallest loss comes first. Any tie goes to fewer turns, and then
  in a fixed order. A stretch is numbered by its best depth, among those facing any way, and keeps
  that number at other depths.
- If a turn starts on a plan, the aim to go back to is the largest unfolding, or the first edge if
  none fits.
- A plan's snips go nearest the edge first, and then in reading order, even in a hinted plan.
- Esc stops a plan even while its next move is on show, and the rival can't then spoil it. Before a
  plan's first move, Esc or `u` only calls it off, and the turn starts as it first did.

**Waiting and quitting**
- The game waits, even during a plan, while the rules or the question about quitting are on show, or
  the terminal is too small. No piece of a word shows beside the rules or the question.
- A game is under way from your first move, even one that the computer made for you, until it's over
  or you undo back to the start. `q` then asks "Quit this game? Press y to quit, or n to play on.", and
  otherwise quits at once. But while the rules are on show, `q` only closes them.
  - At the question, `y` quits with status 0, `n` or Esc only closes it, and other keys do nothing.
    Ctrl-C and signals stop the program at once, and Ctrl-Z suspends it.
  - In a terminal that's too small, the question takes the place of the notice about the size, and
    resizing doesn't close it. Rules that such a terminal hides aren't on show, so `q` asks or quits.
    If the terminal then grows, they stay hidden until the question is closed.
