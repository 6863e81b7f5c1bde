# A Blanket Over the County

A territory game for the terminal. Your picnic blanket grows by unfolding mirror images of itself,
holes and ragged edges included, and you play the computer for the most meadow.

    stet build
    tmp/main
    tmp/main --county 11 --rival cunning

It needs a terminal of at least 80 by 24, and looks best in 256 colors. `--county` replays a map by
the number at the top of the screen. The rival is `sleepy`, `keen` (the default) or `cunning`.

## How to play
You're the red blanket, and you go first. On each turn you do one of three things.

**Unfold.** Choose a straight edge of your blanket, from one corner to another, and how deep a strip
to take behind it. A mirror image of the strip opens out. If any of it would land on a steeple, a
pond, a molehill or other cloth, or off the map, it's all refused. Any of those may fall in a gap.

**Snip** out one square of your cloth. Later unfoldings repeat the hole, and a snip in the hem makes
new corners, which frees part of an edge that's blocked. A molehill comes up where you snip, so that
square is lost for good.

    refused           snip              unfold
    ██████            ██████            ████████████
    ██████  /\        ██()██  /\        ██()████/\██
    ██████            ██████            ████████████

**Pass.** It costs nothing, and you may do it as often as you like. Your rival then moves as usual,
and never passes. Once your rival can't unfold any more, even by snipping, you can't pass, or the
game might never end.

The game ends when neither of you can unfold, even after snipping. Each square that your blanket
covers scores 1. It pays to fence off meadow first, and to fill it later.

| Key | What it does |
|-|-|
| Arrows | Preview an edge that faces that way. Press again for the next one |
| Tab, Shift-Tab | Preview every edge in turn, from the largest unfolding down |
| `+` `-` | Take a deeper or a thinner strip |
| Enter or Space | Unfold |
| `s` | Pick up the scissors. The arrows move them, Enter snips, and Esc puts them down |
| `p` | Plan an unfolding together with the snips that it needs |
| `x` | Pass, while you're aiming or looking at plans |
| `h` | Point at the move that a keen computer would make |
| `f` | Let the computer finish your side. Esc takes it back |
| `u` | Undo your last move or pass and the reply, or a whole plan |
| `n` | Change county, before your first move or after the end |
| `?` | Show the rules |
| `q` | Quit. Games aren't saved, so during one it asks first: `y` quits, and `n` or Esc plays on |

## Planning
After the opening, most good moves need snips first. While you're aiming, `p` shows the best *plan*:
an unfolding, with scissors (`8<`) on every square that has to be snipped for it. If no unfolding
fits, your turn starts there, unless you're in the middle of snipping for a strip.

    ::::→→░░░░░░      Plan 1 of 1, facing east, 3 deep: 1 snip, covers 8 squares.
    ::8<→→░░/\░░      Gains 7 in 2 turns.
    ::::→→░░░░░░

A plan takes a stretch of hem that has open meadow ahead of both its ends, and a depth. It snips
whatever wouldn't land on open meadow, and any hem just past either end, to make a corner. It gains
what it covers, less its snips. The best gains most for each turn that it takes, and those that gain
nothing come last.

| Key | What it does |
|-|-|
| Tab, Shift-Tab | Go round the stretches, best first, each at its best depth |
| Arrows | Go round those that face that way |
| `+` `-` | Change the depth |
| `h` | Show the whole plan that a keen computer would choose |
| Enter or Space | Carry the plan out |
| `x` | Pass |
| Esc or `p` | Go back to your aim. `s` and `f` go back too, and then work as usual |

A plan makes one move on each of your turns, and your rival replies as usual. It stops if your rival
covers a square that it would cover, or if you press Esc, and its snips stay made. `u` takes back all
of its moves and their replies at once, whether it's running, stopped or finished.

## What's proved
- New cloth is an exact mirror image of your cloth in the strip, and nothing else changes.
- Cloth only ever lands on open meadow. No move changes an obstacle or the other player's cloth.
- An unfolding is refused exactly when it isn't from one of your edges, or some of it wouldn't land
  on open meadow. A refused move changes nothing, and doesn't use the turn.
- A snip turns one square of your own cloth into a molehill, and changes no other square.
- The game is over exactly when nobody's cloth is beside open meadow. Without that, no number of
  snips would let a player unfold, and with it, two are enough. A player who has it is never skipped.
- No game goes on for ever, however often you pass.
- A pass changes no square and neither score. It gives your rival the turn, puts the game under way,
  and forgets a snip's strip or a spoiled plan. You can pass exactly when you're aiming or looking at
  plans, and your rival could still unfold. Otherwise, trying to changes nothing.
- Undoing a pass, before or after the reply, brings back the map, the turn, both last moves, a snip's
  strip or a spoiled plan, and all that there was to undo.
- A score is the number of squares of the map under that player's cloth. An unfolding adds as many
  as there are in its strip, a snip takes one, and neither changes the other player's.
- Whoever has more cloth on the map wins, and equal amounts draw.
- A strip is the rectangle behind its edge, as wide as the edge and as deep as you chose.
- Every legal unfolding is among the strips on offer, and you only ever aim at one that's on offer.
- The squares that a preview lists are exactly those that the unfolding covers, and it lists a snag
  exactly when the unfolding is refused. The strip that's unfolded is the one that you aimed at.
- However ragged the blankets, a player whose turn it is has an edge to aim at, and the computer has
  a plan for them that can be carried out. It always finishes thinking. The move that it shows is
  legal, and it makes no other.
- The square that's snipped is the one under the scissors. Aiming, moving the scissors and asking for
  a hint never change the game. You go first.
- Each of your moves keeps the position before it, except that a plan keeps only the one before its
  first. Undo brings back the last one that was kept, or just calls off a plan that hasn't moved.
- A snip remembers the strip that it was for, and the rival's moves don't forget it, unless they spoil
  your plan. If that strip is on offer when you next choose a move, the turn starts on it.
- Whenever it's your turn there's a plan to look at, and every stretch has one. A plan lists exactly
  the squares that it has to snip, and those that it would cover. Looking at plans changes nothing
  else, and leaving them brings back your aim.
- The plan that's carried out is the one that you were looking at. Each of its moves is its next snip,
  which costs 1, until its unfolding covers and scores exactly the squares that it lists.
- A plan only runs while it can be finished that way. A rival's move stops it exactly when it takes
  one of those squares.
- Of the game's own keys, only `y` quits a game that's under way, and only once `q` has opened the
  question. A game is under way exactly when you have a move to undo, and it isn't over.
- Nothing else changes as that question opens, while it's open or as it closes: not the map, the
  turn, your aim, the scissors, who's playing your side, or what undo brings back.
- In any position, nothing panics in aiming, unfolding, snipping, planning, passing, a hint, undo or
  the computer's turn, or in drawing the map and wording the lines under it.

The proofs take what counts as an edge or a stretch as given, and stop short of what appears on
the screen, and of the keys apart from quitting.

## What's only tested
Random positions are of three kinds: games made from the computer's plans, games with snips anywhere,
and maps of scattered scraps.
- What counts as an edge. Edges and unfoldings are compared with a model that shares no rule with the
  board, in random positions and on every blanket that fits in three by three.
- That the keys reach every unfolding that the model finds, and that each preview is drawn on the
  right squares and in the right colors. The map is read back from the screen.
- That the preview under the scissors is what the snip leaves, that each mark that the advice names
  is on the screen, and that a move is reported by its size and its parish.
- Where a turn starts if a snip's strip has lost a corner or lacks one, that other turns start on the
  largest unfolding or the best plan, and that a turn that you come back to looks as it first did.
- That a stretch is offered at all of its depths, which plan is best, and the order of its snips. These
  are compared with the model.
- That a plan is drawn on the right squares, that the gain and turns on the screen come true, and what
  `h` shows. That it goes on by itself, stops at Esc, and waits for the rules, the question about
  quitting and a small terminal.
- That `x` passes, and does nothing while the game waits for the rules, the question about quitting or
  a larger terminal. That a pass is reported, and that the side panel and the rules have room for it.
- That a county can always be laid out, with four ponds, and that both players get the same ground.
  That it has parishes, with their steeples on the map, is also checked each time that one is made.
- That the computer goes on to make its move, and that each skill beats the one below it on a few
  maps.
- That `q` does ask or quit, that `y`, `n` and Esc do answer, and that resizing leaves the question
  open. That Ctrl-C and signals still stop the program, and that nothing shows beside the question or
  the rules.
- The rest of the screen at any size, the keys at any speed, and the terminal. Neither the screen's
  layout nor the terminal code is proved free of panics.

## The code
| In src/ | What it has |
|-|-|
| geometry, board, game | The rules |
| county | Laying out a map |
| plans, rival | Finding moves, and the computer's choice among them |
| aim, planner, app | What the user can point at, plan and do |
| picture, commentary, view, main | The map, the words, the keys and the terminal |
| proofs/ | Lemmas for the claims in board and plans |
| model, positions, sketch, drawn_map | For tests: the slow model, boards to try, and reading the screen |
