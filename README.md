# A Blanket Over the County

A territory game for the terminal. Your picnic blanket grows by unfolding mirror images of itself,
holes and ragged edges included, and you play the computer for the most meadow.

    stet build
    tmp/main
    tmp/main --county 11 --rival cunning

It needs a terminal of at least 80 by 24, and looks best in 256 colors. `--county` replays a map by
the number at the top of the screen. The rival is `sleepy`, `keen` (the default) or `cunning`.

## How to play
You're the red blanket, and you go first. On each turn you do one of three things.

**Unfold.** Choose a straight edge of your blanket, from one corner to another, and how deep a strip
to take behind it. A mirror image of the strip opens out. If any of it would land on a steeple, a
pond, a molehill or other cloth, or off the map, it's all refused. Any of those may fall in a gap.

**Snip** out one square of your cloth. Later unfoldings repeat the hole, and a snip in the hem makes
new corners, which frees part of an edge that's blocked. A molehill comes up where you snip, so that
square is lost for good.

    refused           snip              unfold
    ██████            ██████            ████████████
    ██████  /\        ██()██  /\        ██()████/\██
    ██████            ██████            ████████████

The scissors mark with `[]` all that a snip would take out of the unfolding on show. That's the whole
of it if a snip beside the strip would take away one of its corners.

**Pass.** It costs nothing, and you may do it as often as you like. Your rival then moves as usual,
and never passes. Once your rival can't unfold any more, even by snipping, you can't pass, or the
game might never end.

The game ends when neither of you can unfold, even after snipping. Each square that your blanket
covers scores 1. It pays to fence off meadow first, and to fill it later.

| Key | What it does |
|-|-|
| Arrows | Preview an edge that faces that way. Press again for the next one |
| Tab, Shift-Tab | Preview every edge in turn, from the largest unfolding down |
| `+` `-` | Take a deeper or a thinner strip |
| Enter or Space | Unfold |
| `s` | Pick up the scissors. The arrows move them, Enter snips, and Esc puts them down |
| `p` | Plan an unfolding together with the snips that it needs |
| `x` | Pass, while you're aiming or looking at plans |
| `h` | Aim at the unfolding that a keen computer would make, or show its whole plan if it would snip first |
| `f` | Let the computer finish your side. Esc takes it back |
| `u` | Undo your last move or pass and the reply, or a whole plan |
| `n` | Change county, before your first move or after the end |
| `?` | Show the rules |
| `q` | Quit. Games aren't saved, so during one it asks first: `y` quits, and `n` or Esc plays on |

## Planning
After the opening, most good moves need snips first. While you're aiming, `p` shows the best *plan*:
an unfolding, with scissors (`8<`) on every square that has to be snipped for it. If no unfolding
fits, your turn starts there, unless you're in the middle of snipping for a strip. A hint that needs a
snip is shown as a plan too.

    ::::→→░░░░░░      Plan 1 of 1, facing east, 3 deep: 1 snip, covers 8 squares.
    ::8<→→░░/\░░      Gains 7 in 2 turns.
    ::::→→░░░░░░

A plan takes a stretch of hem that has open meadow ahead of both its ends, and a depth. It snips
whatever wouldn't land on open meadow, and any hem just past either end, to make a corner. It gains
what it covers, less its snips. The best gains most for each turn that it takes, and those that gain
nothing come last.

| Key | What it does |
|-|-|
| Tab, Shift-Tab | Go round the stretches, best first, each at its best depth |
| Arrows | Go round those that face that way |
| `+` `-` | Change the depth |
| `h` | Show the whole plan that a keen computer would choose |
| Enter or Space | Carry the plan out |
| `x` | Pass |
| Esc or `p` | Go back to your aim. `s` and `f` go back too, and then work as usual |

A plan makes one move on each of your turns, and your rival replies as usual. It stops if your rival
covers a square that it would cover, or if you press Esc, and its snips stay made. `u` takes back all
of its moves and their replies at once, whether it's running, stopped or finished.

## What's proved
The proofs take what counts as an edge, or as a stretch of hem, as given. They don't cover what appears
on the screen, or which key does what, apart from quitting.

**Moves and scores**
- A strip is the rectangle behind its edge, as wide as the edge and as deep as you chose.
- New cloth is an exact mirror image of your cloth in the strip, and no other square changes.
- Cloth only ever lands on open meadow. No move changes an obstacle or the other player's cloth.
- An unfolding is refused exactly when it isn't from one of your edges, or some of it wouldn't land
  on open meadow. A refused move changes nothing, and doesn't use the turn.
- A snip turns one square of your own cloth into a molehill, and changes no other square.
- A score is the number of squares under that player's cloth. An unfolding adds one for each square
  of cloth in its strip, a snip takes one away, and neither changes the other player's score.

**Turns and the end**
- You go first. A player whose cloth is beside open meadow is never skipped, and is at most two snips
  from an unfolding. For any other player, no number of snips would allow one.
- The game is over exactly when nobody's cloth is beside open meadow. Whoever has more cloth then wins,
  and equal amounts draw.
- You can pass exactly when you're aiming or looking at plans, and your rival's cloth is beside open
  meadow. At other times, trying to pass changes nothing.
- A pass changes no square and neither score. It gives your rival the turn, and puts the game under
  way. The game then forgets which strip you last snipped for, or that your plan was spoiled.
- No game goes on for ever, however often you pass.
- However ragged the blankets, the computer always finishes thinking and finds a plan that can be
  carried out. The move that it shows is legal, and it makes no other.

**Aiming and snipping**
- On your turn there's always an edge to aim at. Every legal unfolding is among the strips that the
  game offers, and you only ever aim at one of those strips.
- A strip's preview has exactly the squares that unfolding it now would cover, and has a blocked square
  exactly when it would be refused.
- The scissors are only ever held for one of those strips. The part of it that a snip is said to leave
  can be unfolded after that snip and any reply, onto exactly its squares of the preview, unless
  something lies on one of them. That the scissors mark no more as lost than they must is only tested.
- A hint changes nothing but what's on show. That's an unfolding that fits, or a plan, which lists all
  of its snips and keeps your aim to go back to. That it's the computer's choice is only tested.
- The strip that's unfolded is the one that you aimed at, and the square that's snipped is the one
  under the scissors. Aiming and moving the scissors change neither the map nor the turn.
- After you snip for a strip, your next choice of move starts on that strip if the game offers it,
  unless your rival has spoiled your plan.

**Plans**
- On your turn there's always a plan to look at, and every stretch has one. A plan lists exactly the
  squares that it has to snip, and those that it would cover.
- Looking at plans changes nothing else, and leaving them brings back your aim.
- The plan that's carried out is the one that you were looking at. It makes its snips one at a time, at
  a cost of 1 each, and then covers and scores exactly the squares that it lists.
- A plan only runs while it can be finished that way. Your rival's move stops it exactly when it takes
  a square that the plan would cover.

**Undo**
- Each of your moves saves the map and the turn from before it. A whole plan counts as one move.
- Undo brings back the last ones saved, or just calls off a plan that hasn't moved yet. Going back
  several moves in a row is only tested.
- Undoing a pass, before or after the reply, also brings back both players' last moves, what the pass
  made the game forget, and all that there was to undo.

**Quitting and crashes**
- A game is *under way* exactly when you have a move to undo, and it isn't over. Of the game's own
  keys, only `y` quits it then, and only once `q` has opened the question.
- Nothing else changes as that question opens, while it's open or as it closes: not the map, the
  turn, your aim, the scissors, who's playing your side, or what undo brings back.
- In any position, nothing panics in aiming, unfolding, snipping, planning, passing, a hint, undo or
  the computer's turn, or in drawing the map and wording the lines under it.

## What's only tested
Random positions are of three kinds: games made from the computer's plans, games with snips anywhere,
and maps of scattered scraps.
- What counts as an edge. Edges and unfoldings are compared with a model that shares no rule with the
  board, in random positions and on every blanket that fits in three by three.
- That the keys reach every unfolding that the model finds, and that each preview is drawn on the
  right squares and in the right colors. The map is read back from the screen.
- That the cloth drawn under the scissors is what the snip leaves, on every square of your cloth, and
  that a snip outside the strip is warned of exactly when it takes away a corner.
- That each mark that the advice names is on the screen, and that a move is reported by its size and
  its parish.
- Where a turn starts if a snip's strip has lost a corner or lacks one, that other turns start on the
  largest unfolding or the best plan, and that a turn that you come back to looks as it first did.
- That a stretch is offered at all of its depths, which plan is best, and the order of its snips. These
  are compared with the model.
- That a plan is drawn on the right squares, that the gain and turns on the screen come true, and what
  `h` shows. That it goes on by itself, stops at Esc, and waits for the rules, the question about
  quitting and a small terminal.
- That `x` passes, and does nothing while the game waits for the rules, the question about quitting or
  a larger terminal. That a pass is reported, and that the side panel and the rules have room for it.
- That a county can always be laid out, with four ponds, and that both players get the same ground.
  That it has parishes, with their steeples on the map, is also checked each time that one is made.
- That the computer goes on to make its move, and that each skill beats the one below it on a few
  maps.
- That `q` does ask or quit, that `y`, `n` and Esc do answer, and that resizing leaves the question
  open. That Ctrl-C and signals still stop the program, and that nothing shows beside the question or
  the rules.
- The rest of the screen at any size, the keys at any speed, and the terminal. Neither the screen's
  layout nor the terminal code is proved free of panics.

## The code
| In src/ | What it has |
|-|-|
| geometry, board, game | The rules |
| county | Laying out a map |
| plans, rival | Finding moves, and the computer's choice among them |
| aim, planner, app | What the user can point at, plan and do |
| picture, commentary, view, main | The map, the words, the keys and the terminal |
| proofs/ | Lemmas for the claims in board, plans and aim |
| model, positions, sketch, drawn_map | For tests: the slow model, boards to try, and reading the screen |
