# A Blanket Over the County

This is a territory game for the terminal. Your picnic blanket grows by unfolding mirror images of
itself, holes and ragged edges included, and you play the computer for the most meadow.

## Building and starting it
The game is written in Stet. In this folder, build it and then start it:

    stet build
    tmp/main

It needs a terminal of at least 80 by 24, and looks best in 256 colors. Each game is on a random map,
unless you ask for one by the number at the top of its screen, as in `--county 11`. You can choose your
rival with `--rival sleepy`, `--rival keen` or `--rival cunning`, and the default is keen.

## A first turn
Start the game with `tmp/main --county 11`. You're the red blanket, on the left, and you go first. The
game is already aiming at your largest unfolding, so that part of the map looks like this:

    ##    · · ·
    ##· · ::::· ·
    ##· · ::::::· · ·
    ##· · ↓↓↓↓↓↓· · ·
    ##    ░░░░░░
    ##    ░░░░░░
    ##    ░░░░  /\

    Edge 1 of 1 facing south, 3 deep: covers 8 squares.

Each square is two characters wide. The edge that you're aiming at is marked `↓↓`, `::` is the rest of
the cloth that will be copied, and `░░` is where the copy will land. The dots show where your other
unfoldings could reach, `/\` is a steeple, and `##` is the hedge around the map.

Press `-` to see a thinner strip, which covers 6 squares, and `+` to go back. Then press Enter to
unfold. Your rival replies, you lead by 16 to 14, and the lines under the map say:

    You unfolded 8 squares over Upper Scone.
    Your rival unfolded 6 squares over Nether Crumpet.
    Edge 1 of 3 facing east, 3 deep: covers 12 squares.

## How to play
On each turn you do one of three things.

**Unfold.** Choose a straight edge of your blanket, from one corner to another, and how deep a strip
to take behind it. A mirror image of the strip opens out. If any of it would land on a steeple, a
pond, a molehill or other cloth, or off the map, it's all refused. Any of those may fall in a gap.

**Snip** out one square of your cloth. Later unfoldings repeat the hole. A snip in the hem, which is
your blanket's border, makes new corners, and so frees part of an edge that's blocked. A molehill comes
up where you snip, so that square is lost for good. Before you snip, the scissors mark with `[]` all
that it would take out of the unfolding on show.

    refused           snip              unfold
    ██████            ██████            ████████████
    ██████  /\        ██()██  /\        ██()████/\██
    ██████            ██████            ████████████

**Pass.** It costs nothing, and you may do it as often as you like. Your rival then moves as usual.
Once your rival can't unfold any more, even by snipping, you can't pass, or the game might never end.

The game ends when neither of you can unfold, even after snipping. Each square that your blanket
covers scores 1. It pays to fence off meadow first, and to fill it later.

| Key | What it does |
|-|-|
| Arrows | Preview an edge that faces that way. Press again for the next one |
| Tab, Shift-Tab | Preview every edge in turn, from the largest unfolding down |
| `+` `-` | Take a deeper or a thinner strip |
| Enter or Space | Unfold |
| `s` | Pick up the scissors. The arrows move them, Enter snips, and Esc puts them down |
| `p` | Plan an unfolding together with the snips that it needs |
| `x` | Pass, while you're aiming or looking at plans |
| `h` | Aim at the unfolding that a keen computer would make. If it would snip first, show its plan, as `p` and then `h` does |
| `f` | Let the computer finish your side. Esc takes it back |
| `u` | Undo your last move or pass and the reply, or a whole plan |
| `n` | Change county, before your first move or after the end |
| `?` | Show the rules |
| `q` | Quit. Games aren't saved, so during one it asks first: `y` quits, and `n` or Esc plays on |

## Planning
After the first few turns, most good moves need snips first. While you're aiming, `p` shows the best
*plan*, which is an unfolding with scissors (`8<`) on every square that has to be snipped for it.

    ::::→→░░░░░░      Plan 1 of 1, facing east, 3 deep: 1 snip, covers 8 squares.
    ::8<→→░░/\░░      Gains 7 in 2 turns.
    ::::→→░░░░░░

A plan takes a *stretch* of hem that has open meadow ahead of both its ends, and a depth. It snips
whatever wouldn't land on open meadow, and any hem just past either end, to make a corner. It gains
what it covers, less its snips. The best gains most for each turn that it takes, and those that gain
nothing come last.

| Key | What it does |
|-|-|
| Tab, Shift-Tab | Go round the stretches, best first, each at its best depth |
| Arrows | Go round those that face that way |
| `+` `-` | Change the depth |
| `h` | Show the whole plan that a keen computer would choose |
| Enter or Space | Carry the plan out |
| `x` | Pass |
| Esc or `p` | Go back to your aim as it was. `s` and `f` go back too, and then work as usual |

A plan makes one move on each of your turns, and your rival replies as usual. It stops if your rival
covers a square that it would cover, or if you press Esc, and its snips stay made. `u` takes back all
of its moves and their replies at once, whether it's running, stopped or finished.

## What's proved
`stet prove` shows that these hold in every position. The proofs take the definitions of an edge and a
stretch as given, and don't cover what's drawn, or any key but those that quit.

- An unfolding adds an exact mirror image of the strip that you aimed at, on open meadow alone. It's
  refused only if it doesn't fit, and then you keep your turn.
- A snip turns the square of your cloth that's under the scissors into a molehill, and changes no other.
  A pass changes no square.
- Nobody is skipped who could still unfold, even by snipping, and the game ends when nobody could.
  Every game does end, and the player with more cloth wins.
- Every legal unfolding is on offer, and its preview has exactly the squares that it would cover.
- Whatever the scissors don't count as lost can still be unfolded after the snip, unless something
  lies on its squares.
- Looking at strips, plans and hints changes neither the map nor the turn.
- On your turn there's always a plan. Unless it's stopped, it snips and covers just the squares that it
  lists. Your rival's move stops it exactly when it takes a square that the plan would cover.
- One undo brings back the map and the turn from before your last move, pass or plan.
- The computer always finishes thinking, and makes no move but the legal one that it has shown.
- Apart from Ctrl-C, only `q` and then `y` quits during a game, and being asked changes nothing.
- No move, hint or undo can crash the game, and nor can drawing the map or wording the lines under it.

## What's only tested
`stet test --scripts` checks these, on chosen positions and on random ones.

- The edges, the stretches and the order of the plans agree with a slow, separate model of the rules.
- Each key does what this page says, however fast you type.
- Previews, plans and the scissors' marks are drawn on the right squares, and the words agree with
  them. The scissors count no more as lost than they must.
- A hint is the computer's own choice, and a turn starts on the right strip or plan.
- You can undo several moves in a row, and each turn looks as it first did.
- A county can always be laid out, and gives both players the same ground.
- Each rival beats the one below it, over a few maps.
- The screen fits any terminal that's large enough, and the terminal is put back when the game stops.
  Neither the screen's layout nor the terminal code is proved free of crashes.

## The code
SPEC.md is the brief, and NOTES.md has the finer rules. A module's tests are beside it, in a .tests
file of the same name, apart from those in view_tests/.

| In src/ | What it has |
|-|-|
| geometry, board, game | The rules: squares and strips, the moves, and whose turn it is |
| county | Laying out a map |
| hem | Scanning a blanket for its hem, which aim and plans both do |
| aim | The strips that you can aim at, and their previews |
| scissors | What a snip would do to the strip on show |
| plans | What a plan is, and the search for them |
| plan_menu | The plans that you're offered, and their order |
| rival | The computer's choice of plan |
| app | The state of the interface, with a part in app/ for each of turns, browsing, moves, running plans, undo and timing, and one for the terms in its claims |
| picture, commentary | The map as it's drawn, and the words under it |
| view, main | The screen and the keys, and the command line and the terminal |
| proofs/ | Lemmas for the module of the same name |
| view_tests/ | Tests that play by the keys, in a file for each feature. Their shared helpers are in picnic.tests |
| model, positions, sketch, drawn_map | For tests: the slow model, boards to try, boards as text, and reading the screen |

test/run.stet plays a game on the built program, through a terminal.
