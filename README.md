# A Blanket Over the County

A territory game for the terminal. Your picnic blanket grows by unfolding mirror images of itself,
holes and ragged edges included, and you play the computer for the most meadow.

    stet build
    tmp/main
    tmp/main --county 11 --rival cunning

It needs a terminal of at least 80 by 24, and looks best in 256 colors. `--county` replays a map by
the number at the top of the screen. The rival is `sleepy`, `keen` (the default) or `cunning`.

## How to play
You're the red blanket, and you go first. On each turn you do one of two things.

**Unfold.** Choose a straight edge of your blanket, from one corner to another, and how deep a strip
to take behind it. A mirror image of the strip opens out. If any of it would land on a steeple, a
pond, a molehill or other cloth, or off the map, it's all refused. Any of those may fall in a gap.

**Snip** out one square of your cloth. Later unfoldings repeat the hole, and a snip in the hem makes
new corners, which frees part of an edge that's blocked. A molehill comes up where you snip, so that
square is lost for good.

    refused           snip              unfold
    ██████            ██████            ████████████
    ██████  /\        ██()██  /\        ██()████/\██
    ██████            ██████            ████████████

The game ends when neither of you can unfold, even after snipping. Each square that your blanket
covers scores 1. It pays to fence off meadow first, and to fill it later.

| Key | What it does |
|-|-|
| Arrows | Preview an edge that faces that way. Press again for the next one |
| Tab, Shift-Tab | Preview every edge in turn, from the largest unfolding down |
| `+` `-` | Take a deeper or a thinner strip |
| Enter or Space | Unfold |
| `s` | Pick up the scissors. The arrows move them, Enter snips, and Esc puts them down |
| `h` | Point at the move that a keen computer would make |
| `f` | Let the computer finish your side. Esc takes it back |
| `u` | Undo your last move and the reply |
| `n` | Change county, before your first move or after the end |
| `?` `q` | Show the rules, and quit |

## What's proved
- New cloth is an exact mirror image of your cloth in the strip, and nothing else changes.
- Cloth only ever lands on open meadow. No move changes an obstacle or the other player's cloth.
- An unfolding is refused exactly when it isn't from one of your edges, or some of it wouldn't land
  on open meadow. A refused move changes nothing, and doesn't use the turn.
- A snip turns one square of your own cloth into a molehill, and changes no other square.
- The game is over exactly when nobody's cloth is beside open meadow. Without that, no number of
  snips would let a player unfold, and with it, two are enough. A player who has it is never skipped.
- No game goes on for ever.
- The winner has the higher score, and a draw has equal ones.

## What's only tested
- What counts as an edge, which squares are in a strip, and the counting of scores. The proofs take
  those definitions as given.
- That you can preview every legal unfolding, and that it does what its preview shows. These are
  compared with trying every strip on the board, in positions from random games.
- That both players get the same ground.
- That the rival always finds a move, and that each skill beats the one below it on a few maps. Its
  moves are checked by the same rules as yours when they're played.
- The screen, the keys and undo.

## The code
| In src/ | What it has |
|-|-|
| geometry, board, game | The rules, and their proofs |
| county | Laying out a map |
| plans, rival | Finding moves, and the computer's choice among them |
| aim, app | What the user can point at and do |
| picture, commentary, view, main | The map, the words, the keys and the terminal |
