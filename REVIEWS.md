# Reviews

## 2027-01-08, at 72d4ab0
Squares are (column, row), counted from 1 at the top left. The player's score comes first.

### Bug: the scissors don't warn of a snip beside the strip that ruins its unfolding
**Input.** Run `tmp/main --county 11`, and press Enter on turns 1 and 2. At 28 to 26, press `-` twice,
for "facing north, 2 deep: covers 8 squares." Press `s`, Left, Up and Up, which puts the scissors on
(4, 9), just outside the strip. Press Enter.

**The right answer.** Before that Enter, the scissors should mark the eight squares as lost, and warn
that the strip can't be unfolded after this snip. NOTES.md says "The scissors mark all that a snip would
take out of the unfolding on show, and warn if it would narrow the strip, or leave none of it to
unfold", and in rule 7, "what I see is what I get".

**What it did.** With the scissors on (4, 9), all of (5, 8) to (8, 9) still show as new cloth, with no
`[]` and no warning. After the snip, at 27 to 42, the strip is a column wider, and the screen says
"Edge 2 of 2 facing north, 2 deep: refused, as it hits a molehill." The unfolding that was shown is no
longer on offer, though the rival has taken none of its squares. With the snip on (3, 9) instead, it
still covers 8. The player loses a square, a turn and the unfolding, unless they undo.

### For the owner to decide
**A forced last snip can take away a win.** This is the first open question in NOTES.md. Run
`tmp/main --county 4206 --rival sleepy`, and press Enter each time that the game waits, 15 times. You
lead by 189 to 188, the rival can't unfold any more, and the only plan "Loses 1 in 3 turns." `x` does
nothing, and Enter or `f` ends in a draw at 188. README.md and the rules say that you can't pass there.
But the ticket has no such exception, and being "made to snip two squares to win one" is what it asked
to be rid of. It seldom changes the result: playing by Enter alone, it cost the win in 6 of 5,000
counties against the sleepy rival, and in none of 400 against the keen one.

### Also tried, with nothing found
On the built program, through a terminal:
- The ticket's seven cases. They hold, but for the scissors' square in case 6, which NOTES.md has.
- 40 whole games of random unfoldings, snips, plans, passes and undos, against all three rivals. The
  screen was compared with a separate model of the rules: unfoldings and plans against their previews,
  the dots, the edges that the keys reach, the rival's replies, the scores and the end. Each game was
  then undone to its start, and every turn looked as it first did.
- Keys while the rules, the question about quitting or a small terminal hold the game up. Keys sent
  together or repeated, pasted text and odd characters. Sizes from 1 by 1 to 500 by 200.
- Ctrl-C and signals with the question open, no terminal, bad options, the largest county number, and
  `n` and then `u` after the end.

Through a caller that isn't committed:
- All 100,000 counties that `n` can choose are laid out, with their steeples and both blankets.
- In 30 games against the cunning rival, no move took over 0.1 s to choose.

### What's called proved
- README.md's words on undo read as if going back several moves were proved. The claims give only the
  newest kept position and how many there are. In a scratch copy where a move overwrites the oldest one,
  all of app's claims still prove. The program itself does this right, and it's tested.
- A preview's claims are about the strip as it stands, and not what a snip would leave of it. The test of
  that only snips inside the strip.

## 2027-01-08, a second look, at 35ee1a9
The code is as it was for the review above, so its bug and its question still stand.

### Bug: after a hint, the scissors say that a strip will be narrower, and it comes out wider
**Input.** Run `tmp/main --county 10`, and press Enter each time that the game waits, 6 times. At 70 to
40, press `h`. The scissors go to (8, 13), and the strip on show is rows 14 to 16, facing east. Press
Down three times, which puts them on (8, 16), inside the strip. Press Enter.

**The right answer.** Before that Enter, the scissors should show what this snip leaves, or warn that it
leaves nothing that can be unfolded. NOTES.md says "The scissors mark all that a snip would take out of
the unfolding on show, and warn if it would narrow the strip, or leave none of it to unfold", and in
rule 7, "what I see is what I get".

**What it did.** On (8, 16), it says "This cuts a corner off, so the strip will be narrower, and won't
cover []." It shows 12 squares of new cloth, (9, 14) to (14, 15), with nothing in their way. After the
snip, at 69 to 39, the strip has grown from three rows to nine, 7 to 15, and ten of its squares are
blocked: "Edge 2 of 2 facing east, 6 deep: refused, as it hits your rival's cloth." The rival's reply
was a snip elsewhere. The 12 squares cost another square and another turn, for a snip on (8, 13), which
was no longer marked. `u` takes the first snip back.

This isn't the bug above, which needs a snip outside the strip. Inside it, README.md says that the
preview is tested to be what the snip leaves. It's easy to reach: playing by Enter alone, 39 of counties
0 to 39 have a hint after which the scissors can promise a narrower strip and leave a wider one.

### For the owner to decide
**A hint doesn't show that its strip needs a second corner.** NOTES.md allows for a strip that "still
lacks one". On county 17, press Enter 6 times, and at 112 to 44 press `h`. It shows one snip, on (8, 2),
and 12 squares of new cloth with nothing in their way. Press Enter, and the next turn starts on a strip
twice as wide, "refused, as it hits a pond." The snip that's still needed, on (8, 6), was never marked.
A second `h` finds it, but the player has by then paid for a move that looked a turn cheaper. Such a
hint comes up in 18 of the same 40 counties. Should it mark all of its snips, as a plan does?

### Also tried, with nothing found
On the built program, through a terminal:
- 256 colors, 16 colors, true color, `NO_COLOR`, and `TERM` dumb or unset. The blankets, the preview
  and the obstacles can be told apart in each.
- Ctrl-Z, with `fg`, `bg` or `kill`: with the question open, during the rival's move and during a plan,
  and with a resize while suspended. The game goes on from where it was, or the terminal is put back.
- Closing the terminal, even with SIGHUP ignored, and one that takes no output for 15 s or has no size.
  Piped or closed input, piped output, and closed standard error. It uses no CPU while it waits for a key.
- Esc with `_`, `P`, `]`, `[` or `O` right behind it, the keypad's Enter, Ctrl-S, Ctrl-D and Ctrl-\, and
  a key held through the rival's move.

Through a caller that isn't committed:
- All 100,000 counties that `n` can choose have four ponds, and a first unfolding that fits.
- The scissors on every square of your cloth, with and without a hint, for up to 25 turns of 40
  counties. Without a hint, only the first review's bug showed.
- 100 counties for each rival against a keen player, who beat sleepy in 81 and lost to cunning in 94.
  In those, and in 90 games of passing whenever allowed, no rival snipped more than 6 times in a row.

README.md's list of what's proved wasn't checked again.
