# Reviews

## 2027-01-08, at 72d4ab0
Squares are (column, row), counted from 1 at the top left. The player's score comes first.

### Bug: the scissors don't warn of a snip beside the strip that ruins its unfolding
**Input.** Run `tmp/main --county 11`, and press Enter on turns 1 and 2. At 28 to 26, press `-` twice,
for "facing north, 2 deep: covers 8 squares." Press `s`, Left, Up and Up, which puts the scissors on
(4, 9), just outside the strip. Press Enter.

**The right answer.** Before that Enter, the scissors should mark the eight squares as lost, and warn
that the strip can't be unfolded after this snip. NOTES.md says "The scissors mark all that a snip would
take out of the unfolding on show, and warn if it would narrow the strip, or leave none of it to
unfold", and in rule 7, "what I see is what I get".

**What it did.** With the scissors on (4, 9), all of (5, 8) to (8, 9) still show as new cloth, with no
`[]` and no warning. After the snip, at 27 to 42, the strip is a column wider, and the screen says
"Edge 2 of 2 facing north, 2 deep: refused, as it hits a molehill." The unfolding that was shown is no
longer on offer, though the rival has taken none of its squares. With the snip on (3, 9) instead, it
still covers 8. The player loses a square, a turn and the unfolding, unless they undo.

### For the owner to decide
**A forced last snip can take away a win.** This is the first open question in NOTES.md. Run
`tmp/main --county 4206 --rival sleepy`, and press Enter each time that the game waits, 15 times. You
lead by 189 to 188, the rival can't unfold any more, and the only plan "Loses 1 in 3 turns." `x` does
nothing, and Enter or `f` ends in a draw at 188. README.md and the rules say that you can't pass there.
But the ticket has no such exception, and being "made to snip two squares to win one" is what it asked
to be rid of. It seldom changes the result: playing by Enter alone, it cost the win in 6 of 5,000
counties against the sleepy rival, and in none of 400 against the keen one.

### Also tried, with nothing found
On the built program, through a terminal:
- The ticket's seven cases. They hold, but for the scissors' square in case 6, which NOTES.md has.
- 40 whole games of random unfoldings, snips, plans, passes and undos, against all three rivals. The
  screen was compared with a separate model of the rules: unfoldings and plans against their previews,
  the dots, the edges that the keys reach, the rival's replies, the scores and the end. Each game was
  then undone to its start, and every turn looked as it first did.
- Keys while the rules, the question about quitting or a small terminal hold the game up. Keys sent
  together or repeated, pasted text and odd characters. Sizes from 1 by 1 to 500 by 200.
- Ctrl-C and signals with the question open, no terminal, bad options, the largest county number, and
  `n` and then `u` after the end.

Through a caller that isn't committed:
- All 100,000 counties that `n` can choose are laid out, with their steeples and both blankets.
- In 30 games against the cunning rival, no move took over 0.1 s to choose.

### What's called proved
- README.md's words on undo read as if going back several moves were proved. The claims give only the
  newest kept position and how many there are. In a scratch copy where a move overwrites the oldest one,
  all of app's claims still prove. The program itself does this right, and it's tested.
- A preview's claims are about the strip as it stands, and not what a snip would leave of it. The test of
  that only snips inside the strip.
