# Notes

## Open questions
None.

## Rules that must always hold
1. Only words in the agreed list score.
2. I score only in my own direction: rows from left to right, or columns from top to bottom.
3. Each line gets the best score that any set of nonoverlapping words could give it.
4. A placed letter never changes.
5. We take turns, each writing one letter from our own rack, and a refused move costs me nothing.
6. The computer never sees my rack.
7. The computer always has a legal move, so every game can be finished.
8. Advice is true. Unless the computer takes a square first, each move of a plan is accepted, and
   those letters alone raise both totals by exactly what was shown.
9. Advice uses only what I can see: it's the same whatever the computer's rack and the bag hold.
10. Asking costs nothing and tells the computer nothing. The game goes exactly as if I hadn't asked.
11. `try` accepts exactly the moves that the game would, and its two numbers are exactly what that
    letter adds to each total.
12. Trying a move isn't making it. The game goes on exactly as if I hadn't tried.
13. A letter that's offered as a block gives the computer less in that square than the threat does.
14. Every word that `fits` offers would itself score, in a best set of words for its line.
15. Sharp never passes up a sure win with two squares empty. That's a move that wins whatever I then
    write, of the tiles that are neither on the sheet nor in its rack.

## Other rules that a player would notice
- A rack is refilled after every move. Nobody can pass or exchange tiles.
- The bag has 100 to 125 tiles, in proportion to the letters of the list's playable words. Every
  letter that those use has at least one tile, and no other letter has any.
- The tiles needn't spell every listed word. 35 built-in words, such as PIZZA, can never score.
- Any run of squares can be a word, so two scoring words may touch.
- A word may score more than once, even in one line. Equal totals are a draw.
- If several sets of words tie for a line's best score, just one of them is shown.
- Case is ignored, in a list and in what's typed. An entry that isn't 2 to 6 letters from A to Z is
  skipped, and the opening lines say how many were.
- A list that can't be read or has no playable word, or a wrong option, exits with 2 before play.
- Quitting, or the end of the input, leaves the game without a winner, and exits with 0.
- A move may also be typed as `e c4`, `c4e` or `c 4 e`. If it's two words, one has to be the square,
  column first, so `e 4c` is refused.
- An empty line shows the sheet.
- The computer uses no chance: the same seed, list, options and moves give the same game.
- Sharp keeps its usual move if that's a sure win, or if there's none. Otherwise it picks among the
  sure wins by its usual measure. A sure draw gets no such care.
- The seed is printed at the start, though a second game with it can show the computer's first rack.
- No question costs a turn. `plan`, `threats` and `try` look at my rack, and the others at neither
  rack.
- `promise`, `fits` and the computer count on a word only if the tiles that aren't on the sheet yet
  could finish it. The odds of doing so are still estimated from the whole set.
- `fits` counts a word only at a place where, once written, it raises the line's score and belongs
  to a best set of words for that line (any, if several tie). Words rank by the fewest letters
  missing at such a place, then the longest, then alphabetically.
- `check` says so if a listed word needs more tiles of a letter than the whole set has.
- A plan is a listed word at one place in one of my lines. It agrees with the letters there, and I
  have a tile and a turn, counting this one, for each missing letter. Once written, it raises the
  line's score and belongs to a best set of words for that line (any, if several tie).
- Plans rank by my rise less the computer's, divided exactly by the number of moves, even if that's
  zero or negative. Ties go to fewer moves, then the earlier word, line and start.
- `plan` goes down the ranking, and skips a plan whose line or word has been shown. `plan 4` ranks
  that line alone, and shows up to five plans, each word once.
- `plan` refuses one of the computer's lines by saying which way I score, and any other bad line
  name as `fits` does.
- A threat is an empty square where one letter would raise the computer's total. A letter counts
  only if one of its tiles is neither on the sheet nor in my rack.
- A threat shows its greatest rise with each letter that makes it, and then the letters of my rack
  that would give the computer least there. If that's as much as the threat or more, the line ends
  with "you have no block" instead.
- `threats` shows up to five: greatest rise first, then the earlier row, then the earlier column.
  There are none once the computer has no turn left.
- `try` takes a move in any of its forms, and refuses it in the game's own words. With anything
  else after it, even another command, or with nothing, it gets the reply to an unknown line.
- After its two numbers, `try` shows the whole sheet's threats as `threats` does, but with the letter
  written and the computer next. So a last empty square can be a threat, and still names any blocks.
  A move that fills the sheet has no threats and no verdict.
- The blocks that `try` names come from the six tiles that I'd keep, and never from the one that
  I'd draw (rule 9). The tried letter is among them only if I hold another.
