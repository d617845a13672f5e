# Notes

## Open questions
SPEC.md is a brief, so these were decided here. The owner may want them otherwise.
- **How large is the sheet, and how much is written in a turn?** Six squares by six, and one letter
  in any empty square, so each side writes 18 letters.
- **What is a word worth?** 1, 3, 6, 10 or 15 points, for 2 to 6 letters. One letter is no word.
- **Must a word stand clear of its neighbors?** No. A full sheet has no gaps, so any run of squares
  counts, and two scoring words may touch.
- **Who is the second writer?** Always the computer. Two people at one terminal couldn't hide their
  racks from each other.
- **Should the tiles be able to spell every listed word?** They can't. The built-in list gives one Z
  and two F's, so 35 of its words, such as PIZZA and FLUFF, can never score. More tiles would mend
  that, but would change every seed's deal.
- **Should `fits` look for pairs of words?** It tries one at a time. With the list BED, OBE and DOG,
  it says that no word can improve `.BED..`, though OBE and DOG together would.
- **Should the seed stay secret until the game ends?** It's printed at the start, so a player who
  starts a second game with it, on the other side, sees the computer's first rack.

## Rules that must always hold
1. Only words in the agreed list score.
2. I score only in my own direction: rows from left to right, or columns from top to bottom.
3. Each line gets the best score that any set of nonoverlapping words could give it.
4. A placed letter never changes.
5. We take turns, each writing one letter from our own rack, and a refused move costs me nothing.
6. The computer never sees my rack.
7. The computer always has a legal move, so every game can be finished.

## Other rules that a player would notice
- A rack is refilled after every move. Nobody can pass or exchange tiles.
- The bag has 100 to 125 tiles, in proportion to the letters of the list's playable words. Every
  letter that those use has at least one tile, and no other letter has any.
- A word may score more than once, even in one line. Equal totals are a draw.
- If several sets of words tie for a line's best score, just one of them is shown.
- Case is ignored, in a list and in what's typed. An entry that isn't 2 to 6 letters from A to Z is
  skipped, and the opening lines say how many were.
- A list that can't be read or has no playable word, or a wrong option, exits with 2 before play.
- Quitting, or the end of the input, leaves the game without a winner, and exits with 0.
- A move may also be typed as `e c4`, `c4e` or `c 4 e`. If it's two words, one has to be the square,
  column first, so `e 4c` is refused.
- An empty line shows the sheet.
- The computer uses no chance: the same seed, list, options and moves give the same game.
- `promise`, `fits` and `check` cost no turn, and don't look at either rack.
- `promise`, `fits` and the computer count on a word only if the tiles that aren't on the sheet yet
  could finish it. The odds of doing so are still estimated from the whole set.
- `check` says so if a listed word needs more tiles of a letter than the whole set has.
