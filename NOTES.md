# Notes

## Rules that must always hold
1. Only words in the agreed list score, and only in their owner's direction: rows from left to
   right, or columns from top to bottom.
2. Each line gets the best score that any set of nonoverlapping words could give it.
3. A placed letter never changes.
4. We take turns, each writing one letter from our own rack, and a refused move costs me nothing.
5. The computer never sees my rack.
6. The computer always has a legal move, so every game can be finished.
7. Sharp never passes up a sure win with two squares empty. That's a move that wins whatever I then
   write, of the tiles that are neither on the sheet nor in its rack.
8. Asking a question or trying a move costs nothing and tells the computer nothing. The game goes
   exactly as if I hadn't.
9. Advice uses only what I can see: it's the same whatever the computer's rack and the bag hold.
10. Advice is true.
    - Each move of a plan is accepted, unless the computer takes a square first.
    - `try` accepts exactly the moves that the game would.
    - The two numbers of a plan or a `try` are exactly what its letters alone add to each total.
    - A letter that's offered as a block gives the computer less in that square than the threat does.
    - Every word that `fits` offers would itself score, in a best set of words for its line.

## Other rules that a player would notice

### Tiles and scoring
- A rack is refilled after every move. Nobody can pass or exchange tiles.
- The tiles are in proportion to the letters of the list's playable words. Every letter that those
  use has at least one tile, and no other letter has any.
- A listed word may need more tiles of a letter than the whole set has, as PIZZA and 34 other
  built-in words do. It can never score, and `check` says so.
- Any run of squares can be a word, so two scoring words may touch. A word may score more than once,
  even in one line.
- If several sets of words tie for a line's best score, just one of them is shown.

### Starting, typing and leaving
- The title says how many of the list's entries were skipped.
- A list that can't be read or has no playable word, or a wrong option, exits with 2 before play.
- Case is ignored in what's typed, and an empty line shows the sheet.
- A move may also be typed as `e c4`, `c4e` or `c 4 e`. If it's two words, one has to be the square,
  column first, so `e 4c` is refused.
- Quitting, or the end of the input, leaves the game without a winner, and exits with 0.

### The computer
- It uses no chance: the same seed, list, options and moves give the same game.
- Sharp plays its best move on average, unless another is a sure win and that one isn't. Then it
  plays the sure win that's best on average. It may risk a sure draw.

### Advice
- `promise`, `fits` and the computer count on a word only if the tiles that aren't on the sheet yet
  could finish it. The odds of doing so are estimated from the whole set.
- `fits` and `plan` count a word only at a place where it agrees with the letters there and, once
  written, raises the line's score and belongs to a best set of words (any, if several tie).
- `fits` ranks words by the fewest letters missing at such a place, then the longest, then
  alphabetically.
- A plan needs a tile and a turn, counting this one, for each missing letter.
- Plans are ranked without rounding, even those that gain me no lead. Ties go to fewer moves, then
  the earlier word, line and start. `plan` goes down the ranking, and skips a plan whose line or
  word has been shown. `plan 4` ranks that line alone.
- `plan` refuses one of the computer's lines by saying which way I score, and any other bad line
  name as `fits` does.
- Threats rank by the greatest rise, then the earlier row, then the earlier column. There are none
  once the computer has no turn left.
- `try` with anything but a move after it, even another command, or with nothing, gets the reply to
  an unknown line.
- After `try`, the computer is next. So a last empty square can be a threat, and names its blocks
  though I'd have no turn to use them. A move that fills the sheet has no threats and no verdict.
- The letter that I try is among that reply's blocks only if I hold another.
