# Notes

## Open questions
SPEC.md is a brief, so these were decided here. The owner may want them otherwise.
- **How large is the sheet, and how much is written in a turn?** Six squares by six, and one letter
  in any empty square, so each side writes 18 letters.
- **What is a word worth?** 1, 3, 6, 10 or 15 points, for 2 to 6 letters. One letter is no word.
- **Must a word stand clear of its neighbors?** No. A full sheet has no gaps, so any run of squares
  counts, and two scoring words may touch.
- **Who is the second writer?** Always the computer. Two people at one terminal couldn't hide their
  racks from each other.

## Rules that must always hold
1. Only words in the agreed list score.
2. I score only in my own direction: rows from left to right, or columns from top to bottom.
3. Each line gets the best score that any set of nonoverlapping words could give it.
4. A placed letter never changes.
5. We take turns, each writing one letter from our own rack, and a refused move costs me nothing.
6. The computer never sees my rack.
7. The computer always has a legal move, so every game can be finished.
