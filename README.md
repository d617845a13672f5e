# The Crossed Letter

A word duel against the computer, on one sheet of six squares by six. You take turns to write one
letter from your rack of seven in any empty square. One side scores only across and the other only
down, so every letter that you write also lands in a line of your opponent's.

Words of 2, 3, 4, 5 and 6 letters are worth 1, 3, 6, 10 and 15 points, whoever wrote them. Each line
scores its best set of words that don't overlap. When the sheet is full, the higher total wins.

```
    a  b  c  d  e  f      Across (you)              Down (computer)
  +------------------+
1 | C  G  E  B  E  W |    1  cge BE w       1       a  CHOP rs        6
2 | H  A  D  E  L  R |    2  HAD elr        3       b  GAGS ni        6
3 | O  G  O  F  O  I |    3  o GO foi       1       c  e DONE j       6
4 | P  S  N  A  Q  T |    4  psnaqt                 d  BE FANS        7
5 | R  N  E  N  R  E |    5  rnenre                 e  e LO qre       1
6 | S  I  J  S [E] R |    6  sijser                 f  WRITER        15
  +------------------+    Total             5       Total            41

Read across, the letter says "Be, had, go."
Read down, it says "Chop, gags, done, be fans, lo, writer."
The computer wins, 41 to 5.
```

## Playing

    stet build -o tmp/crossed-letter
    tmp/crossed-letter
    tmp/crossed-letter --side down --level sharp --seed 7

| Option | Meaning |
|-|-|
| `--side across` or `down` | The direction that you score in. Across, the default, writes first. |
| `--level gentle`, `steady` or `sharp` | Gentle only builds its own words. Steady, the default, also spoils yours. Sharp plays only to win, and thinks about your reply. |
| `--words FILE` | Plays with your own list, in place of the built-in 13,000 English words. Separate the words with spaces or new lines. |
| `--seed N` | Repeats a deal. Every game prints its seed. |

| Type | To |
|-|-|
| `c4 e` | write E in column c, row 4 |
| `promise` | see which squares still hold promise for each side |
| `fits 4` or `fits c` | list words that would improve that row or column |
| `check ink` | ask whether a word is in the list |
| `sheet`, `help`, `quit` | see the sheet again, read the rules, or leave |

## What's proved, and what's tested

Proved:
- A line scores only listed words that don't overlap, and no other such set would score more.
- A side's total is the sum of its own six lines: rows from the left, or columns from the top.
- A placed letter never changes, whatever is typed.
- A move is accepted exactly when its square is empty and its letter is in the writer's rack. It
  writes just that letter and passes the turn. A refused move changes nothing in the game.
- The computer's move depends on nothing in the game but the sheet, its direction and its own rack.
  It would be the same whatever your rack and the bag held.
- The computer's move is legal, and it only goes without one when the sheet is full. After each line
  that you type, it's your turn again or the sheet is full.

Only tested: reading the word list and your commands, dealing and refilling the racks, what's
printed (including who won), the promise maps and word lookups, and how well the computer plays.
The proofs don't rule out a crash. That the bag never runs out is tested, and checked on every draw.
