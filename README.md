# The Crossed Letter

A word duel against the computer, on one sheet of six squares by six. You take turns to write one
letter from your rack of seven in any empty square. One side scores only across and the other only
down, so every letter that you write also lands in a line of your opponent's.

Words of 2, 3, 4, 5 and 6 letters are worth 1, 3, 6, 10 and 15 points, whoever wrote them. Each line
scores its best set of words that don't overlap. When the sheet is full, the higher total wins.

```
    a  b  c  d  e  f      Across (you)              Down (computer)
  +------------------+
1 | C  G  E  B  E  W |    1  cge BE w       1       a  CHOP rs        6
2 | H  A  D  E  L  R |    2  HAD elr        3       b  GAGS ni        6
3 | O  G  O  F  O  I |    3  o GO foi       1       c  e DONE j       6
4 | P  S  N  A  Q  T |    4  psnaqt                 d  BE FANS        7
5 | R  N  E  N  R  E |    5  rnenre                 e  e LO qre       1
6 | S  I  J  S [E] R |    6  sijser                 f  WRITER        15
  +------------------+    Total             5       Total            41

Read across, the letter says "Be, had, go."
Read down, it says "Chop, gags, done, be fans, lo, writer."
The computer wins, 41 to 5.
```

## Playing

    stet build -o tmp/crossed-letter
    tmp/crossed-letter
    tmp/crossed-letter --side down --level sharp --seed 7

| Option | Meaning |
|-|-|
| `--side across` or `down` | The direction that you score in. Across, the default, writes first. |
| `--level gentle`, `steady` or `sharp` | Gentle only builds its own words. Steady, the default, also spoils yours. Sharp thinks about your reply. With two squares empty it takes any sure win, and otherwise it plays for the best average lead. |
| `--words FILE` | Plays with your own list, in place of the built-in 13,000 English words. Separate the words with spaces, commas or new lines. An entry with any other mark, such as `it's` or `cat;dog`, is skipped. A list has no comments, so `# my list` adds MY and LIST, and the words of a definition are played too. |
| `--seed N` | Repeats a deal. Every game prints its seed. |

| Type | To |
|-|-|
| `c4 e` | write E in column c, row 4 |
| `promise` | see which squares still hold promise for each side |
| `fits 4` or `fits c` | list words that would score in that row or column and improve it, whatever your rack holds |
| `plan` | get a word from your rack for each of your lines, and where to write it |
| `plan 4` or `plan c` | get up to five such words for one of your lines |
| `threats` | see up to five squares where one letter would score for the computer, and how to block them |
| `try c3 a` | see what that move would score and the threats that it would leave, without making it |
| `check ink` | ask whether a word is in the list |
| `sheet`, `help`, `quit` | see the sheet again, read the rules, or leave |

The built-in list isn't a full dictionary. If you doubt a word, `check` settles it.

The marks of `promise` estimate a line's hopes, so a square with a dot may still score at once.

A plan is a word that would score, and that you have the tiles and the turns to finish:

    BAIT in row 1: e1 i, f1 t (you +6, computer +0)

The numbers are what those letters alone would add to each total. Plans rank by your rise less the
computer's, per move, and no word is shown twice. `fits` and `plan` try one word at a time, so they
miss a gain that only two new words together would make.

A threat gives the most that the computer could gain in a square, with a tile that's neither on the
sheet nor in your rack. Then come the letters of yours that would give it least there:

    d3: computer +2 with H K P; block with E I R (computer +0)

If none of yours would give it less than the threat, the line ends with `you have no block`.

`try` takes a move in any of its usual forms. It shows what that letter alone would add to each
total, and then up to five threats, old and new, that you'd face before the computer answers. The
blocks come from the six tiles that you'd keep. A move that would be refused gets just the refusal.

    A at c3: you +0, computer +0
    c4: computer +5 with D L P R T; block with A E K O Q (computer +0)

## What's proved, and what's tested

The rules below are proved, and each says where its proof stops. They share one gap: reading your
line, working out which move or command it is, and printing the reply are only tested.

- **The list** holds exactly those entries of its text that are 2 to 6 letters from A to Z, in either
  case, and counts the rest as skipped. A comma separates entries just as a space does. Reading the
  right file is only tested.
- **A row or column** scores only listed words that don't overlap, and no other such set would score
  more. A side's total is the sum of its own six lines: rows from the left, or columns from the top.
- **The winner.** The reply that finishes the sheet ends with both totals, and gives the game to the
  higher one or calls a draw. The words and scores beside the sheet are only tested.
- **A placed letter** never changes, whatever is typed.
- **Your move** is accepted exactly when its square is empty and its letter is in your rack. That
  letter and the computer's answer are all that's written, and then it's your turn again or the
  sheet is full. Any other command or mistake leaves the sheet, the tiles and the turn as they were,
  and none but `quit` ends a game early.
- **The computer never sees your rack.** Its move depends only on its level, the list, the sheet, its
  direction and its own rack. The sentence that announces the move is only tested.
- **Sharp takes a sure win.** With two squares empty, if any move of its would win whatever tile you
  then wrote, it plays such a move. That covers each tile that's neither on the sheet nor in its
  rack. That it counts those from this game's set is only tested.
- **Asking can't reveal the computer's rack** or the bag. The prompt, a refusal and the answer to any
  question are the same whatever those hold. Of the questions, only `plan`, `threats` and `try` use
  your rack. That the opening and the reply to a move show only the letter that the computer plays
  is only tested. The seed is no secret, so a second game with it can show the computer's first rack.
- **Asking for advice,** or trying a move, changes nothing in the game or in what the computer knows.
- **A plan is true** of the sheet, rack and list that it's made from. Unless the computer takes one
  of its squares first, each of its moves is legal in its turn. Those letters alone raise your total,
  and the plan's two numbers are exactly what they add to each side's. The rest is only tested: that
  `plan` uses this game's sheet, rack and list, that the moves spell the word named, that this word
  is one that scores, and which plans are shown and how.
- **`try` is true.** For a move that the game would accept, its reply begins with exactly what that
  letter adds to each total. If the square is taken or you lack the letter, you get the same reply as
  if you'd made the move. Refusing a square that's off the sheet, the square's name in the reply and
  the threats that follow are only tested.
- **A block helps.** Each letter that's offered as a block gives the computer less in that square
  than the threat, and some unseen tile would really give it the threat's amount. The rest is only
  tested: which sheet and tiles `threats` and `try` start from, that no threat or block is missed, and
  which are shown and how.
- **A word that `fits` finds would score.** At some place in the line, writing it raises the line's
  score, and it's then in a best set of words. The rest is only tested: that `fits` looks at the line
  that you name, laying the word out there with the tiles that are left, that no word is missed, and
  which are shown and how.
- **The tiles.** Any list gives 100 to 125, none is made or lost in the deal or in play, and the bag
  never runs out. Each letter's share, and the shuffle, are only tested.
- **The options.** The game is set up with the side, level and seed that you asked for, and the title
  is made from the same list, level and seed. That the level changes the play and the seed changes
  the deal is only tested, as are the defaults and the title's wording.
- **A game can be finished.** The computer comes to a legal move whenever a square is empty. Nothing
  that you type can hang or crash the game as it works out its answer. That it doesn't crash as it
  starts up, shows the prompt, or lays out the sheet, its readings and the `promise` maps is only
  tested. Running out of memory isn't ruled out.

Also only tested: that the prompt lists your rack, what `promise` and `check` answer, the reason that
a refusal gives, how the sheet is drawn, the exit codes, and how well the computer plays.

One test plays whole games through the command line, and checks each sheet, total and verdict against
a referee who only reads the screen. Another checks `fits` and the dashes of `promise` at every turn,
by laying out words with the tiles that are left. Two more compare `plan`, `threats` and `try` with a
slow model at every turn, and another types each plan's moves as they were printed.
