# The Crossed Letter

The Crossed Letter is a word duel that you play against the computer in a terminal. Thrifty
correspondents once wrote a second page crosswise over the first, and here two writers share one
sheet of six squares by six. One scores only across and the other only down, so every letter that
you write also lands in a line of your opponent's.

You take turns to write one letter from your rack of seven in any empty square. Words of 2, 3, 4, 5
and 6 letters are worth 1, 3, 6, 10 and 15 points, whoever wrote them, and each line scores its best
set of words that don't overlap. When the sheet is full, the higher total wins, and equal totals are
a draw.

## A first game

Build the program, and start it with the seed 7 to get the same deal as here.

    stet build -o tmp/crossed-letter
    tmp/crossed-letter --seed 7

It prints the rules and the empty sheet, and then the game goes as below. The lines that you type
are marked with `>`, which you leave out. A move is a square and a letter, so `a1 e` writes E in
column a, row 1. The latest letter is shown in brackets, and the words that score are in capitals.

```
Your rack is A E R S T W X. Your move?
> a1 e

The computer writes B at c1.

    a  b  c  d  e  f      Across (you)              Down (computer)
  +------------------+
1 | E  . [B] .  .  . |    1  e.b...                 a  e.....
2 | .  .  .  .  .  . |    2  ......                 b  ......
3 | .  .  .  .  .  . |    3  ......                 c  b.....
4 | .  .  .  .  .  . |    4  ......                 d  ......
5 | .  .  .  .  .  . |    5  ......                 e  ......
6 | .  .  .  .  .  . |    6  ......                 f  ......
  +------------------+    Total             0       Total             0

Your rack is A I R S T W X. Your move?
> d1 a

The computer writes S at d2.

    a  b  c  d  e  f      Across (you)              Down (computer)
  +------------------+
1 | E  .  B  A  .  . |    1  e.ba..                 a  e.....
2 | .  .  . [S] .  . |    2  ...s..                 b  ......
3 | .  .  .  .  .  . |    3  ......                 c  b.....
4 | .  .  .  .  .  . |    4  ......                 d  AS ....        1
5 | .  .  .  .  .  . |    5  ......                 e  ......
6 | .  .  .  .  .  . |    6  ......                 f  ......
  +------------------+    Total             0       Total             1

Your rack is E I R S T W X. Your move?
> plan 1

BAR in row 1: e1 r (you +3, computer +0)
BAT in row 1: e1 t (you +3, computer +0)
BAIT in row 1: e1 i, f1 t (you +6, computer +0)
BARE in row 1: e1 r, f1 e (you +6, computer +0)
BARS in row 1: e1 r, f1 s (you +6, computer +0)

Your rack is E I R S T W X. Your move?
> threats

d3: computer +2 with H K P; block with E I R S T W X (computer +0)
a2: computer +1 with H; block with E I R S T W (computer +0)
c2: computer +1 with E Y; block with I R S T W X (computer +0)

Your rack is E I R S T W X. Your move?
> try e1 t

T at e1: you +3, computer +0
d3: computer +2 with H K P; block with E I R S W X (computer +0)
a2: computer +1 with H; block with E I R S W (computer +0)
c2: computer +1 with E Y; block with I R S W X (computer +0)
e2: computer +1 with O; block with E I R S W X (computer +0)

Your rack is E I R S T W X. Your move?
> e1 t

The computer writes P at d3.

    a  b  c  d  e  f      Across (you)              Down (computer)
  +------------------+
1 | E  .  B  A  T  . |    1  e. BAT .       3       a  e.....
2 | .  .  .  S  .  . |    2  ...s..                 b  ......
3 | .  .  . [P] .  . |    3  ...p..                 c  b.....
4 | .  .  .  .  .  . |    4  ......                 d  ASP ...        3
5 | .  .  .  .  .  . |    5  ......                 e  t.....
6 | .  .  .  .  .  . |    6  ......                 f  ......
  +------------------+    Total             3       Total             3

Your rack is C E I R S W X. Your move?
```

You can play on as you like, or type these moves, one to a line. The space in a move is optional.

```
f1s b4i c4c e4e f4r a2o b2n c2u a6t b6a c6p d6a b1x a5o f3e
```

The last of them gets this reply.

```
The computer writes L at e2.

    a  b  c  d  e  f      Across (you)              Down (computer)
  +------------------+
1 | E  X  B  A  T  S |    1  EX BATS        7       a  e OR LOT       4
2 | O  N  U  S [L] C |    2  ONUS lc        6       b  xn YIN a       3
3 | R  Y  T  P  M  E |    3  rytp ME        1       c  BUTCH p       10
4 | L  I  C  I  E  R |    4  l ICIER       10       d  ASPIC a       10
5 | O  N  H  C  D  E |    5  ON hcde        1       e  tl MEDS        6
6 | T  A  P  A  S  S |    6  TAPAS s       10       f  sc ERE s       3
  +------------------+    Total            35       Total            36

Read across, the letter says "Ex bats, onus, me, icier, on, tapas."
Read down, it says "Or lot, yin, butch, aspic, meds, ere."
The computer wins, 36 to 35.
```

## Asking for advice

No question costs you a turn. Only `plan`, `threats` and `try` look at your rack.

| Type | What it does |
|-|-|
| `plan` | It suggests a word from your rack for each of your lines, and where to write it. |
| `plan 4` or `plan c` | It suggests up to five such words for one of your lines. |
| `threats` | It shows up to five squares where one letter would score for the computer, and how to block them. |
| `try c3 a` | It shows what that move would score and the threats that it would leave, without making it. |
| `fits 4` or `fits c` | It lists words that would score in that row or column and improve it, whatever your rack holds. |
| `promise` | It maps the squares that still hold promise for each side. The marks estimate a line's hopes, so a square with a dot may still score at once. |
| `check ink` | It says whether a word is in the list. The built-in list isn't a full dictionary, so ask if you're in doubt. |
| `sheet`, `help`, `quit` | These show the sheet again, show the rules, and leave the game. |

**A plan** is a word that would score, and that you have the tiles and the turns to finish. Its two
numbers are what its letters alone would add to each total. Plans rank by your rise less the
computer's, per move, and no word is shown twice. `plan` and `fits` try one word at a time, so they
miss a gain that only two new words together would make.

**A threat** gives the most that the computer could gain in a square, with each letter that would
gain it. Only tiles that are neither on the sheet nor in your rack count. Then come the letters of
yours that would give the computer least there. If none would give it less than the threat, the line
ends with `you have no block`.

**`try`** takes a move in any of its usual forms. It shows what that letter alone would add to each
total, and then up to five threats, old and new, that you'd face before the computer answers. The
blocks come from the six tiles that you'd keep. A move that would be refused gets just the refusal.

## Options

| Option | What it does |
|-|-|
| `--side across` or `down` | It sets the direction that you score in. Across is the default, and writes first. |
| `--level gentle`, `steady` or `sharp` | Gentle only builds its own words. Steady, the default, also spoils yours. Sharp thinks about your reply. With two squares empty it takes any sure win, and otherwise it plays for the best average lead. |
| `--words FILE` | It plays with your own list, in place of the built-in one of about 13,000 English words. |
| `--seed N` | It repeats a deal. Every game prints its seed, so a second game with it can show you the computer's first rack. |

In your own list, separate the words with spaces, commas or new lines, and write them in either
case. An entry that isn't 2 to 6 letters from A to Z, such as `it's` or `cat;dog`, is skipped. A
list has no comments, so `# my list` adds MY and LIST, and the words of a definition are played too.

## What's proved, and what's only tested

A proved rule holds in every game, and a tested one has held in the games that were tried. Reading
your line, working out which move or command it is, and printing the reply are only tested, so no
proof below covers those steps.

### The score is right

It's proved that the list has exactly the playable entries of its text, and counts the rest as
skipped. Each line scores its best set of listed words that don't overlap, and a side's total is the
sum of its own six lines. The reply that finishes the sheet gives both totals, and names the winner
or calls a draw.

Reading the right file, and drawing the sheet with its words and scores, are only tested.

### The game is fair

It's proved that your move is accepted exactly when its square is empty and its letter is in your
rack. That letter and the computer's answer are all that's written, and a placed letter never
changes. Nothing else that you type changes the sheet, the tiles or the turn, and only `quit` ends a
game early. A game has the side, level and seed that you asked for, and 100 to 125 tiles, of which
none is made or lost.

Each letter's share of the tiles, the shuffle, the defaults, the effect of the level and the seed,
the exit codes, and the wording of the title, the prompt and a refusal are only tested.

### The racks stay hidden

It's proved that the computer's move depends only on its level, the list, the sheet, its direction
and its own rack, and that asking for advice tells it nothing. The prompt, a refusal and the answer
to any question are the same whatever its rack and the bag hold.

That the opening and the reply to a move show just the letter that it plays is only tested.

### The advice is true

These are proved of the sheet, tiles and list that the advice is worked out from.

- Each move of a plan is legal in its turn, unless the computer takes one of its squares first. Its
  letters alone raise your total, and its two numbers are exactly what they add to each side's.
- The two numbers of `try` are exact. If the square is taken or you lack the letter, it gives the
  same refusal as the move would.
- Some tile that you can't see would give the computer a threat's amount, and each block gives less.
- Each word that `fits` finds would, at some place, raise the line's score and be in a best set.

The rest is only tested: that `plan`, `threats` and `fits` start from the right sheet, line, tiles
and list, that a plan's moves spell the scoring word that it names, how `fits` lays a word out, that
nothing is missed, and what's shown and in which order. So are the threats after `try`, the names of
squares, and all that `promise` and `check` say. Tests compare `plan`, `threats`, `try`, `fits` and
the dashes of `promise` with a slow model at every turn of whole games.

### The computer plays to the end

It's proved that the computer comes to a legal move whenever a square is empty, that the bag never
runs out, and that nothing you type can hang or crash the game as it works out its answer. With two
squares empty, sharp plays a move that wins against every tile that it can't see, if it has one.

How well it plays otherwise is only tested. Only tests show that the program doesn't crash as it
starts up, shows the prompt, or lays out the sheet, its readings and the `promise` maps. Running out
of memory isn't ruled out.
