# Reviews

## 2027-01-08, at 8374a7a (after `try` was added)
**No bug was found.**

### What was tried
- **400 whole games** of the built program, against a model written separately from README.md's and
  NOTES.md's rules. They covered both sides, all three levels, the built-in list, samples of it, and
  lists of one to six different letters, with many ties and scarce tiles. At every turn the model
  checked the sheet, both readings, the dashes of `promise`, and the whole replies to `threats`,
  `plan`, `fits` and ten `try` lines, some of them refused. All 229,954 replies agreed, as did each
  verdict. Each game was then replayed without the questions, and went the same way.
- **Typed lines:** the forms of a move after `try`, squares off the sheet, `try try a1 x`, `try quit`,
  control characters, bytes that aren't UTF-8, CR LF, no last newline, a line of 200 MB, and the
  program piped into itself.
- **Lists:** CR alone, byte order marks, Latin-1, UTF-16, accents, repeats, a link, a pipe, a folder,
  a file cut short and one overwritten during a game. Also wrong options, and the least and greatest
  seeds.
- **Size:** with 687,588 playable words, the game started in 4 s and took 850 MB. The slowest `fits`
  took 1.4 s, sharp's slowest move 0.2 s, and `try` about 1 ms.

### For the owner to decide
Each of these follows the written rules, but could mislead a player.
- **A list with commas plays with almost no words.** `cat, dog, emu` gives a game with EMU alone. The
  only warning is "1 word (2 skipped)" in the title.
- **`fits` can name a word that wouldn't itself score.** With `--seed 7`, after `a1 e` and `d1 a`,
  `fits 1` offers both BAD and AD for `E.BA..`. They're the same move, and only BAD would score.

These gaps were seen too, but the owner's tickets have already settled them.
- With the list BED, OBE and DOG, `fits` says that no word can improve `.BED..`, and `plan` has
  nothing for it, even with O, O and G in the rack.
- `--seed 42 --side down` shows the rack that the computer starts with under `--seed 42`.
- 35 built-in words, such as PIZZA, can't be spelled with the tiles.
- `# my list` in a list adds MY and LIST.
- If a tried move leaves one square, its threat says "block with", though no turn is left to block.

## 2027-01-08, at 7ea90be (where the first review didn't look)
**No bug was found.**

### What was tried
- **The computer's play.** In 1,300 games between its levels, sharp beat steady 181 to 9, steady beat
  gentle 158 to 37, and with sharp on both sides, across won 375 and down 386.
- **1,500 games against scripted players,** on both sides and at every level. These checked the
  announced move, its brackets and the closing readings, and that sharp filled a last square as well
  as any tile that it was known to hold could. Of 999,000 marks from `promise`, no dash hid a score,
  and no number was more than its line could still gain.
- **The built-in list and the deal.** I read the words of two to five letters, and asked `check` for
  every word, forwards and backwards. 2,000 fresh seeds were all different, each repeated its opening,
  and their first racks followed the letters' shares.
- **A real terminal:** Ctrl-C and Ctrl-D, also in mid-line, erasing, an arrow key, pasted lines,
  stopping and resuming, a hang-up, nonblocking input, output held for 150 s, and 7 idle minutes.
- **Lists:** one typed at the terminal, a pipe that stalled for 130 s, gzip, Hunspell, definitions,
  word counts, no-break spaces, and two joined files that each had a byte order mark.

### For the owner to decide
- **Sharp plays for the best average lead, so it can gamble a sure win away.** README.md says that it
  "plays only to win". With `--seed 258 --side down --level sharp`, play `d1j b6n d6k a1i c4k b1g d5c
  b4b b3g c2h d2s c3f e3d e4u f1i c6i e1d`, a move to a line. M at f5 would win whatever you hold.
  Sharp writes M at f4, and `f5 a` draws, 13 each. Scoring across, its last move put a sure win or
  draw at risk in 5 of 900 games against itself.
- **"Block with" can name letters that score the whole threat for the computer,** as NOTES.md allows.
  With `--seed 1214 --side down`, after `c5h c4a e5b b5i f5a`, `threats` gives
  `d4: computer +3 with C G L P R T W X Y; block with C G R T Y (computer +3)`. Taking that advice
  makes a possible loss certain. The 1,500 games showed 23 such lines.
- **`promise` can show a dot where one letter would score at once,** since it counts only what's added
  to a line's hopes. With `--seed 1104 --side down --level sharp`, after
  `e2s d5k e1a a3e e5p c2o c3b c4s d2t`, f2 has a dot, but `threats` gives `f2: computer +3 with K`.
- **The built-in list lacks some everyday words,** such as ACNE, JUDO, BOXER, BOWEL, COLDS, HIGHS,
  LOWS and SORES.
- **A list with definitions plays their words too,** as it does a comment's. `AA rough lava` gives
  three words, with none skipped.
