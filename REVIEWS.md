# Reviews

## 2027-01-08, at 8374a7a (after `try` was added)
**No bug was found.**

### What was tried
- **400 whole games** of the built program, against a model written separately from README.md's and
  NOTES.md's rules. They covered both sides, all three levels, the built-in list, samples of it, and
  lists of one to six different letters, with many ties and scarce tiles. At every turn the model
  checked the sheet, both readings, the dashes of `promise`, and the whole replies to `threats`,
  `plan`, `fits` and ten `try` lines, some of them refused. All 229,954 replies agreed, as did each
  verdict. Each game was then replayed without the questions, and went the same way.
- **Typed lines:** the forms of a move after `try`, squares off the sheet, `try try a1 x`, `try quit`,
  control characters, bytes that aren't UTF-8, CR LF, no last newline, a line of 200 MB, and the
  program piped into itself.
- **Lists:** CR alone, byte order marks, Latin-1, UTF-16, accents, repeats, a link, a pipe, a folder,
  a file cut short and one overwritten during a game. Also wrong options, and the least and greatest
  seeds.
- **Size:** with 687,588 playable words, the game started in 4 s and took 850 MB. The slowest `fits`
  took 1.4 s, sharp's slowest move 0.2 s, and `try` about 1 ms.

### For the owner to decide
Each of these follows the written rules, but could mislead a player.
- **A list with commas plays with almost no words.** `cat, dog, emu` gives a game with EMU alone. The
  only warning is "1 word (2 skipped)" in the title.
- **`fits` can name a word that wouldn't itself score.** With `--seed 7`, after `a1 e` and `d1 a`,
  `fits 1` offers both BAD and AD for `E.BA..`. They're the same move, and only BAD would score.

These gaps were seen too, but the owner's tickets have already settled them.
- With the list BED, OBE and DOG, `fits` says that no word can improve `.BED..`, and `plan` has
  nothing for it, even with O, O and G in the rack.
- `--seed 42 --side down` shows the rack that the computer starts with under `--seed 42`.
- 35 built-in words, such as PIZZA, can't be spelled with the tiles.
- `# my list` in a list adds MY and LIST.
- If a tried move leaves one square, its threat says "block with", though no turn is left to block.
