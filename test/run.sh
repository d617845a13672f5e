#!/bin/sh
# Plays whole games with the built program, $PROGRAM. It runs in an empty folder.
set -eu

# Tries every letter in every square. The refused moves cost nothing, so this fills the sheet.
awk 'BEGIN {
  for (square = 0; square < 36; square++)
    for (letter = 0; letter < 26; letter++)
      printf "%c%d %c\n", 97 + square % 6, 1 + int(square / 6), 97 + letter
}' > moves

expect_finished_game() {
  "$PROGRAM" "$@" < moves > out
  test "$(grep -c '^The computer writes' out)" = 18
  tail -n 1 out | grep -Eq "^(You win|The computer wins|It's a draw), "
}

for level in gentle steady sharp; do
  expect_finished_game --level "$level" --side across --seed 1
  expect_finished_game --level "$level" --side down
done

# Input that can't be read is an error, and isn't taken for quitting.
status=0
"$PROGRAM" < . > out 2> errors || status=$?
test "$status" = 2
grep -q '^crossed-letter: "standard input"' errors

# A million entries, of which some 100,000 fit on the sheet. That's more than any English list has.
awk 'BEGIN {
  srand(1)
  for (entry = 0; entry < 1000000; entry++) {
    word = ""
    for (size = entry % 10 ? 9 : 6; size > 0; size--) word = word sprintf("%c", 97 + int(rand() * 26))
    print word
  }
}' > words
expect_finished_game --level sharp --words words
grep -q '(900,000 skipped)' out

# Every run of 2 to 6 letters from A to G is a word, so any order of a rack's tiles is a plan.
awk 'function spell(word,  letter) {
  if (length(word) > 1) print word
  if (length(word) < 6) for (letter = 97; letter < 104; letter++) spell(word sprintf("%c", letter))
}
BEGIN { spell("") }' > words
printf 'plan\nplan a\nthreats\n' | "$PROGRAM" --words words --side down --seed 1 > out
test "$(grep -c '^[A-G]* in column' out)" = 11
grep -q '^..: computer +1 with A B C D E F G; you have no block$' out

# Types `try` before every move, with that list. The computer opens at c1, and the rack has four
# different letters. Each square beside a letter in its row is a threat: 122 over the 35 squares tried.
sed 's/^/try /' moves | "$PROGRAM" --words words --side down --seed 1 > out
test "$(grep -c '^[A-G] at ..: you +' out)" = $((4 * 35))
test "$(grep -c '^..: computer +' out)" = $((4 * 122))
test "$(grep -c '^The computer writes' out)" = 1
