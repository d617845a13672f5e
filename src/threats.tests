import ./command { Command }
import ./duel { player_view }
import ./duel_helpers {
  at_every_turn, built_in_duel, dense_words, gentle_duel, model_of, next_move, sparse_words, typed,
}
import ./helpers { agreed_on, list_of, rack_of, sheet_of, with_fillers, written }
import ./scoring { score }

// The player scores down, so the threats are in the rows.
fn down(rows: Str, rack: Str) -> View {
  View { sheet: sheet_of(rows), direction: :down, rack: rack_of(rack) }
}

fn shown(rows: Str, rack: Str, words: Str) -> Text { for_sheet(down(rows, rack), agreed_on(words)) }

test "nothing is a threat once the computer has no turn left" {
  rows = "C.TTTT" + " TTTTTT".repeat(4)
  expect shown("{rows} TTTTTT", "AOOOOOT", "cat cot at") == "No threats."
  expect shown("{rows} TTTTT.", "AOOOOOT", "cat cot at")
    == "b1: computer +3 with A O; block with T (computer +0)"
}

test "a block gives the least that it can, which may be points but not the whole threat" {
  expect shown("C.T", "IIIIIOO", "cot it") == "b1: computer +3 with O; block with I (computer +1)"
  expect shown("C.T", "OOOOOOO", "cot it") == "b1: computer +3 with O; you have no block"
}

test "a letter that would give more than the threat is no block" {
  // The fillers leave Z with seven tiles, and the player holds them all.
  words = with_fillers("zoo to zzzzzz")
  expect agreed_on(words).tiles.count('Z') == 7
  expect shown(".OO", "ZZZZZZZ", words) == "a1: computer +1 with T; you have no block"
}

// The fillers leave Z with one tile.
fn words_with_one_z() -> Text { with_fillers("zoo to") }

test "a letter counts only while one of its tiles is unseen" {
  words = words_with_one_z()
  expect shown(".OO", "SSSSSSS", words) == "a1: computer +3 with Z; block with S (computer +0)"

  (rows, rack) = each((".OO Z", "SSSSSSS"), (".OO", "SSSSSSZ"))
  expect shown(rows, rack, words) == "a1: computer +1 with T; block with S (computer +0)"
}

// The player writes the letter at a1.
fn shown_after(letter: Letter, rows: Str, rack: Str, words: Str) -> Text {
  (move, agreed) = (Move { square: Square { row: 0, column: 0 }, letter }, agreed_on(words))
  Outlook.after_move(move, down(rows, rack), agreed.tiles).report(agreed.list)
}

test "after a move, the last square is the computer's" {
  rows = " TTTTTT".repeat(5)
  expect shown_after('C', "..TTTT{rows}", "ACOOOOT", "cat cot at")
    == "b1: computer +3 with A O; block with T (computer +0)"
  expect shown_after('C', ".TTTTT{rows}", "ACOOOOT", "cat cot at") == "No threats."
}

test "a move's letter can block only if the rack has another" {
  expect shown_after('C', "..T", "OOOCOOO", "cot") == "b1: computer +3 with O; you have no block"
  expect shown_after('C', "..T", "OOOCOOC", "cot")
    == "b1: computer +3 with O; block with C (computer +0)"
}

test "a move's tile isn't unseen once it has left the rack" {
  expect shown_after('S', "...... .OO", "SSSSSSS", words_with_one_z())
    == "a2: computer +3 with Z; block with S (computer +0)"
  expect shown_after('Z', "...... .OO", "SSSSSSZ", words_with_one_z())
    == "a2: computer +1 with T; block with S (computer +0)"
}

test "an empty sheet has no threats" {
  var duel = built_in_duel(:across, :steady, 7)
  expect duel.respond("threats") == "No threats."
}

test "threats after two moves across" {
  var duel = built_in_duel(:across, :steady, 7, "a1e d1a")

  // EX is listed, but the player holds the only X, so at a2 it's neither a threat nor a block.
  expect duel.respond("threats") == """
    d3: computer +2 with H K P; block with E I R S T W X (computer +0)
    a2: computer +1 with H; block with E I R S T W (computer +0)
    c2: computer +1 with E Y; block with I R S T W X (computer +0)
    """
}

test "threats after three moves down" {
  var duel = built_in_duel(:down, :gentle, 2, "d2g d3r d4e")
  expect duel.respond("threats") == """
    b3: computer +2 with F N T; block with B G O R U W (computer +0)
    e3: computer +2 with B C E; block with G O R T U W (computer +0)
    c1: computer +1 with B H M W Y; block with G O R T U (computer +0)
    e1: computer +1 with H X; block with B G O R T U W (computer +0)
    c4: computer +1 with B H M W Y; block with G O R T U (computer +0)
    """
}

test "no block is offered where every tile would score the whole threat" {
  var duel = built_in_duel(:down, :steady, 1214, "c5h c4a e5b b5i f5a")
  expect duel.prompt() == "Your rack is C G R R R T Y. Your move?"
  expect duel.respond("threats") == """
    d4: computer +3 with C G L P R T W X Y; you have no block
    d5: computer +3 with O U; block with C G R T Y (computer +0)
    b4: computer +1 with H M P; block with C G R T Y (computer +0)
    f4: computer +1 with H X; block with C G R T Y (computer +0)
    a5: computer +1 with H P; block with C G R T Y (computer +0)
    """
  expect duel.respond("try a1 c").lines()[1]
    == "d4: computer +3 with C G L P R T W X Y; you have no block"
}

test "at every turn, threats agrees with a slow model" (seed: Int) {
  set_time_limit(120s)
  words = each(sparse_words(seed), dense_words())
  at_every_turn(gentle_duel(words, each(Direction.all), seed), (edit duel) => {
    expect duel.respond("threats") == model_of(duel, words).threats()
  })
}

// Writes each letter that a reply offers as a block, and compares what it scores with the threat.
fn check_blocks(reply: Str, before: Sheet, computer: Direction, list: WordList) {
  for line in reply.lines() {
    (threat, some(block)) = line.cut_text("; block with ") else continue
    threatened = threat.words().list()[2].to_int() else panic("no rise")
    for letter in block.cut_text(" (").0.words() {
      :write(move) = Command.parse("{threat[..2]} {letter}") else panic("not a move")
      after = written(before, move)
      expect score(after, computer, list) - score(before, computer, list) < threatened
    }
  }
}

test "every block that's printed gives the computer less than its threat" (seed: Int) {
  set_time_limit(120s)
  (you, list) = (each(Direction.all), list_of(dense_words().join(" ")))
  at_every_turn(gentle_duel(dense_words(), you, seed), (edit duel) => {
    (before, move) = (player_view(duel).sheet, next_move(duel))
    (now, tried) = (duel.respond("threats"), duel.respond("try {typed(move)}"))
    check_blocks(now, before, you.other(), list)
    check_blocks(tried, written(before, move), you.other(), list)
  })
}
