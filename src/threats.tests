import ./helpers { list_of, rack_of, sheet_of }

// The player scores down, so the threats are in the rows.
fn shown(rows: Str, rack: Str, words: Str) -> Text {
  list = list_of(words)
  view = View { sheet: sheet_of(rows), direction: :down, rack: rack_of(rack) }
  for_sheet(view, list, TileSet.for_list(list))
}

test "nothing is a threat once the computer has no turn left" {
  rows = "C.TTTT" + " TTTTTT".repeat(4)
  expect shown("{rows} TTTTTT", "AOOOOOT", "cat cot at") == "No threats."
  expect shown("{rows} TTTTT.", "AOOOOOT", "cat cot at")
    == "b1: computer +3 with A O; block with T (computer +0)"
}

test "a block gives the least that it can, which may be points but not the whole threat" {
  expect shown("C.T", "IIIIIOO", "cot it") == "b1: computer +3 with O; block with I (computer +1)"
  expect shown("C.T", "OOOOOOO", "cot it") == "b1: computer +3 with O; you have no block"
}

test "a letter that would give more than the threat is no block" {
  // The fillers leave Z with seven tiles, and the player holds them all.
  words = "zoo to zzzzzz " + "abcdefghijklmnp".chars.map(letter => "ss{letter}sss").join(" ")
  expect shown(".OO", "ZZZZZZZ", words) == "a1: computer +1 with T; you have no block"
}

// The fillers leave Z with one tile.
fn words_with_one_z() -> Text {
  "zoo to " + "abcdefghijklmnop".chars.map(letter => "ss{letter}sss").join(" ")
}

test "a letter counts only while one of its tiles is unseen" {
  words = words_with_one_z()
  expect shown(".OO", "SSSSSSS", words) == "a1: computer +3 with Z; block with S (computer +0)"

  (rows, rack) = each((".OO Z", "SSSSSSS"), (".OO", "SSSSSSZ"))
  expect shown(rows, rack, words) == "a1: computer +1 with T; block with S (computer +0)"
}

// The player scores down, and writes the letter at a1.
fn shown_after(letter: Letter, rows: Str, rack: Str, words: Str) -> Text {
  list = list_of(words)
  view = View { sheet: sheet_of(rows), direction: :down, rack: rack_of(rack) }
  move = Move { square: Square { row: 0, column: 0 }, letter }
  after_move(move, view, list, TileSet.for_list(list))
}

test "after a move, the last square is the computer's" {
  rows = " TTTTTT".repeat(5)
  expect shown_after('C', "..TTTT{rows}", "ACOOOOT", "cat cot at")
    == "b1: computer +3 with A O; block with T (computer +0)"
  expect shown_after('C', ".TTTTT{rows}", "ACOOOOT", "cat cot at") == "No threats."
}

test "a move's letter can block only if the rack has another" {
  expect shown_after('C', "..T", "OOOCOOO", "cot") == "b1: computer +3 with O; you have no block"
  expect shown_after('C', "..T", "OOOCOOC", "cot")
    == "b1: computer +3 with O; block with C (computer +0)"
}

test "a move's tile isn't unseen once it has left the rack" {
  expect shown_after('S', "...... .OO", "SSSSSSS", words_with_one_z())
    == "a2: computer +3 with Z; block with S (computer +0)"
  expect shown_after('Z', "...... .OO", "SSSSSSZ", words_with_one_z())
    == "a2: computer +1 with T; block with S (computer +0)"
}
