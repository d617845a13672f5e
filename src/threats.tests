import ./helpers { list_of, rack_of, sheet_of }

// The player scores down, so the threats are in the rows.
fn shown(rows: Str, rack: Str, words: Str) -> Text {
  list = list_of(words)
  view = View { sheet: sheet_of(rows), direction: :down, rack: rack_of(rack) }
  for_sheet(view, list, TileSet.for_list(list))
}

test "nothing is a threat once the computer has no turn left" {
  rows = "C.TTTT" + " TTTTTT".repeat(4)
  expect shown("{rows} TTTTTT", "AOOOOOT", "cat cot at") == "No threats."
  expect shown("{rows} TTTTT.", "AOOOOOT", "cat cot at")
    == "b1: computer +3 with A O; block with T (computer +0)"
}

test "a block gives the least that it can, which may still be points" {
  expect shown("C.T", "IIIIIOO", "cot it") == "b1: computer +3 with O; block with I (computer +1)"
  expect shown("C.T", "OOOOOOO", "cot it") == "b1: computer +3 with O; block with O (computer +3)"
}

test "a letter counts only while one of its tiles is unseen" {
  // The fillers leave Z with one tile.
  words = "zoo to " + "abcdefghijklmnop".chars.map(letter => "ss{letter}sss").join(" ")
  expect shown(".OO", "SSSSSSS", words) == "a1: computer +3 with Z; block with S (computer +0)"

  (rows, rack) = each((".OO Z", "SSSSSSS"), (".OO", "SSSSSSZ"))
  expect shown(rows, rack, words) == "a1: computer +1 with T; block with S (computer +0)"
}
