import ./helpers { AbWord, ab_texts, every_ab_line, line_of, list_of, sheet_of, slow_points }

// Returns the scoring words and their total, as in "CAT DOG 6".
fn scored(text: Str, words: Str) -> Text {
  reading = best_reading(line_of(text), list_of(words))
  (reading.spans.map(span => "{text[span.start..span.end]} ").join("")) + "{reading.points}"
}

test "longer words are worth more" {
  expect scored("PLANET", "an") == "AN 1"
  expect scored("PLANET", "an net") == "NET 3"
  expect scored("PLANET", "an net plan") == "PLAN 6"
  expect scored("PLANET", "an net plan plane") == "PLANE 10"
  expect scored("PLANET", "an net plan plane planet") == "PLANET 15"
}

test "words may touch, and the same word may score twice" {
  expect scored("CATDOG", "cat dog at do") == "CAT DOG 6"
  expect scored("ATATAT", "at") == "AT AT AT 3"
}

test "no square serves two words of a line" {
  expect scored("CATEN", "cat ten") == "CAT 3"
  expect scored("ATONES", "at to ones") == "AT ONES 7"
}

test "taking the first word that fits isn't always best" {
  expect scored("ASTONE", "as stone to") == "STONE 10"
}

test "a word isn't read backward or over a gap" {
  expect scored(each("TAC", "CA.T", "C.T", ""), "cat") == "0"
}

test "each side scores only in its own direction" {
  list = list_of("cat cows")
  expect score(sheet_of("CAT O W S"), :across, list) == 3
  expect score(sheet_of("CAT O W S"), :down, list) == 6
}

test "a word doesn't run on into the next line" {
  expect score(sheet_of("....CA T"), each(Direction.all), list_of("cat")) == 0
}

test "a word is in a best set if it ties, but not if it's beaten or isn't listed" {
  (line, list) = (line_of("CATEN"), list_of("cat ten at"))
  expect is_in_best_set(each(Span { start: 0, end: 3 }, Span { start: 2, end: 5 }), line, list)
  expect not is_in_best_set(Span { start: 1, end: each(3, 4) }, line, list)
}

test "a rise leaves out the points that a longer word takes over" {
  (before, after, list) = (sheet_of("CAR"), sheet_of("CART .T.O"), list_of("car cart at to"))
  expect rise(before, after, :across, list) == 3
  expect rise(before, after, :down, list) == 2
}

test "a line scores as much as the best way to cut it" (first: AbWord, more: List<AbWord>) {
  words = ab_texts([first] + more)
  list = list_of(words.join(" "))
  for text in every_ab_line() {
    expect best_reading(line_of(text), list).points == slow_points(text, words)
  }
}
