import ./helpers { list_of, rack_of, sheet_of }

fn across(rows: Str, rack: Str) -> View {
  View { sheet: sheet_of(rows), direction: :across, rack: rack_of(rack) }
}

// Returns the word and the start of each plan for the first row, as in "AT 1, CAT 0".
fn found(rows: Str, rack: Str, words: Str) -> Text {
  plans = plans_in(0, across(rows, rack), list_of(words))
  plans.map(plan => "{plan.word} {plan.span.start}").join(", ")
}

test "a plan agrees with the letters that are there, and needs no tile for them" {
  expect found("C.TX", "AOZZZZZ", "cat cot cut oat") == "CAT 0, COT 0"
}

test "a letter that's missing twice needs two tiles" {
  expect found("T..XXX", "OZZZZZZ", "to too") == "TO 0"
  expect found("T..XXX", "OOZZZZZ", "to too") == "TO 0, TOO 0"
}

test "each missing letter needs a turn, and this one counts" {
  full = "XXXXXX ".repeat(5)
  expect found("C..XXX {full}", "ATZZZZZ", "cat") == ""
  expect found("C..XX. {full}", "ATZZZZZ", "cat") == "CAT 0"
}

test "a word that's already there, or only equals the line's score, is no plan" {
  expect found("CAT..X", "CATENZZ", "cat ten") == ""
}

test "a plan's word may tie with another for the same squares, but not lose to it" {
  expect found("CA.ENX", "TZZZZZZ", "at cat ten") == "CAT 0, TEN 2"
}
