import ./helpers { list_of, rack_of, sheet_of }

fn across(rows: Str, rack: Str) -> View {
  View { sheet: sheet_of(rows), direction: :across, rack: rack_of(rack) }
}

// Returns the word and the start of each plan for the first row, as in "AT 1, CAT 0".
fn found(rows: Str, rack: Str, words: Str) -> Text {
  plans = plans_in(0, across(rows, rack), list_of(words))
  plans.map(plan => "{plan.word} {plan.span.start}").join(", ")
}

test "a plan agrees with the letters that are there, and needs no tile for them" {
  expect found("C.TX", "AOZZZZZ", "cat cot cut oat") == "CAT 0, COT 0"
}

test "a letter that's missing twice needs two tiles" {
  expect found("T..XXX", "OZZZZZZ", "to too") == "TO 0"
  expect found("T..XXX", "OOZZZZZ", "to too") == "TO 0, TOO 0"
}

test "each missing letter needs a turn, and this one counts" {
  full = "XXXXXX ".repeat(5)
  expect found("C..XXX {full}", "ATZZZZZ", "cat") == ""
  expect found("C..XX. {full}", "ATZZZZZ", "cat") == "CAT 0"
}

test "a word that's already there, or only equals the line's score, is no plan" {
  expect found("CAT..X", "CATENZZ", "cat ten") == ""
}

test "a plan's word may tie with another for the same squares, but not lose to it" {
  expect found("CA.ENX", "TZZZZZZ", "at cat ten") == "CAT 0, TEN 2"
}

test "a plan that hands the computer a word ranks lower" {
  (view, list) = (across("C.T .T . . . .....C", "AOOOOOO"), list_of("cat cot at"))
  expect for_line(:across, 2, view, list) == "Your rack has no plan for row 3."
  expect for_line(:across, 0, view, list) == """
    COT in row 1: b1 o (you +3, computer +0)
    CAT in row 1: b1 a (you +3, computer +1)
    """
}

test "with one turn left, only a plan of one move is shown" {
  (rows, list) = ("C..TTT" + " TTTTTT".repeat(5), list_of("cat cot at"))
  expect for_sheet(across(rows, "AOOOOOT"), list) == "AT in row 1: c1 a (you +1, computer +1)"
  expect for_sheet(across(rows, "OOOOOOO"), list) == "Your rack has no plan."
}

test "a plan is shown even if it gives the computer more" {
  view = View { ..across("C.TTTT" + " TTTTTT".repeat(5), "AOOOOOT"), direction: :down }
  list = list_of("cat cot at")
  expect for_sheet(view, list) == "AT in column b: b1 a (you +1, computer +3)"
  expect for_line(:down, 2, view, list) == "Your rack has no plan for column c."
}

test "points per move aren't rounded" {
  // That's 2.5 a move against 2. Rounded down, they'd tie, and the shorter plan would come first.
  expect for_sheet(across("", "PLANETZ"), list_of("plane planet")) == """
    PLANET in row 1: a1 p, b1 l, c1 a, d1 n, e1 e, f1 t (you +15, computer +0)
    PLANE in row 2: a2 p, b2 l, c2 a, d2 n, e2 e (you +10, computer +0)
    """
}
