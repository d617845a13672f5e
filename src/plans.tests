import ./command { Command }
import ./duel { Duel, player_view }
import ./duel_helpers {
  at_every_turn, built_in_duel, dense_words, gentle_duel, model_of, small_duel, sparse_words,
}
import ./helpers { list_of, rack_of, sheet_of }
import ./scoring { score }

fn across(rows: Str, rack: Str) -> View {
  View { sheet: sheet_of(rows), direction: :across, rack: rack_of(rack) }
}

// Returns the word and the start of each plan for the first row, as in "AT 1, CAT 0".
fn found(rows: Str, rack: Str, words: Str) -> Text {
  plans = plans_in(0, across(rows, rack), list_of(words))
  plans.map(plan => "{plan.word} {plan.span.start}").join(", ")
}

test "a plan agrees with the letters that are there, and needs no tile for them" {
  expect found("C.TX", "AOZZZZZ", "cat cot cut oat") == "CAT 0, COT 0"
}

test "a letter that's missing twice needs two tiles" {
  expect found("T..XXX", "OZZZZZZ", "to too") == "TO 0"
  expect found("T..XXX", "OOZZZZZ", "to too") == "TO 0, TOO 0"
}

test "each missing letter needs a turn, and this one counts" {
  full = "XXXXXX ".repeat(5)
  expect found("C..XXX {full}", "ATZZZZZ", "cat") == ""
  expect found("C..XX. {full}", "ATZZZZZ", "cat") == "CAT 0"
}

test "a word that's already there, or only equals the line's score, is no plan" {
  expect found("CAT..X", "CATENZZ", "cat ten") == ""
}

test "two words that would improve a line only together are no plan" {
  expect for_line(:across, 0, across(".BED", "BBDDGOO"), list_of("bed obe dog"))
    == "Your rack has no plan for row 1."
}

test "a plan's word may tie with another for the same squares, but not lose to it" {
  expect found("CA.ENX", "TZZZZZZ", "at cat ten") == "CAT 0, TEN 2"
}

test "a plan that hands the computer a word ranks lower" {
  (view, list) = (across("C.T .T . . . .....C", "AOOOOOO"), list_of("cat cot at"))
  expect for_line(:across, 2, view, list) == "Your rack has no plan for row 3."
  expect for_line(:across, 0, view, list) == """
    COT in row 1: b1 o (you +3, computer +0)
    CAT in row 1: b1 a (you +3, computer +1)
    """
}

test "with one turn left, only a plan of one move is shown" {
  (rows, list) = ("C..TTT" + " TTTTTT".repeat(5), list_of("cat cot at"))
  expect for_sheet(across(rows, "AOOOOOT"), list) == "AT in row 1: c1 a (you +1, computer +1)"
  expect for_sheet(across(rows, "OOOOOOO"), list) == "Your rack has no plan."
}

test "a plan is shown even if it gives the computer more" {
  view = View { ..across("C.TTTT" + " TTTTTT".repeat(5), "AOOOOOT"), direction: :down }
  list = list_of("cat cot at")
  expect for_sheet(view, list) == "AT in column b: b1 a (you +1, computer +3)"
  expect for_line(:down, 2, view, list) == "Your rack has no plan for column c."
}

test "points per move aren't rounded" {
  // That's 2.5 a move against 2. Rounded down, they'd tie, and the shorter plan would come first.
  expect for_sheet(across("", "PLANETZ"), list_of("plane planet")) == """
    PLANET in row 1: a1 p, b1 l, c1 a, d1 n, e1 e, f1 t (you +15, computer +0)
    PLANE in row 2: a2 p, b2 l, c2 a, d2 n, e2 e (you +10, computer +0)
    """
}

test "plans on an empty sheet" {
  var duel = built_in_duel(:across, :steady, 7)
  expect duel.respond("plan c") == "You score across, so name a row."
  expect duel.respond("plan") == """
    EXTRAS in row 1: a1 e, b1 x, c1 t, d1 r, e1 a, f1 s (you +15, computer +0)
    RAWEST in row 2: a2 r, b2 a, c2 w, d2 e, e2 s, f2 t (you +15, computer +0)
    WATERS in row 3: a3 w, b3 a, c3 t, d3 e, e3 r, f3 s (you +15, computer +0)
    ASTER in row 4: a4 a, b4 s, c4 t, d4 e, e4 r (you +10, computer +0)
    EXTRA in row 5: a5 e, b5 x, c5 t, d5 r, e5 a (you +10, computer +0)
    RATES in row 6: a6 r, b6 a, c6 t, d6 e, e6 s (you +10, computer +0)
    """
}

test "plans after two moves across" {
  var duel = built_in_duel(:across, :steady, 7, "a1e d1a")
  expect duel.respond("plan 1") == """
    BAR in row 1: e1 r (you +3, computer +0)
    BAT in row 1: e1 t (you +3, computer +0)
    BAIT in row 1: e1 i, f1 t (you +6, computer +0)
    BARE in row 1: e1 r, f1 e (you +6, computer +0)
    BARS in row 1: e1 r, f1 s (you +6, computer +0)
    """
}

test "plans after three moves down" {
  var duel = built_in_duel(:down, :gentle, 2, "d2g d3r d4e")
  expect duel.respond("plan 4") == "You score down, so name a column."
  expect duel.respond("plan d") == """
    EGRET in column d: d5 t (you +10, computer +0)
    GREW in column d: d5 w (you +6, computer +0)
    EGO in column d: d5 g, d6 o (you +3, computer +0)
    ERG in column d: d5 r, d6 g (you +3, computer +0)
    OR in column d: d5 o, d6 r (you +1, computer +0)
    """
}

test "plan refuses a bad line name as fits does" {
  var duel = small_duel(each(Direction.all), :steady, 1)
  name = each("0", "7", "g", "12", "c4", "?", "é", "1 2")
  expect duel.respond("plan {name}") == duel.respond("fits {name}")
}

test "at every turn, plan agrees with a slow model" (seed: Int) {
  set_time_limit(120s)
  (words, you) = (each(sparse_words(seed), dense_words()), each(Direction.all))
  at_every_turn(gentle_duel(words, you, seed), (edit duel) => {
    expected = model_of(duel, words).plans()
    by_line = [0, 1, 2, 3, 4, 5].map(number => duel.respond("plan {line_name(you, number)}"))
    expect [duel.respond("plan")] + by_line == expected
  })
}

// Types a plan's moves as they were printed. Returns false if the computer takes a square first.
fn follow(plan: Str, take duel: Duel, list: WordList) -> Bool {
  (before, you) = (player_view(duel).sheet, player_view(duel).direction)
  var alone = copy before
  (moves, rises) = (plan.cut_text(": ").1 else panic("no moves")).cut_text(" (")
  for typed in moves.split_text(", ") {
    :write(move) = Command.parse(typed) else panic("not a move")
    expect alone.at(move.square) == blank
    if player_view(duel).sheet.at(move.square) != blank { return false }

    _ = duel.respond(typed)
    expect player_view(duel).sheet.at(move.square) == move.letter
    alone.write(move.square, move.letter)
  }

  yours = score(alone, you, list) - score(before, you, list)
  theirs = score(alone, you.other(), list) - score(before, you.other(), list)
  expect rises == "you +{yours}, computer +{theirs})"
  true
}

test "each plan can be typed as it's shown, and its letters add what it says" (seed: Int) {
  set_time_limit(120s)
  list = list_of(dense_words().join(" "))
  var finished = 0
  at_every_turn(gentle_duel(dense_words(), each(Direction.all), seed), (edit duel) => {
    for plan in duel.respond("plan").lines().filter(line => line != "Your rack has no plan.") {
      if follow(plan, duel, list) { finished += 1 }
    }
  })

  expect finished > 0
}
