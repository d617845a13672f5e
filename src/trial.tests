import ./display { readings }
import ./duel { Duel, has_same_game }
import ./duel_helpers {
  at_every_turn, built_in_duel, dense_words, duel_in_progress, gentle_duel, legal_move, model_of,
  sparse_words, turn_of, typed,
}
import ./helpers { agreed_on, rack_of, sheet_of }
import ./sheet { Direction, Position, Sheet, Square }

// Tries an A in the top row of a sheet whose other rows are all T.
fn tried(top_row: Str, column: Position, you: Direction) -> Text {
  sheet = sheet_of(top_row + " TTTTTT".repeat(5))
  view = View { sheet, direction: you, rack: rack_of("AACOOOT") }
  move = Move { square: Square { row: 0, column }, letter: 'A' }
  for_move(move, view, agreed_on("cat cot at"))
}

test "the one square that a move leaves can be a threat" {
  expect tried("C..TTT", 2, :across) == """
    A at c1: you +1, computer +1
    b1: computer +1 with A; block with C O T (computer +0)
    """
}

test "a move that fills the sheet has no threats and no verdict" {
  expect tried("C.TTTT", 1, :down) == "A at b1: you +1, computer +3\nNo threats."
}

test "trying a move on an empty sheet" {
  var duel = built_in_duel(:across, :steady, 42)
  expect duel.respond("try a6 x") == """
    X at a6: you +0, computer +0
    a5: computer +1 with A E O; block with B I Q R U (computer +0)
    """

  for line in ["try a1 x", "try x a1", "TRY A1X"] {
    expect duel.respond(line) == "X at a1: you +0, computer +0\nNo threats."
  }

  expect duel.respond("sheet") == readings(Sheet.new(), none, :across, WordList.built_in())
  expect duel.prompt() == "Your rack is B I Q R R U X. Your move?"
}

// The top rows are LSHT.. and .CE..., and the rack is A A E K O Q R.
fn duel_with_he() -> Duel { built_in_duel(:across, :steady, 166, "a1l c1h b2c") }

test "trying a move shows old threats and new" {
  var duel = duel_with_he()
  expect duel.respond("try c3 a") == """
    A at c3: you +0, computer +0
    c4: computer +5 with D L P R T; block with A E K O Q (computer +0)
    a2: computer +1 with O; block with A E K Q R (computer +0)
    d2: computer +1 with O; block with A E K Q R (computer +0)
    """
  expect duel.respond("try a2 a") == """
    A at a2: you +3, computer +0
    a3: computer +3 with B D G M P W X Y; block with A E K O Q R (computer +0)
    c3: computer +2 with H M N P R W X Y; block with A E K O Q (computer +0)
    d2: computer +1 with O; block with A E K Q R (computer +0)
    """
}

test "trying a bad move gets just the refusal" {
  var duel = duel_with_he()
  expect duel.respond("try a1 e") == "a1 is taken, and a letter never changes."
  expect duel.respond("try a1 z") == "a1 is taken, and a letter never changes."
  expect duel.respond("try c3 z") == "You have no Z."
  expect duel.respond("try g1 e")
    == "That's off the sheet. Columns are a to f, and rows are 1 to 6."
  for line in ["try", "try e 4c", "try plan", "try quit"] {
    expect duel.respond(line) == "Type a square and a letter, such as c4 e, or type help."
  }

  expect not duel.is_over()
}

test "try accepts just the moves that the game does, and refuses the rest in its words" {
  duel = duel_in_progress(each(Direction.all))
  for square in Sheet.new().empty_squares() {
    for letter in "AELNORTZ".bytes {
      move = Move { square, letter }
      var played = copy duel
      (trial, made) = (played.respond("try {typed(move)}"), played.respond(typed(move)))
      if has_same_game(played, duel) {
        expect trial == made
      } else {
        expect trial.starts_with("{Char(letter)} at {square_name(square)}: you +")
      }
    }
  }
}

test "at every turn, try agrees with a slow model" (seed: Int, any_move: Move) {
  set_time_limit(120s)
  words = each(sparse_words(seed), dense_words())
  at_every_turn(gentle_duel(words, each(Direction.all), seed), (edit duel) => {
    for move in [legal_move(duel, seed.floor_mod(1000) + turn_of(duel)), any_move] {
      square = 6 * move.square.row + move.square.column
      expect duel.respond("try {typed(move)}") == model_of(duel, words).trial(square, move.letter)
    }
  })
}
