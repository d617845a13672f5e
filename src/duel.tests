import ./duel_helpers {
  at_every_turn, built_in_duel, dense_words, duel_in_progress, gentle_duel, legal_move, model_of,
  next_move, play_next_move, small_duel, sparse_words, turn_of, typed,
}
import ./helpers { list_of, written }
import ./promise { Index }
import ./sheet { blank }

// Lets the tests of other modules see what the player can.
pub fn player_view(duel: Duel) -> View { duel.game.view(duel.you) }

fn Duel.letters_written(self) -> Int { 36 - @game.sheet.empty_squares().size }

test "Across writes first, whoever that is" {
  expect small_duel(:across, :steady, 1).letters_written() == 0
  expect small_duel(:down, :steady, 1).letters_written() == 1
}

test "a mistake is explained, and doesn't cost the turn" {
  var duel = Duel.new(list_of("aa"), :across, :steady, 1)
  expect duel.respond("a1 a").starts_with("The computer writes A at ")

  before = duel.game
  expect duel.respond("a1 a") == "a1 is taken, and a letter never changes."
  expect duel.respond("f6 b") == "You have no B."
  expect duel.respond("g6 a").starts_with("That's off the sheet.")
  expect duel.respond("pass").starts_with("Type a square and a letter")
  expect duel.game == before
}

test "asking about the sheet or the list doesn't cost the turn" {
  var duel = small_duel(:down, :steady, 1)
  before = duel.game
  _ = duel.respond(each("sheet", "promise", "fits 1", "fits a", "check ten", "help"))
  expect duel.game == before and not duel.is_over()
}

test "a question gets the same answer whatever was dealt" {
  question = each("sheet", "promise", "fits 1", "fits a", "check ten", "check toe", "help")
  var duel = small_duel(:across, :steady, 1), other = small_duel(:across, :steady, each(2..5))
  for direction in Direction.all {
    expect duel.game.view(direction).rack.sorted() != other.game.view(direction).rack.sorted()
  }

  expect duel.respond(question) == other.respond(question)
}

test "the prompt shows the player's own rack, in order" {
  you = each(Direction.all)
  duel = duel_in_progress(you)
  rack = duel.game.view(you).rack.sorted()
  expect rack != duel.game.view(you.other()).rack.sorted()
  expect duel.prompt() == "Your rack is {rack.map(tile => "{Char(tile)}").join(" ")}. Your move?"
}

test "the other questions are answered from this duel's sheet, sides and list" {
  you = each(Direction.all)
  var duel = duel_in_progress(you)
  drawn = duel.game.sheet
  index = Index.new(duel.list, TileSet.for_list(duel.list))
  expect duel.respond("promise") == display.promise_maps(drawn, you, index)
  expect duel.respond(each("sheet", "")) == display.readings(drawn, duel.latest, you, duel.list)
  expect duel.respond("check tone") == "TONE is in the list, and is worth 6 points."
  expect duel.respond("check ink") == "INK isn't in the list."
  expect duel.respond("help") == help
}

test "advice on an empty sheet" {
  var duel = built_in_duel(:across, :steady, 7)
  expect duel.respond("threats") == "No threats."
  expect duel.respond("plan c") == "You score across, so name a row."
  expect duel.respond("plan") == """
    EXTRAS in row 1: a1 e, b1 x, c1 t, d1 r, e1 a, f1 s (you +15, computer +0)
    RAWEST in row 2: a2 r, b2 a, c2 w, d2 e, e2 s, f2 t (you +15, computer +0)
    WATERS in row 3: a3 w, b3 a, c3 t, d3 e, e3 r, f3 s (you +15, computer +0)
    ASTER in row 4: a4 a, b4 s, c4 t, d4 e, e4 r (you +10, computer +0)
    EXTRA in row 5: a5 e, b5 x, c5 t, d5 r, e5 a (you +10, computer +0)
    RATES in row 6: a6 r, b6 a, c6 t, d6 e, e6 s (you +10, computer +0)
    """
}

test "advice after two moves across" {
  var duel = built_in_duel(:across, :steady, 7, "a1e d1a")
  expect duel.respond("plan 1") == """
    BAR in row 1: e1 r (you +3, computer +0)
    BAT in row 1: e1 t (you +3, computer +0)
    BAIT in row 1: e1 i, f1 t (you +6, computer +0)
    BARE in row 1: e1 r, f1 e (you +6, computer +0)
    BARS in row 1: e1 r, f1 s (you +6, computer +0)
    """

  // EX is listed, but the player holds the only X, so at a2 it's neither a threat nor a block.
  expect duel.respond("threats") == """
    d3: computer +2 with H K P; block with E I R S T W X (computer +0)
    a2: computer +1 with H; block with E I R S T W (computer +0)
    c2: computer +1 with E Y; block with I R S T W X (computer +0)
    """
}

test "advice after three moves down" {
  var duel = built_in_duel(:down, :gentle, 2, "d2g d3r d4e")
  expect duel.respond("plan 4") == "You score down, so name a column."
  expect duel.respond("plan d") == """
    EGRET in column d: d5 t (you +10, computer +0)
    GREW in column d: d5 w (you +6, computer +0)
    EGO in column d: d5 g, d6 o (you +3, computer +0)
    ERG in column d: d5 r, d6 g (you +3, computer +0)
    OR in column d: d5 o, d6 r (you +1, computer +0)
    """
  expect duel.respond("threats") == """
    b3: computer +2 with F N T; block with B G O R U W (computer +0)
    e3: computer +2 with B C E; block with G O R T U W (computer +0)
    c1: computer +1 with B H M W Y; block with G O R T U (computer +0)
    e1: computer +1 with H X; block with B G O R T U W (computer +0)
    c4: computer +1 with B H M W Y; block with G O R T U (computer +0)
    """
}

test "plan refuses a bad line name as fits does" {
  var duel = small_duel(each(Direction.all), :steady, 1)
  name = each("0", "7", "g", "12", "c4", "?", "é", "1 2")
  expect duel.respond("plan {name}") == duel.respond("fits {name}")
}

test "trying a move on an empty sheet" {
  var duel = built_in_duel(:across, :steady, 42)
  expect duel.respond("try a6 x") == """
    X at a6: you +0, computer +0
    a5: computer +1 with A E O; block with B I Q R U (computer +0)
    """

  for line in ["try a1 x", "try x a1", "TRY A1X"] {
    expect duel.respond(line) == "X at a1: you +0, computer +0\nNo threats."
  }

  expect duel.respond("sheet") == display.readings(Sheet.new(), none, :across, duel.list)
  expect duel.prompt() == "Your rack is B I Q R R U X. Your move?"
}

// The top rows are LSHT.. and .CE..., and the rack is A A E K O Q R.
fn duel_with_he() -> Duel { built_in_duel(:across, :steady, 166, "a1l c1h b2c") }

test "trying a move shows old threats and new" {
  var duel = duel_with_he()
  expect duel.respond("try c3 a") == """
    A at c3: you +0, computer +0
    c4: computer +5 with D L P R T; block with A E K O Q (computer +0)
    a2: computer +1 with O; block with A E K Q R (computer +0)
    d2: computer +1 with O; block with A E K Q R (computer +0)
    """
  expect duel.respond("try a2 a") == """
    A at a2: you +3, computer +0
    a3: computer +3 with B D G M P W X Y; block with A E K O Q R (computer +0)
    c3: computer +2 with H M N P R W X Y; block with A E K O Q (computer +0)
    d2: computer +1 with O; block with A E K Q R (computer +0)
    """
}

test "no block is offered where every tile would score the whole threat" {
  var duel = built_in_duel(:down, :steady, 1214, "c5h c4a e5b b5i f5a")
  expect duel.prompt() == "Your rack is C G R R R T Y. Your move?"
  expect duel.respond("threats") == """
    d4: computer +3 with C G L P R T W X Y; you have no block
    d5: computer +3 with O U; block with C G R T Y (computer +0)
    b4: computer +1 with H M P; block with C G R T Y (computer +0)
    f4: computer +1 with H X; block with C G R T Y (computer +0)
    a5: computer +1 with H P; block with C G R T Y (computer +0)
    """
  expect duel.respond("try a1 c").lines()[1]
    == "d4: computer +3 with C G L P R T W X Y; you have no block"
}

test "trying a bad move gets just the refusal" {
  var duel = duel_with_he()
  expect duel.respond("try a1 e") == "a1 is taken, and a letter never changes."
  expect duel.respond("try a1 z") == "a1 is taken, and a letter never changes."
  expect duel.respond("try c3 z") == "You have no Z."
  expect duel.respond("try g1 e")
    == "That's off the sheet. Columns are a to f, and rows are 1 to 6."
  for line in ["try", "try e 4c", "try plan", "try quit"] {
    expect duel.respond(line) == "Type a square and a letter, such as c4 e, or type help."
  }

  expect not duel.is_over()
}

test "a game ends after 18 moves each, with a verdict" {
  var duel = small_duel(each(Direction.all), each(Level.all), 3)
  for turn in 1..=18 {
    expect not duel.is_over() and duel.game.turn == duel.you
    expect play_next_move(edit duel).contains("Read across") == (turn == 18)
  }

  expect duel.is_over() and duel.letters_written() == 36
}

test "sharp takes a sure win with two squares empty" {
  moves = "d1j b6n d6k a1i c4k b1g d5c b4b b3g c2h d2s c3f e3d e4u f1i c6i e1d"
  duel = built_in_duel(:down, :sharp, 258, moves)
  [square] = duel.game.sheet.empty_squares() else panic("one square should be left")
  for letter in "AETUV".bytes {
    finished = written(duel.game.sheet, Move { square, letter })
    (theirs, yours) = (score(finished, :across, duel.list), score(finished, :down, duel.list))
    expect theirs > yours
    expect finished.at(Square { row: 4, column: 5 }) != 'M' or (theirs, yours) == (12, 11)
  }
}

// All that's said about a move of the computer's. Anything more might give its rack away.
fn Duel.report_of(self, move: Move) -> Text {
  "The computer writes {Char(move.letter)} at {display.square_name(move.square)}.\n\n"
    + display.readings(@game.sheet, move.square, @you, @list)
}

test "the opening has the rules, your side and any first move, and nothing else" {
  you = each(Direction.all)
  var duel = Duel.new(list_of("at to ten"), you, :steady, 1)
  first_move = duel.computer.choose(duel.game.view(:across), duel.list) else panic("no move")
  opening = duel.begin()
  expect opening == match you {
    :across =>
      "{help}\n\nYou score across.\n\n{display.readings(Sheet.new(), none, you, duel.list)}"
    :down => "{help}\n\nYou score down.\n\n{duel.report_of(first_move)}"
  }
}

test "the computer plays and announces the move that it would choose from its view alone" {
  level = each(Level.all)
  var duel = small_duel(each(Direction.all), level, 2)
  stranger = Computer.new(level, duel.list)
  for _ in 0..17 {
    move = next_move(duel)
    var game = copy duel.game
    game.play(move)
    expected = stranger.choose(game.view(game.turn), duel.list) else panic("no move")
    game.play(expected)

    reply = duel.respond(typed(move))
    expect duel.game == game
    expect reply == duel.report_of(expected)
  }
}

test "the last letter is marked when it's the player's" {
  var duel = small_duel(:down, :gentle, 1)
  for _ in 0..17 { _ = play_next_move(edit duel) }
  last = next_move(duel)
  reply = duel.respond(typed(last))
  expect reply.starts_with(display.readings(duel.game.sheet, last.square, :down, duel.list))
}

type Typed = legal_move(u8) | any_move(Move) | noise(List<u8>)

test "nothing that's typed changes a placed letter" (
  you: Direction,
  seed: Int,
  lines: List<Typed>,
) {
  var duel = small_duel(you, :steady, seed)
  for line in lines {
    if duel.is_over() { break }
    before = duel.game.sheet
    _ = match line {
      :legal_move(choice) => duel.respond(typed(legal_move(duel, choice)))
      :any_move(move) => duel.respond(typed(move))
      :noise(bytes) => duel.respond(bytes)
    }

    expect duel.is_over() or duel.game.turn == you
    for row in 0..6 {
      for column in 0..6 {
        square = Square { row, column }
        expect before.at(square) == blank or duel.game.sheet.at(square) == before.at(square)
      }
    }
  }
}

fn Duel.check_advice(edit self, words: [Text]) {
  model = model_of(self, words)
  by_line = [0, 1, 2, 3, 4, 5].map(number => @respond("plan {display.line_name(@you, number)}"))
  expect [@respond("plan")] + by_line == model.plans()
  expect @respond("threats") == model.threats()
}

test "at every turn, plan and threats agree with a slow model" (seed: Int) {
  set_time_limit(120s)
  words = each(sparse_words(seed), dense_words())
  at_every_turn(
    gentle_duel(words, each(Direction.all), seed),
    (edit duel) => duel.check_advice(words),
  )
}

test "at every turn, try agrees with a slow model" (seed: Int, any_move: Move) {
  set_time_limit(120s)
  words = each(sparse_words(seed), dense_words())
  at_every_turn(gentle_duel(words, each(Direction.all), seed), (edit duel) => {
    for move in [legal_move(duel, seed.floor_mod(1000) + turn_of(duel)), any_move] {
      square = 6 * move.square.row + move.square.column
      expect duel.respond("try {typed(move)}") == model_of(duel, words).trial(square, move.letter)
    }
  })
}

test "try accepts just the moves that the game does, and refuses the rest in its words" {
  duel = duel_in_progress(each(Direction.all))
  for square in Sheet.new().empty_squares() {
    for letter in "AELNORTZ".bytes {
      move = Move { square, letter }
      var played = copy duel
      (tried, made) = (played.respond("try {typed(move)}"), played.respond(typed(move)))
      if played.game == duel.game {
        expect tried == made
      } else {
        expect tried.starts_with("{Char(letter)} at {display.square_name(square)}: you +")
      }
    }
  }
}

// Types a plan's moves as they were printed. Returns false if the computer takes a square first.
fn Duel.follow(edit self, plan: Str) -> Bool {
  before = @game.sheet
  var alone = copy before
  (moves, rises) = (plan.cut_text(": ").1 else panic("no moves")).cut_text(" (")
  for step in moves.split_text(", ") {
    :write(move) = Command.parse(step) else panic("not a move")
    expect alone.at(move.square) == blank
    if @game.sheet.at(move.square) != blank { return false }

    _ = @respond(step)
    expect @game.sheet.at(move.square) == move.letter
    alone.write(move.square, move.letter)
  }

  yours = score(alone, @you, @list) - score(before, @you, @list)
  theirs = score(alone, @you.other(), @list) - score(before, @you.other(), @list)
  expect rises == "you +{yours}, computer +{theirs})"
  true
}

test "each plan can be typed as it's shown, and its letters add what it says" (seed: Int) {
  set_time_limit(120s)
  var finished = 0
  at_every_turn(gentle_duel(dense_words(), each(Direction.all), seed), (edit duel) => {
    for plan in duel.respond("plan").lines().filter(line => line != "Your rack has no plan.") {
      var trial = copy duel
      if trial.follow(plan) { finished += 1 }
    }
  })

  expect finished > 0
}

// Writes each letter that a reply offers as a block, and compares what it scores with the threat.
fn Duel.check_blocks(self, reply: Str, before: Sheet) {
  for line in reply.lines() {
    (threat, some(block)) = line.cut_text("; block with ") else continue
    threatened = threat.words().list()[2].to_int() else panic("no rise")
    for letter in block.cut_text(" (").0.words() {
      :write(move) = Command.parse("{threat[..2]} {letter}") else panic("not a move")
      after = written(before, move)
      expect score(after, @you.other(), @list) - score(before, @you.other(), @list) < threatened
    }
  }
}

test "every block that's printed gives the computer less than its threat" (seed: Int) {
  set_time_limit(120s)
  at_every_turn(gentle_duel(dense_words(), each(Direction.all), seed), (edit duel) => {
    (before, move) = (duel.game.sheet, next_move(duel))
    (now, tried) = (duel.respond("threats"), duel.respond("try {typed(move)}"))
    duel.check_blocks(now, before)
    duel.check_blocks(tried, written(before, move))
  })
}

test "a game goes the same way whether or not the player asks for advice" {
  (you, level) = (each(Direction.all), each(Level.all))
  var silent = small_duel(you, level, 3), curious = small_duel(you, level, 3)
  while not silent.is_over() {
    for question in ["plan", "plan 1", "plan a", "threats"] { _ = curious.respond(question) }
    for variation in 0..3 {
      _ = curious.respond("try {typed(next_move(curious, variation))}")
    }

    expect curious.respond("sheet") == silent.respond("sheet")
    expect play_next_move(edit curious) == play_next_move(edit silent)
    expect curious.game == silent.game
  }
}
