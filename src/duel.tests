// The conversation itself. Each kind of advice is tested beside the module that gives it.
import ./duel_helpers {
  duel_in_progress, legal_move, next_move, play_next_move, small_duel, small_list, typed,
}
import ./helpers { list_of }
import ./promise { Index }
import ./sheet { blank }

// These two let the tests of other modules look inside a duel.
pub fn player_view(duel: Duel) -> View { duel.game.view(duel.you) }
pub fn has_same_game(duel: Duel, other: Duel) -> Bool { duel.game == other.game }

fn Duel.letters_written(self) -> Int { 36 - @game.sheet.empty_squares().size }

test "Across writes first, whoever that is" {
  expect small_duel(:across, :steady, 1).letters_written() == 0
  expect small_duel(:down, :steady, 1).letters_written() == 1
}

test "a mistake is explained, and doesn't cost the turn" {
  var duel = Duel.new(list_of("aa"), :across, :steady, 1)
  expect duel.respond("a1 a").starts_with("The computer writes A at ")

  before = duel.game
  expect duel.respond("a1 a") == "a1 is taken, and a letter never changes."
  expect duel.respond("f6 b") == "You have no B."
  expect duel.respond("g6 a").starts_with("That's off the sheet.")
  expect duel.respond("pass").starts_with("Type a square and a letter")
  expect duel.game == before
}

test "asking about the sheet or the list doesn't cost the turn" {
  var duel = small_duel(:down, :steady, 1)
  before = duel.game
  _ = duel.respond(each("sheet", "promise", "fits 1", "fits a", "check ten", "help"))
  expect duel.game == before and not duel.is_over()
}

test "a question gets the same answer whatever was dealt" {
  question = each("sheet", "promise", "fits 1", "fits a", "check ten", "check toe", "help")
  var duel = small_duel(:across, :steady, 1), other = small_duel(:across, :steady, each(2..5))
  for direction in Direction.all {
    expect duel.game.view(direction).rack.sorted() != other.game.view(direction).rack.sorted()
  }

  expect duel.respond(question) == other.respond(question)
}

test "the prompt shows the player's own rack, in order" {
  you = each(Direction.all)
  duel = duel_in_progress(you)
  rack = duel.game.view(you).rack.sorted()
  expect rack != duel.game.view(you.other()).rack.sorted()
  expect duel.prompt() == "Your rack is {rack.map(tile => "{Char(tile)}").join(" ")}. Your move?"
}

test "the other questions are answered from this duel's sheet, sides and list" {
  you = each(Direction.all)
  var duel = duel_in_progress(you)
  drawn = duel.game.sheet
  index = Index.new(Agreement.new(small_list()))
  expect duel.respond("promise") == display.promise_maps(drawn, you, index)
  expect duel.respond(each("sheet", ""))
    == display.readings(drawn, duel.latest, you, duel.agreed.list)
  expect duel.respond("check tone") == "TONE is in the list, and is worth 6 points."
  expect duel.respond("check ink") == "INK isn't in the list."
  expect duel.respond("help") == help
}

test "a game ends after 18 moves each, with a verdict" {
  var duel = small_duel(each(Direction.all), each(Level.all), 3)
  for turn in 1..=18 {
    expect not duel.is_over() and duel.game.turn == duel.you
    expect play_next_move(edit duel).contains("Read across") == (turn == 18)
  }

  expect duel.is_over() and duel.letters_written() == 36
}

// All that's said about a move of the computer's. Anything more might give its rack away.
fn Duel.report_of(self, move: Move) -> Text {
  "The computer writes {Char(move.letter)} at {display.square_name(move.square)}.\n\n"
    + display.readings(@game.sheet, move.square, @you, @agreed.list)
}

test "the opening has the rules, your side and any first move, and nothing else" {
  you = each(Direction.all)
  var duel = Duel.new(list_of("at to ten"), you, :steady, 1)
  first_move = duel.computer.choose(duel.game.view(:across)) else panic("no move")
  opening = duel.begin()
  expect opening == match you {
    :across =>
      "{help}\n\nYou score across.\n\n{display.readings(Sheet.new(), none, you, duel.agreed.list)}"
    :down => "{help}\n\nYou score down.\n\n{duel.report_of(first_move)}"
  }
}

test "the computer plays and announces the move that it would choose from its view alone" {
  level = each(Level.all)
  var duel = small_duel(each(Direction.all), level, 2)
  stranger = Computer.new(level, Agreement.new(small_list()))
  for _ in 0..17 {
    move = next_move(duel)
    var game = copy duel.game
    game.play(move)
    expected = stranger.choose(game.view(game.turn)) else panic("no move")
    game.play(expected)

    reply = duel.respond(typed(move))
    expect duel.game == game
    expect reply == duel.report_of(expected)
  }
}

test "the last letter is marked when it's the player's" {
  var duel = small_duel(:down, :gentle, 1)
  for _ in 0..17 { _ = play_next_move(edit duel) }
  last = next_move(duel)
  reply = duel.respond(typed(last))
  expect reply.starts_with(display.readings(duel.game.sheet, last.square, :down, duel.agreed.list))
}

type Typed = legal_move(u8) | any_move(Move) | noise(List<u8>)

test "nothing that's typed changes a placed letter" (
  you: Direction,
  seed: Int,
  lines: List<Typed>,
) {
  var duel = small_duel(you, :steady, seed)
  for line in lines {
    if duel.is_over() { break }
    before = duel.game.sheet
    _ = match line {
      :legal_move(choice) => duel.respond(typed(legal_move(duel, choice)))
      :any_move(move) => duel.respond(typed(move))
      :noise(bytes) => duel.respond(bytes)
    }

    expect duel.is_over() or duel.game.turn == you
    for row in 0..6 {
      for column in 0..6 {
        square = Square { row, column }
        expect before.at(square) == blank or duel.game.sheet.at(square) == before.at(square)
      }
    }
  }
}

test "a game goes the same way whether or not the player asks for advice" {
  (you, level) = (each(Direction.all), each(Level.all))
  var silent = small_duel(you, level, 3), curious = small_duel(you, level, 3)
  while not silent.is_over() {
    for question in ["plan", "plan 1", "plan a", "threats"] { _ = curious.respond(question) }
    for variation in 0..3 {
      _ = curious.respond("try {typed(next_move(curious, variation))}")
    }

    expect curious.respond("sheet") == silent.respond("sheet")
    expect play_next_move(edit curious) == play_next_move(edit silent)
    expect curious.game == silent.game
  }
}
