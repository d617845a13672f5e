// A game between the player and the computer, as a conversation: a line comes in, and text goes
// out.
import ./command { Command }
import ./computer { Computer, Level }
import ./display
import ./game { Game, Move }
import ./lookup
import ./sheet { Direction, Square, spelled }
import ./tiles { TileSet }
import ./word_list { WordList }

const help = """
  Take turns to write one letter from your rack in any empty square, until the sheet is full.
  Across scores words in the rows, and Down scores words in the columns, whoever wrote them.
  Words of 2, 3, 4, 5 and 6 letters are worth 1, 3, 6, 10 and 15 points. A line scores its best
  set of words that don't overlap, and those are shown in capitals.

    c4 e        write E in column c, row 4
    sheet       show the sheet and the scores
    promise     show which squares still hold promise for each side
    fits 4      list words that would improve row 4, or with a letter, a column
    check ink   ask whether a word is in the list
    help        show this page
    quit        leave the sheet unfinished
  """

pub type Duel {
  list: WordList,
  computer: Computer,
  game: Game,
  you: Direction,
  latest: Square? = none,
  has_quit: Bool = false,
}
  claim every method { @game.sheet.keeps_letters_of(old @game.sheet) }

pub fn Duel.new(take list: WordList, you: Direction, level: Level, seed: Int) -> Duel {
  game = Game.deal(TileSet.for_list(list), seed)
  Duel { computer: Computer.new(level, list), list, game, you }
}

pub fn Duel.is_over(self) -> Bool { @has_quit or @game.sheet.is_full() }

spec fn Duel.awaits_player(self) -> Bool { @game.turn == @you or @game.sheet.is_full() }

// Explains the game, and lets the computer write if it goes first.
pub fn Duel.begin(edit self) -> Text {
  claim @awaits_player()

  paragraphs([help, "You score {@you.name}.", @let_computer_write(), @position()])
}

// Carries out a line that the player typed, and returns what to show them.
pub fn Duel.respond(edit self, line: [u8]) -> Text {
  // The computer answers each move at once, so the player never writes with the computer's rack.
  claim if (old self).awaits_player() { @awaits_player() }

  command = Command.parse(line) catch mistake { return mistake.message }
  match command {
    :write(move) => @write(move)
    :sheet => @position()
    :promise => display.promise_maps(@game.sheet, @you, @computer.index)
    :check(word) => lookup.check(word, @list)
    :fits(direction, number) => lookup.fits(@game.sheet.line(direction, number), @list)
    :help => help
    :quit => @quit()
  }
}

pub fn Duel.quit(edit self) -> Text {
  @has_quit = true
  "The letter is left unfinished."
}

pub fn Duel.prompt(self) -> Text {
  "Your rack is {spelled(@game.view(@you).rack.sorted(), " ")}. Your move?"
}

fn Duel.write(edit self, move: Move) -> Text {
  @game.play(move) catch refusal {
    return match refusal {
      :square_taken => "{display.square_name(move.square)} is taken, and a letter never changes."
      :not_in_rack => "You have no {Char(move.letter)}."
    }
  }

  @latest = move.square
  paragraphs([@let_computer_write(), @position()])
}

// This is the only place where the computer is told anything about the game.
fn Duel.computer_move(self) -> Move? { @computer.choose(@game.view(@you.other())) }

// The computer's move depends on nothing in the game but its own view of it.
pub proof fn computer_uses_only_its_view(duel: Duel, other_game: Game) {
  require other_game.view(duel.you.other()) == duel.game.view(duel.you.other())
  claim duel.computer_move() == Duel { ..duel, game: other_game }.computer_move()
}

// Plays the computer's move if it has one, and says what it was.
fn Duel.let_computer_write(edit self) -> Text {
  if @game.turn == @you { return "" }
  move = @computer_move() else return ""
  @game.play(move) catch _ { panic("the computer chooses only legal moves") }
  @latest = move.square
  "The computer writes {Char(move.letter)} at {display.square_name(move.square)}."
}

fn Duel.position(self) -> Text {
  shown = display.readings(@game.sheet, @latest, @you, @list)
  if not @game.sheet.is_full() { return shown }
  paragraphs([shown, display.verdict(@game.sheet, @you, @list)])
}

fn paragraphs(texts: [Text]) -> Text { texts.filter(text => not text.is_empty()).join("\n\n") }
