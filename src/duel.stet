// A game between the player and the computer, as a conversation: a line comes in, and text goes
// out.
part duel_proofs

import ./agreement { Agreement }
import ./command { Command }
import ./computer { Computer, Level }
import ./display
import ./game { Game, Move, Refusal, View }
import ./lookup
import ./plans
import ./scoring { score }
import ./sheet { Direction, Sheet, Square, spelled }
import ./threats
import ./trial
import ./word_list { WordList }

const help = """
  Take turns to write one letter from your rack in any empty square, until the sheet is full.
  Across scores words in the rows, and Down scores words in the columns, whoever wrote them.
  Words of 2, 3, 4, 5 and 6 letters are worth 1, 3, 6, 10 and 15 points. A line scores its best
  set of words that don't overlap, and those are shown in capitals.

    c4 e        write E in column c, row 4
    sheet       show the sheet and the scores
    promise     show which squares still hold promise for each side
    fits 4      list words that would improve row 4, or with a letter, a column
    plan        suggest a word from your rack for each of your lines, and where to write it
    plan 4      suggest up to five for row 4, or with a letter, a column
    threats     show where one letter would score for the computer, and how to block it
    try c3 a    show what a move would score and the threats after it, without making it
    check ink   ask whether a word is in the list
    help        show this page
    quit        leave the sheet unfinished
  """

pub type Duel {
  agreed: Agreement,
  computer: Computer,
  game: Game,
  you: Direction,
  latest: Square? = none,
  has_quit: Bool = false,
}
  claim every method { @game.sheet.keeps_letters_of(old @game.sheet) }
  // The list, the tiles and the sides stay as agreed, and the computer learns nothing as it plays.
  claim every method {
    identical(@agreed, old @agreed) and @you == old @you and identical(@computer, old @computer)
  }

pub fn Duel.new(take list: WordList, you: Direction, level: Level, seed: Int) -> Duel {
  claim identical(result.agreed, Agreement.new(old list)) and result.you == you
  claim result.game == Game.deal(result.agreed.tiles, seed) and not result.has_quit

  // The computer has the same list and tiles, but isn't told the seed or the deal.
  claim identical(result.computer, Computer.new(level, result.agreed))

  agreed = Agreement.new(list)
  game = Game.deal(agreed.tiles, seed)
  Duel { computer: Computer.new(level, agreed), agreed, game, you }
}

pub fn Duel.is_over(self) -> Bool { @has_quit or @game.sheet.is_full() }

pub spec fn Duel.awaits_player(self) -> Bool { @game.turn == @you or @game.sheet.is_full() }

spec fn Duel.computer_view(self) -> View { @game.view(@you.other()) }

spec fn Duel.accepts(self, move: Move) -> Bool { @game.view(@you).allows(move) }

spec fn asks_for_advice(line: [u8]) -> Bool {
  Command.parse(line) returns command
    and command is :plan | :plan_line(_, _) | :threats | :try_move(_)
}

// The sheet once the computer has made the move that it chooses from a view, if there is one.
spec fn sheet_with_choice(computer: Computer, view: View) -> Sheet {
  if computer.choose(view) is some(move) { view.after(move).sheet } else { view.sheet }
}

spec fn Duel.sheet_with_answer(self, move: Move) -> Sheet {
  sheet_with_choice(@computer, @computer_view().after(move))
}

spec fn Duel.names_winner(self, text: [u8]) -> Bool {
  yours = score(@game.sheet, @you, @agreed.list)
  theirs = score(@game.sheet, @you.other(), @agreed.list)
  display.names_winner(text, yours, theirs)
}

// Explains the game, and lets the computer write if it goes first.
pub fn Duel.begin(edit self) -> Text {
  claim @awaits_player()

  // The computer's opening is the move that it chooses from its own view.
  claim if old @game.turn == @you {
    @game == old @game
  } else {
    @game.sheet == sheet_with_choice(@computer, (old self).computer_view())
  }

  claim never panics except [display.marked_line, display.message, display.side_by_side]

  paragraphs([help, "You score {@you.name}.", @let_computer_write(), @drawn_sheet()])
}

// Carries out a line that the player typed, and returns what to show them.
pub fn Duel.respond(edit self, line: [u8]) -> Text {
  // The computer answers each move at once, so the player never writes with the computer's rack.
  proved require @awaits_player()
  claim @awaits_player()

  // A legal move is written as it was typed. The only other letter that's added is the one that the
  // computer chooses from that sheet and its own rack. Any other line leaves the game as it was.
  claim if Command.parse(line) returns :write(move) and (old self).accepts(move) {
    @game.sheet == (old self).sheet_with_answer(move)
  } else {
    @game == old @game
  }

  // Asking for advice changes nothing at all, so the game goes on as if the player hadn't asked.
  claim if asks_for_advice(line) { identical(self, old self) }

  // Trying a move that the game would accept shows exactly what its letter adds to each total.
  claim if Command.parse(line) returns :try_move(move) and @accepts(move) {
    trial.gives_rises(result, move, @game.view(@you), @agreed.list)
  }

  // The move that finishes the sheet is answered with the right winner and both totals.
  claim if @game.sheet != old @game.sheet and @game.sheet.is_full() { @names_winner(result) }

  // Nothing but `quit` ends a game early.
  claim @is_over() == (@game.sheet.is_full() or old @has_quit or Command.parse(line) returns :quit)

  // Every line gets a reply. That these four can't crash as they lay it out is only tested.
  claim terminates
  claim never panics except [
    display.marked_line,
    display.message,
    display.promise_mark,
    display.side_by_side,
  ]

  command = Command.parse(line) catch mistake { return mistake.message }
  match command {
    :write(move) => @write(move)
    :sheet => @drawn_sheet()
    :promise => display.promise_maps(@game.sheet, @you, @computer.index)
    :check(word) => lookup.check(word, @agreed)
    :fits(direction, number) => {
      supply = @agreed.tiles.supply(@game.sheet, direction, number)
      lookup.fits(@game.sheet.line(direction, number), @agreed.list, supply)
    }
    :plan => plans.for_sheet(@game.view(@you), @agreed.list)
    :plan_line(direction, number) =>
      plans.for_line(direction, number, @game.view(@you), @agreed.list)
    :threats => threats.for_sheet(@game.view(@you), @agreed)
    :try_move(move) => @try_move(move)
    :help => help
    :quit => @quit()
  }
}

pub fn Duel.quit(edit self) -> Text {
  @has_quit = true
  "The letter is left unfinished."
}

pub fn Duel.prompt(self) -> Text {
  "Your rack is {spelled(@game.view(@you).rack.sorted(), " ")}. Your move?"
}

fn Duel.write(edit self, move: Move) -> Text {
  proved require @awaits_player()
  claim if (old self).accepts(move) {
    @game.sheet == (old self).sheet_with_answer(move)
  } else {
    @game == old @game
  }

  claim if @game.sheet != old @game.sheet and @game.sheet.is_full() { @names_winner(result) }

  @game.play(move) catch refusal { return explain(refusal, move) }
  @latest = move.square
  paragraphs([@let_computer_write(), @drawn_sheet()])
}

fn Duel.try_move(self, move: Move) -> Text {
  trial.for_move(move, @game.view(@you), @agreed) catch refusal { explain(refusal, move) }
}

fn explain(refusal: Refusal, move: Move) -> Text {
  match refusal {
    :square_taken => "{display.square_name(move.square)} is taken, and a letter never changes."
    :not_in_rack => "You have no {Char(move.letter)}."
  }
}

// This is the only place where the computer is told anything about the game.
fn Duel.computer_move(self) -> Move? { @computer.choose(@game.view(@you.other())) }

// Plays the computer's move if it has one, and says what it was.
fn Duel.let_computer_write(edit self) -> Text {
  claim if old @game.turn == @you {
    @game == old @game
  } else {
    @game.sheet == sheet_with_choice(@computer, (old self).computer_view())
  }

  if @game.turn == @you { return "" }
  move = @computer_move() else return ""
  @game.play(move) catch _ { panic("the computer chooses only legal moves") }
  @latest = move.square
  "The computer writes {Char(move.letter)} at {display.square_name(move.square)}."
}

// Draws the sheet with its readings, and the verdict once it's full.
fn Duel.drawn_sheet(self) -> Text {
  claim if @game.sheet.is_full() { @names_winner(result) }

  shown = display.readings(@game.sheet, @latest, @you, @agreed.list)
  if not @game.sheet.is_full() { return shown }
  paragraphs([shown, display.verdict(@game.sheet, @you, @agreed.list)])
}

fn paragraphs(texts: [Text]) -> Text {
  claim if texts.last() is some(last) { result.ends_with(last) }

  texts.filter(text => not text.is_empty()).join("\n\n")
}
