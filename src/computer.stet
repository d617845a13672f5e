// Chooses the computer's moves. It's given a View, and never a Game, so it can't see the other rack
// or the bag.
part sharp

import ./agreement { Agreement }
import ./game { Move, View, rack_size }
import ./promise { Index }
import ./sheet { Direction, Sheet, blank }
import ./sure_win { beats_every_answer, sure_wins }

pub type Level =
  | gentle  // only builds its own words
  | steady  // spoils yours too, when it's worth a turn
  | sharp   // takes a sure win with two squares empty, and otherwise the best average lead

// Two writers who spoil all that they can leave few long words, so the steady level holds back.
const steady_spite = 0.4

pub type Computer { level: Level, agreed: Agreement, pub readonly index: Index }

pub fn Computer.new(level: Level, agreed: Agreement) -> Computer {
  claim result.level == level and identical(result.agreed, agreed)

  Computer { level, agreed, index: Index.new(agreed) }
}

// Returns none if the sheet is full.
pub fn Computer.choose(self, view: View) -> Move? {
  claim (result is none) == view.sheet.is_full()
  claim if result is some(move) { view.allows(move) }

  // Sharp never passes up a sure win with two squares empty.
  claim every other: Move {
    if @level == :sharp
        and view.sheet.empty_count() == 2
        and beats_every_answer(other, view, @agreed) {
      result is some(move) and beats_every_answer(move, view, @agreed)
    }
  }

  claim never panics
  claim terminates

  moves = view.legal_moves()
  match @level {
    :gentle => moves.max_by(move => @gain(view.sheet, move, view.direction))
    :steady => moves.max_by(move => @advantage(view.sheet, move, view.direction, steady_spite))
    :sharp => @sharp_move(moves, view)
  }
}

// Returns what a move adds to one side's prospects. It's negative if the move spoils a line.
fn Computer.gain(self, sheet: Sheet, move: Move, direction: Direction) -> F64 {
  (number, at) = (move.square.line(direction), move.square.offset(direction))
  line = sheet.line(direction, number)
  supply = @agreed.tiles.supply(sheet, direction, number)
  @index.prospect_with(line, at, move.letter, supply) - @index.prospect(line, supply)
}

// `spite` is what a point of the opponent's is worth, beside one of the mover's own.
fn Computer.advantage(
  self,
  sheet: Sheet,
  move: Move,
  direction: Direction,
  spite: F64 = 1.0,
) -> F64 {
  @gain(sheet, move, direction) - spite * @gain(sheet, move, direction.other())
}
