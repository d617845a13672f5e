// Advises the player on the words that their own rack can make. It's given a View, and never a
// Game, so it can't see the computer's rack or the bag.
import ./game { Move, View }
import ./scoring { Span, is_in_best_set, rise }
import ./sheet { Letter, Position, Square, blank, line_size }
import ./word_list { WordList }

// A word at one place in one of the player's lines, and the moves that would finish it.
data Plan {
  word: Text,
  number: Position,
  span: Span,
  moves: List<Move>,
  your_rise: Int,
  computer_rise: Int,
}

// It's the player's turn, so they get the odd square.
fn turns_left(view: View) -> Int { view.sheet.empty_squares().size.ceil_div(2) }

// Returns none if the player can't finish the word there, or if it wouldn't add to their score.
fn plan_at(word: [u8], number: Position, span: Span, view: View, list: WordList) -> Plan? {
  var after = view.sheet, moves = List<Move>()
  for offset, letter in word {
    square = Square.in_line(view.direction, number, span.start + offset)
    if after.at(square) == letter { continue }

    spare = view.rack.count(tile => tile == letter) - moves.count(move => move.letter == letter)
    if after.at(square) != blank or spare == 0 { return none }
    after.write(square, letter)
    moves.push(Move { square, letter })
  }

  if moves.size > turns_left(view) { return none }
  your_rise = rise(view.sheet, after, view.direction, list)
  line = after.line(view.direction, number)
  if your_rise <= 0 or not is_in_best_set(span, line, list) { return none }

  computer_rise = rise(view.sheet, after, view.direction.other(), list)
  Plan { word: word.utf8_lossy(), number, span, moves, your_rise, computer_rise }
}

fn plans_in(number: Position, view: View, list: WordList) -> List<Plan> {
  var found = List<Plan>()
  for word in list.words {
    for start in 0..=line_size - word.size {
      span = Span { start, end: start + word.size }
      if plan_at(word, number, span, view, list) is some(plan) { found.push(plan) }
    }
  }

  found
}
