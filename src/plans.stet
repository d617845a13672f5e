// Advises the player on the words that their own rack can make. It's given a View, and never a
// Game, so it can't see the computer's rack or the bag.
import ./display { line_name, square_name }
import ./game { Move, View }
import ./scoring { Rise, Span, is_in_best_set, rise, true_rise }
import ./sheet { Direction, Letter, Position, Sheet, Square, blank, line_size }
import ./word_list { WordList }

const max_shown_for_line = 5

// Any number of moves from 1 to 6 divides this, so points per move can be compared exactly.
const parts_per_point = 60

// A word at one place in one of the player's lines, and the moves that would finish it.
data Plan {
  word: Text,
  number: Position,
  span: Span,
  moves: List<Move>,
  your_rise: Rise,
  computer_rise: Rise,
} where not moves.is_empty()

spec fn with_moves(sheet: Sheet, moves: [Move]) -> Sheet {
  last = moves.last() else return sheet
  with_moves(sheet, moves[..moves.size - 1]).with_letter(last.square, last.letter)
}

// The player can make the moves, and those letters alone raise both totals by what the plan says.
spec fn Plan.is_true(self, view: View, list: WordList) -> Bool {
  (before, after, you) = (view.sheet, with_moves(view.sheet, @moves), view.direction)
  view.allows_all(@moves)
    and @your_rise > 0
    and @your_rise == true_rise(before, after, you, list)
    and @computer_rise == true_rise(before, after, you.other(), list)
}

// It's the player's turn, so they get the odd square.
fn turns_left(view: View) -> Int { view.sheet.empty_count().ceil_div(2) }

// Returns none if the player can't finish the word there, or if it wouldn't add to their score.
fn plan_at(word: [u8], number: Position, span: Span, view: View, list: WordList) -> Plan? {
  claim if result is some(plan) { plan.is_true(view, list) }

  var after = view.sheet, moves = List<Move>()
  for offset, letter in word {
    invariant after == with_moves(view.sheet, moves) and after.keeps_letters_of(view.sheet)
    invariant every move in moves {
      view.sheet.at(move.square) == blank and after.at(move.square) != blank
    }

    invariant every j in 0..moves.size {
      every i in 0..j { moves[i].square != moves[j].square }
    }

    invariant every tile: Letter {
      moves.count(move => move.letter == tile) <= view.rack.count_of(tile)
    }

    square = Square.in_line(view.direction, number, span.start + offset)
    if after.at(square) == letter { continue }

    spare = view.rack.count(tile => tile == letter) - moves.count(move => move.letter == letter)
    if after.at(square) != blank or spare == 0 { return none }
    after.write(square, letter)
    moves.push(Move { square, letter })
  }

  if moves.size > turns_left(view) { return none }
  your_rise = rise(view.sheet, after, view.direction, list)
  line = after.line(view.direction, number)
  if your_rise <= 0 or not is_in_best_set(span, line, list) { return none }

  computer_rise = rise(view.sheet, after, view.direction.other(), list)
  Plan { word: word.utf8_lossy(), number, span, moves, your_rise, computer_rise }
}

fn plans_in(number: Position, view: View, list: WordList) -> List<Plan> {
  claim every plan in result { plan.is_true(view, list) }

  var found = List<Plan>()
  for word in list.words {
    for start in 0..=line_size - word.size {
      span = Span { start, end: start + word.size }
      if plan_at(word, number, span, view, list) is some(plan) { found.push(plan) }
    }
  }

  found
}

fn Plan.lead_per_move(self) -> Int {
  (@your_rise - @computer_rise) * parts_per_point / @moves.size
}

fn ranked(plans: [Plan]) -> List<Plan> {
  plans.sorted_by(
    plan => (-plan.lead_per_move(), plan.moves.size, plan.word[..], plan.number, plan.span.start)
  )
}

// Returns the best plans that share neither a line nor a word.
fn best_on_sheet(view: View, list: WordList) -> List<Plan> {
  claim every plan in result { plan.is_true(view, list) }

  var found = List<Plan>(), best = List<Plan>()
  for number in 0..line_size { found.append(plans_in(number, view, list)) }
  for plan in ranked(found) {
    if not best.any(better => better.number == plan.number or better.word == plan.word) {
      best.push(plan)
    }
  }

  best
}

// Returns one line's best words, each in its best place.
fn best_in_line(number: Position, view: View, list: WordList) -> List<Plan> {
  claim every plan in result { plan.is_true(view, list) }

  var best = List<Plan>()
  for plan in ranked(plans_in(number, view, list)) {
    if best.size == max_shown_for_line { break }
    if not best.any(better => better.word == plan.word) { best.push(plan) }
  }

  best
}

fn line_title(direction: Direction, number: Position) -> Text {
  "{direction.line_noun} {line_name(direction, number)}"
}

fn Plan.describe(self, you: Direction) -> Text {
  typed = @moves.map(move => "{square_name(move.square)} {Char(move.letter.lower_ascii())}")
  rises = "you +{@your_rise}, computer +{@computer_rise}"
  "{@word} in {line_title(you, @number)}: {typed.join(", ")} ({rises})"
}

pub fn for_sheet(view: View, list: WordList) -> Text {
  shown = best_on_sheet(view, list)
  if shown.is_empty() { return "Your rack has no plan." }
  shown.map(plan => plan.describe(view.direction)).join("\n")
}

pub fn for_line(direction: Direction, number: Position, view: View, list: WordList) -> Text {
  you = view.direction
  if direction != you { return "You score {you.name}, so name a {you.line_noun}." }

  shown = best_in_line(number, view, list)
  if shown.is_empty() {
    return "Your rack has no plan for {line_title(you, number)}."
  }

  shown.map(plan => plan.describe(you)).join("\n")
}
