// Warns the player of the squares where the computer could score next. It's given a View, and never
// a Game, so it can't see the computer's rack or the bag.
import ./display { square_name }
import ./game { View }
import ./scoring { rise }
import ./sheet { Letter, Square, blank, spelled }
import ./tiles { TileSet }
import ./word_list { WordList }

const max_shown = 5

// Letters that would each raise the computer's total by the same amount in one square.
data Outcome { rise: Int, letters: List<Letter> }

// The most that an unseen tile could give the computer in a square, and the least that one of the
// player's would.
data Threat { square: Square, worst: Outcome, block: Outcome }

fn computer_rise(square: Square, letter: Letter, view: View, list: WordList) -> Int {
  require view.sheet.at(square) == blank

  var after = view.sheet
  after.write(square, letter)
  rise(view.sheet, after, view.direction.other(), list)
}

fn threat_at(square: Square, view: View, list: WordList, set: TileSet) -> Threat? {
  require view.sheet.at(square) == blank

  var unseen = List<(Letter, Int)>(), held = List<(Letter, Int)>()
  for letter in u8('A')..='Z' {
    invariant if view.rack[0] < letter { not held.is_empty() }

    points = computer_rise(square, letter, view, list)
    if view.unseen(set, letter) > 0 { unseen.push((letter, points)) }
    if view.rack.has(letter) { held.push((letter, points)) }
  }

  most = try unseen.map(((_, points)) => points).max()
  if most <= 0 { return none }
  least = held.map(((_, points)) => points).min() else panic("a rack is never empty")
  Threat { square, worst: outcome_of(unseen, most), block: outcome_of(held, least) }
}

fn outcome_of(rises: [(Letter, Int)], wanted: Int) -> Outcome {
  letters = rises.filter(((_, points)) => points == wanted).map(((letter, _)) => letter)
  Outcome { rise: wanted, letters }
}

// Returns the greatest first, and equal ones in reading order.
fn ranked(view: View, list: WordList, set: TileSet) -> List<Threat> {
  squares = view.sheet.empty_squares()
  if squares.size == 1 { return [] }  // It's the player's turn, so the last square is theirs.
  squares
    .filter_map(square => threat_at(square, view, list, set))
    .sorted_by(threat => -threat.worst.rise)
}

fn Threat.describe(self) -> Text {
  worst = "computer +{@worst.rise} with {spelled(@worst.letters, " ")}"
  block = "block with {spelled(@block.letters, " ")} (computer +{@block.rise})"
  "{square_name(@square)}: {worst}; {block}"
}

pub fn for_sheet(view: View, list: WordList, set: TileSet) -> Text {
  found = ranked(view, list, set)
  if found.is_empty() { return "No threats." }
  found.first_items(max_shown).map(threat => threat.describe()).join("\n")
}
