// Warns the player of the squares where the computer could score next. It's given a View, and never
// a Game, so it can't see the computer's rack or the bag.
import ./agreement { Agreement }
import ./display { square_name }
import ./game { Move, View }
import ./scoring { rise, score }
import ./sheet { Direction, Letter, Sheet, Square, blank, spelled }
import ./tiles { TileSet }
import ./word_list { WordList }

const max_shown = 5

// The sheet that the computer would write on, the letters that it may have, and the player's tiles.
data Outlook { sheet: Sheet, computer: Direction, unseen: List<Letter>, held: List<Letter> }
  where not held.is_empty()

// Letters that would each raise the computer's total by the same amount in one square.
data Outcome { rise: Int, letters: List<Letter> }

// The most that an unseen tile could give the computer in a square, and the least that one of the
// player's would, if that's less.
data Threat { square: Square, worst: Outcome, block: Outcome? }

fn Outlook.new(view: View, set: TileSet) -> Outlook {
  var unseen = List<Letter>()
  for letter in u8('A')..='Z' {
    if view.unseen(set, letter) > 0 { unseen.push(letter) }
  }

  Outlook { sheet: view.sheet, computer: view.direction.other(), unseen, held: view.rack[..] }
}

// What one more letter adds to the computer's total.
spec fn Outlook.gift(self, square: Square, letter: Letter, list: WordList) -> Int {
  score(@sheet.with_letter(square, letter), @computer, list) - score(@sheet, @computer, list)
}

fn computer_rise(square: Square, letter: Letter, outlook: Outlook, list: WordList) -> Int {
  require outlook.sheet.at(square) == blank

  var after = outlook.sheet
  after.write(square, letter)
  rise(outlook.sheet, after, outlook.computer, list)
}

fn threat_at(square: Square, outlook: Outlook, list: WordList) -> Threat? {
  require outlook.sheet.at(square) == blank

  // The threat isn't overstated: a tile that the computer may have would give it that much.
  claim if result is some(threat) {
    threat.square == square
      and any letter in outlook.unseen { outlook.gift(square, letter, list) == threat.worst.rise }
  }

  // Each letter that's offered as a block is the player's, and gives the computer less.
  claim if result is some(threat) and threat.block is some(block) {
    every letter in block.letters {
      outlook.held.has(letter) and outlook.gift(square, letter, list) < threat.worst.rise
    }
  }

  var unseen = List<(Letter, Int)>(), held = List<(Letter, Int)>()
  for letter in u8('A')..='Z' {
    invariant if outlook.held[0] < letter { not held.is_empty() }
    invariant every (tile, gift) in unseen {
      outlook.unseen.has(tile) and gift == outlook.gift(square, tile, list)
    }

    invariant every (tile, gift) in held {
      outlook.held.has(tile) and gift == outlook.gift(square, tile, list)
    }

    points = computer_rise(square, letter, outlook, list)
    if outlook.unseen.has(letter) { unseen.push((letter, points)) }
    if outlook.held.has(letter) { held.push((letter, points)) }
  }

  most = try unseen.map(((_, points)) => points).max()
  if most <= 0 { return none }
  least = held.map(((_, points)) => points).min() else panic("a rack is never empty")
  block = if least < most { outcome_of(held, least) } else { none }
  Threat { square, worst: outcome_of(unseen, most), block }
}

fn outcome_of(rises: [(Letter, Int)], wanted: Int) -> Outcome {
  letters = rises.filter(((_, points)) => points == wanted).map(((letter, _)) => letter)
  Outcome { rise: wanted, letters }
}

// Returns the greatest first, and equal ones in reading order.
fn ranked(outlook: Outlook, list: WordList) -> List<Threat> {
  outlook.sheet.empty_squares()
    .filter_map(square => threat_at(square, outlook, list))
    .sorted_by(threat => -threat.worst.rise)
}

fn Threat.describe(self) -> Text {
  worst = "computer +{@worst.rise} with {spelled(@worst.letters, " ")}"
  advice = match @block {
    some(block) => "block with {spelled(block.letters, " ")} (computer +{block.rise})"
    none => "you have no block"
  }

  "{square_name(@square)}: {worst}; {advice}"
}

fn report(found: [Threat]) -> Text {
  if found.is_empty() { return "No threats." }
  found.first_items(max_shown).map(threat => threat.describe()).join("\n")
}

pub fn for_sheet(view: View, agreed: Agreement) -> Text {
  // It's the player's turn, so the last square is theirs.
  if view.sheet.empty_count() == 1 { return report([]) }
  report(ranked(Outlook.new(view, agreed.tiles), agreed.list))
}

// Shows the threats that the player would face after a move, before the computer answers.
pub fn after_move(move: Move, view: View, agreed: Agreement) -> Text {
  slot = view.slot_for(move)

  // The tile goes from the rack to the sheet. The one that would replace it is still unseen.
  var outlook = Outlook.new(view, agreed.tiles)
  _ = outlook.held.remove(slot)
  outlook.sheet.write(move.square, move.letter)
  report(ranked(outlook, agreed.list))
}
