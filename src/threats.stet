// Warns the player of the squares where the computer could score next. It's given a View, and never
// a Game, so it can't see the computer's rack or the bag.
import ./agreement { Agreement }
import ./display { square_name }
import ./game { Move, View }
import ./scoring { rise, true_rise }
import ./sheet { Direction, Letter, Sheet, Square, blank, spelled }
import ./tiles { TileSet, alphabet_size }
import ./word_list { WordList }

const max_shown = 5
const no_threats = "No threats."

// The sheet that the computer would write on, the letters that it may have, and the player's tiles.
pub type Outlook {
  pub readonly sheet: Sheet,
  computer: Direction,
  unseen: List<Letter>,
  held: List<Letter>,
} where not held.is_empty()

// What a letter would add to the computer's total, if it were written in one square.
data LetterRise { letter: Letter, rise: Int }

// Letters that would each raise the computer's total by the same amount in one square.
data Outcome { rise: Int, letters: List<Letter> }

// The most that an unseen tile could give the computer in a square, and the least that one of the
// player's would, if that's less.
data Threat { square: Square, worst: Outcome, block: Outcome? }

fn Outlook.new(view: View, set: TileSet) -> Outlook {
  var unseen = List<Letter>()
  for letter in u8('A')..='Z' {
    if view.unseen(set, letter) > 0 { unseen.push(letter) }
  }

  Outlook { sheet: view.sheet, computer: view.direction.other(), unseen, held: view.rack[..] }
}

// The outlook after a move of the player's, before the computer answers. Fails with the game's
// refusal if the move isn't legal.
pub fn Outlook.after_move(move: Move, view: View, set: TileSet) -> Outlook {
  claim succeeds == view.allows(move)
  claim if succeeds { result.sheet == view.after(move).sheet }

  slot = view.slot_for(move)

  // The tile goes from the rack to the sheet. The one that would replace it is still unseen.
  var outlook = Outlook.new(view, set)
  _ = outlook.held.remove(slot)
  outlook.sheet.write(move.square, move.letter)
  outlook
}

// What one more letter adds to the computer's total.
spec fn Outlook.rise_with(self, square: Square, letter: Letter, list: WordList) -> Int {
  true_rise(@sheet, @sheet.with_letter(square, letter), @computer, list)
}

// Tries each letter in a square, in alphabetical order.
fn Outlook.rises_at(self, square: Square, list: WordList) -> List<LetterRise> {
  require @sheet.at(square) == blank
  claim result.size == alphabet_size and every at, entry in result {
    entry.letter == 'A' + at and entry.rise == @rise_with(square, entry.letter, list)
  }

  var rises = List<LetterRise>()
  for letter in u8('A')..='Z' {
    invariant rises.size == letter - 'A' and every at, entry in rises {
      entry.letter == 'A' + at and entry.rise == @rise_with(square, entry.letter, list)
    }

    var after = @sheet
    after.write(square, letter)
    rises.push(LetterRise { letter, rise: rise(@sheet, after, @computer, list) })
  }

  rises
}

fn threat_at(square: Square, outlook: Outlook, list: WordList) -> Threat? {
  require outlook.sheet.at(square) == blank

  // The threat isn't overstated: a tile that the computer may have would give it that much.
  claim if result is some(threat) {
    threat.square == square and any letter in outlook.unseen {
      outlook.rise_with(square, letter, list) == threat.worst.rise
    }
  }

  // Each letter that's offered as a block is the player's, and gives the computer less.
  claim if result is some(threat) and threat.block is some(block) {
    every letter in block.letters {
      outlook.held.has(letter) and outlook.rise_with(square, letter, list) < threat.worst.rise
    }
  }

  rises = outlook.rises_at(square, list)
  unseen_rises = rises.filter(entry => outlook.unseen.has(entry.letter))
  most = try unseen_rises.map(entry => entry.rise).max()
  if most <= 0 { return none }

  held_rises = rises.filter(entry => outlook.held.has(entry.letter))
  prove held_rises.has(rises[outlook.held[0] - 'A'])
  least = held_rises.map(entry => entry.rise).min() else panic("a rack is never empty")
  block = if least < most { outcome_of(held_rises, least) } else { none }
  Threat { square, worst: outcome_of(unseen_rises, most), block }
}

fn outcome_of(rises: [LetterRise], wanted: Int) -> Outcome {
  letters = rises.filter(entry => entry.rise == wanted).map(entry => entry.letter)
  Outcome { rise: wanted, letters }
}

// Returns the greatest first, and equal ones in reading order.
fn ranked(outlook: Outlook, list: WordList) -> List<Threat> {
  outlook.sheet.empty_squares()
    .filter_map(square => threat_at(square, outlook, list))
    .sorted_by(threat => -threat.worst.rise)
}

fn Threat.describe(self) -> Text {
  worst = "computer +{@worst.rise} with {spelled(@worst.letters, " ")}"
  advice = match @block {
    some(block) => "block with {spelled(block.letters, " ")} (computer +{block.rise})"
    none => "you have no block"
  }

  "{square_name(@square)}: {worst}; {advice}"
}

pub fn Outlook.report(self, list: WordList) -> Text {
  found = ranked(self, list)
  if found.is_empty() { return no_threats }
  found.first_items(max_shown).map(threat => threat.describe()).join("\n")
}

pub fn for_sheet(view: View, agreed: Agreement) -> Text {
  // It's the player's turn, so the last square is theirs.
  if view.sheet.empty_count() == 1 { return no_threats }
  Outlook.new(view, agreed.tiles).report(agreed.list)
}
