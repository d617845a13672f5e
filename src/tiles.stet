// The set of tiles that a game is played with, and what can still be written with them.
import ./sheet { Direction, Letter, Line, Position, Sheet, blank, line_size }
import ./word_list { WordList }

pub const alphabet_size = 26

// Each letter's share is rounded up, so a set can have a few more tiles than this.
const min_set_size = 100

// How many tiles there are of each letter, from A to Z.
pub type TileSet { counts: [Size; alphabet_size] }
  claim 100 <= @counts.sum() <= 125

// The letters are as common as they are in the list's words, so that any list can be played.
pub fn TileSet.for_list(list: WordList) -> TileSet {
  var uses = [0; alphabet_size]
  for word in list.words {
    for letter in word { uses[letter - 'A'] += 1 }
  }

  total = uses.sum()
  var counts: [Size; alphabet_size] = [0; alphabet_size]
  for at, count in uses {
    // Rounding up adds less than one tile to each letter's share.
    invariant 0 <= counts[..at].sum() * total - uses[..at].sum() * min_set_size <= at * (total - 1)

    counts[at] = (count * min_set_size).ceil_div(total)
  }

  TileSet { counts }
}

pub fn TileSet.count(self, letter: Letter) -> Size { @counts[letter - 'A'] }

pub fn TileSet.size(self) -> Int { @counts.sum() }

// How many tiles come before a letter in the alphabet.
pub spec fn TileSet.count_below(self, limit: Int) -> Int {
  @counts[..min(max(limit - 'A', 0), alphabet_size)].sum()
}

// Returns the chance that a tile from the full set has this letter.
pub fn TileSet.share(self, letter: Letter) -> F64 { F64(@count(letter)) / F64(@size()) }

// Returns every tile, in alphabetical order.
pub fn TileSet.letters(self) -> List<Letter> {
  claim result.size == @size()
  claim every letter: Letter { result.count_of(letter) == @count(letter) }

  var letters = List<Letter>()
  for letter in u8('A')..='Z' {
    invariant letters.size == @counts[..letter - 'A'].sum()
    invariant every other: Letter {
      letters.count_of(other) == if other < letter { @count(other) } else { 0 }
    }

    letters.grow_by(@count(letter), letter)
  }

  letters
}

// The tiles that one line can be made of, which are all but those in the lines beside it. Anyone
// can work this out from the sheet, so it says nothing about either rack.
pub type Supply { counts: [Int; alphabet_size] }

pub fn TileSet.supply(self, sheet: Sheet, direction: Direction, number: Position) -> Supply {
  var counts = [0; alphabet_size]
  for at, count in @counts { counts[at] = count }
  for other in 0..line_size {
    if other == number { continue }
    for at, square in sheet.line(direction, other) {
      invariant every count in counts { count >= -other * line_size - at }

      if square is 'A'..='Z' { counts[square - 'A'] -= 1 }
    }
  }

  Supply { counts }
}

// Returns any line's supply before the first move.
pub fn TileSet.full_supply(self) -> Supply { @supply(Sheet.new(), :across, 0) }

// Returns whether there's a tile with this letter besides those that the line already has.
pub fn Supply.has_spare(self, line: Line, letter: u8) -> Bool {
  letter is 'A'..='Z' and line.count(square => square == letter) < @counts[letter - 'A']
}

// Returns the line with a word written in it, or none if another letter is in the way or the tiles
// run out.
pub fn Supply.written(self, line: Line, word: [u8], start: Int) -> Line? {
  var after = line
  for offset, letter in word {
    if after[start + offset] == letter { continue }
    if after[start + offset] != blank or not @has_spare(after, letter) { return none }
    after[start + offset] = letter
  }

  after
}
