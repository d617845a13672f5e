// An index of the word list, which judges what an unfinished line may still be worth. It knows
// nothing of either rack.
import ./scoring { word_points }
import ./sheet { Direction, Letter, Line, Position, Sheet, Square, blank, line_size }
import ./tiles { TileSet }
import ./word_list { WordList, min_word_size }

// These two were tuned by playing the computer against itself.
// The chance that a writer gets to fill a square before the opponent spoils it.
const keep_chance = 0.45

// A writer chooses each letter, which is as good as this many draws from the bag.
const draws_per_square = 3.5

// A pattern is a run of squares, some of which may be empty, such as "C.T". Its key has five bits
// for each square, after a leading 1 that keeps patterns of different sizes apart.
const empty_key = 1

fn extended_key(key: Int, square: u8) -> Int {
  key * 32 + (if square == blank { 0 } else { square - 'A' + 1 })
}

fn key_of(pattern: [u8]) -> Int {
  var key = empty_key
  for square in pattern { key = extended_key(key, square) }
  key
}

fn blanks_in(key: Int) -> Int {
  if key == empty_key {
    0
  } else {
    blanks_in(key / 32) + (if key % 32 == 0 { 1 } else { 0 })
  }
}

// Holds each pattern that some word fits, with the chance that its owner makes a word of it.
pub type Index { chances: Map<Int, F64> }

pub fn Index.new(list: WordList, set: TileSet) -> Index {
  var chances = Map<Int, F64>()
  for word in list.words { add_patterns(edit chances, word, empty_key, 1.0, set) }
  for key, edit chance in chances { chance = chance_in_play(chance, blanks_in(key)) }
  Index { chances }
}

// Visits each way to rub out some of the letters in `rest`. It adds to that pattern the odds that
// random tiles would put those letters back.
fn add_patterns(edit odds_by_key: Map<Int, F64>, rest: [u8], key: Int, odds: F64, set: TileSet) {
  letter = rest.first() else {
    odds_by_key.get_or_insert(key, 0.0) += odds
    return
  }

  add_patterns(edit odds_by_key, rest[1..], extended_key(key, letter), odds, set)
  add_patterns(edit odds_by_key, rest[1..], extended_key(key, blank), odds * set.share(letter), set)
}

// Turns the odds that random tiles finish a word into the chance that a writer does.
fn chance_in_play(odds: F64, blanks: Int) -> F64 {
  if blanks == 0 { return 1.0 }
  tries = odds * draws_per_square.powi(blanks)
  keep_chance.powi(blanks) * tries / (1.0 + tries)
}

// Estimates the line's final score. For a full line, this is exactly its score.
pub fn Index.prospect(self, line: Line) -> F64 {
  // This works like scoring.best_reading, except that a word counts in proportion to its chance.
  var best = [0.0; line_size + 1]
  for end in min_word_size..=line_size {
    var expected = best[end - 1]
    for start in reverse 0..=end - min_word_size {
      chance = @chances.get(key_of(line[start..end])) else continue
      gain = best[start] + F64(word_points(end - start)) - expected
      if gain > 0.0 { expected += chance * gain }
    }

    best[end] = expected
  }

  best[line_size]
}

// Returns the line's prospect once a letter is written in it.
pub fn Index.prospect_with(self, line: Line, at: Position, letter: Letter) -> F64 {
  var written = line
  written[at] = letter
  @prospect(written)
}

// Returns whether any listed word could still run through this square of the line.
fn Index.is_open(self, line: Line, at: Position) -> Bool {
  for start in 0..=at {
    for end in at + 1..=line_size {
      if @chances.has(key_of(line[start..end])) { return true }
    }
  }

  false
}

// Returns how much the ideal letter in an empty square would add to a side's prospects, or none if
// no word in that direction can use the square any more.
pub fn Index.promise(self, sheet: Sheet, square: Square, direction: Direction) -> F64? {
  line = sheet.line(direction, square.line(direction))
  at = square.offset(direction)
  if not @is_open(line, at) { return none }

  now = @prospect(line)
  var best = now
  for letter in u8('A')..='Z' { best = max(best, @prospect_with(line, at, letter)) }
  best - now
}
