// An index of the word list, which judges what an unfinished line may still be worth. It knows
// nothing of either rack.
import ./agreement { Agreement }
import ./scoring { word_points }
import ./sheet { Direction, Letter, Line, Position, Sheet, Square, blank, line_size }
import ./tiles { Supply, TileSet }
import ./word_list { min_word_size }

// These two were tuned by playing the computer against itself.
// The chance that a writer gets to fill a square before the opponent spoils it.
const keep_chance = 0.45

// A writer chooses each letter, which is as good as this many draws from the bag.
const draws_per_square = 3.5

// A pattern is a run of squares, some of which may be empty, such as "C.T". Its key has five bits
// for each square, after a leading 1 that keeps patterns of different sizes apart.
const empty_key = 1

fn extended_key(key: Int, square: u8) -> Int {
  key * 32 + (if square == blank { 0 } else { square - 'A' + 1 })
}

fn key_of(pattern: [u8]) -> Int {
  var key = empty_key
  for square in pattern { key = extended_key(key, square) }
  key
}

fn blanks_in(key: Int) -> Int {
  if key == empty_key {
    0
  } else {
    blanks_in(key / 32) + (if key % 32 == 0 { 1 } else { 0 })
  }
}

// The words that fit a pattern, each padded to the size of a line, and the chance that its owner
// makes one of them.
data Completions { words: List<Line> = [], chance: F64 = 0.0 }

// Holds each pattern that some word fits, and the tiles that the words are spelled with.
pub type Index { patterns: Map<Int, Completions>, tiles: TileSet }

pub fn Index.new(agreed: Agreement) -> Index {
  var index = Index { patterns: Map(), tiles: agreed.tiles }
  for word in agreed.list.words {
    var padded = [blank; line_size]
    for at, letter in word { padded[at] = letter }
    index.add_patterns(padded, word, empty_key, 1.0)
  }

  for key, edit found in index.patterns {
    found.chance = chance_in_play(found.chance, blanks_in(key))
  }

  index
}

// Visits each way to rub out some of the letters in the `rest` of a word. It adds to that pattern
// the word, and the odds that random tiles would put those letters back.
fn Index.add_patterns(edit self, word: Line, rest: [u8], key: Int, odds: F64) {
  letter = rest.first() else {
    edit found = @patterns.get_or_insert(key, Completions {})
    found.words.push(word)
    found.chance += odds
    return
  }

  @add_patterns(word, rest[1..], extended_key(key, letter), odds)
  @add_patterns(word, rest[1..], extended_key(key, blank), odds * @tiles.share(letter))
}

// Turns the odds that random tiles finish a word into the chance that a writer does.
fn chance_in_play(odds: F64, blanks: Int) -> F64 {
  if blanks == 0 { return 1.0 }
  tries = odds * draws_per_square.powi(blanks)
  keep_chance.powi(blanks) * tries / (1.0 + tries)
}

// Returns the chance that a run of squares becomes a word, or none if no word that fits it can be
// finished with the tiles that are left.
fn Index.chance(self, line: Line, start: Int, end: Int, supply: Supply) -> F64? {
  found = try @patterns.get(key_of(line[start..end]))
  can_finish = found.words.any(word => supply.written(line, word[..end - start], start) is not none)
  if can_finish { found.chance } else { none }
}

// Estimates the line's final score. For a full line, this is exactly its score.
pub fn Index.prospect(self, line: Line, supply: Supply) -> F64 {
  // This works like scoring.best_reading, except that a word counts in proportion to its chance.
  var best = [0.0; line_size + 1]
  for end in min_word_size..=line_size {
    var expected = best[end - 1]
    for start in reverse 0..=end - min_word_size {
      chance = @chance(line, start, end, supply) else continue
      gain = best[start] + F64(word_points(end - start)) - expected
      if gain > 0.0 { expected += chance * gain }
    }

    best[end] = expected
  }

  best[line_size]
}

// Returns the line's prospect once a letter is written in it.
pub fn Index.prospect_with(self, line: Line, at: Position, letter: Letter, supply: Supply) -> F64 {
  var written = line
  written[at] = letter
  @prospect(written, supply)
}

// Returns whether any listed word could still run through this square of the line.
fn Index.is_open(self, line: Line, at: Position, supply: Supply) -> Bool {
  for start in 0..=at {
    for end in at + 1..=line_size {
      if @chance(line, start, end, supply) is not none { return true }
    }
  }

  false
}

// Returns how much the ideal letter in an empty square would add to a side's prospects, or none if
// no word in that direction can use the square any more.
pub fn Index.promise(self, sheet: Sheet, square: Square, direction: Direction) -> F64? {
  line = sheet.line(direction, square.line(direction))
  at = square.offset(direction)
  supply = @tiles.supply(sheet, direction, square.line(direction))
  if not @is_open(line, at, supply) { return none }

  now = @prospect(line, supply)
  var best = now
  for letter in u8('A')..='Z' {
    if supply.has_spare(line, letter) { best = max(best, @prospect_with(line, at, letter, supply)) }
  }

  best - now
}
