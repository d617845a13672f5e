// Short ways to set up a position or a list, and a slow way to score a line, for the tests of
// several modules.
import ./agreement { Agreement }
import ./game { Move, Rack, rack_size }
import ./sheet { Letter, Line, Sheet, Square, blank, line_size, spelled }
import ./word_list { WordList }

// Pads the text with empty squares.
pub fn line_of(text: Str) -> Line {
  var line = [blank; line_size]
  for at, byte in text.bytes { line[at] = byte }
  line
}

// The rows are separated by spaces, and missing squares are empty.
pub fn sheet_of(rows: Str) -> Sheet {
  var drawn = Sheet.new()
  for row, text in rows.words().list() {
    for column, byte in text.bytes {
      square = Square { row, column }
      if Letter.of(byte) is some(letter) and drawn.at(square) == blank {
        drawn.write(square, letter)
      }
    }
  }

  drawn
}

pub fn written(take drawn: Sheet, move: Move) -> Sheet {
  require drawn.at(move.square) == blank

  drawn.write(move.square, move.letter)
  drawn
}

pub fn rack_of(letters: Str) -> Rack {
  var rack: Rack = ['A'; rack_size]
  for at, letter in letters.bytes { rack[at] = letter }
  rack
}

pub fn list_of(words: Str) -> WordList { WordList.parse(words) else panic("no playable word") }

pub fn agreed_on(words: Str) -> Agreement { Agreement.new(list_of(words)) }

// Adds 96 letters to a list, none of them a Z. With so many, a letter has about one tile for each
// time that the other words use it, which lets a test make Z scarce.
pub fn with_fillers(words: Str) -> Text {
  "{words} " + "abcdefghijklmnop".chars.map(letter => "ss{letter}sss").join(" ")
}

// A generated word of any letters.
pub type Word = List<Letter> where 2 <= it.size <= 6

pub fn list_from(words: [Word]) -> WordList { list_of(words.map(word => spelled(word)).join(" ")) }

// With only two letters, generated words often overlap.
pub type AbLetter = a | b
pub type AbWord = List<AbLetter> where 2 <= it.size <= 6

pub fn ab_texts(words: [AbWord]) -> List<Text> {
  words.map(word => word.map(letter => letter.name).join("").upper_ascii())
}

// Returns all 729 lines whose squares are each A, B or empty.
pub fn every_ab_line() -> List<Text> {
  var lines: List<Text> = [""]
  for _ in 0..line_size {
    lines = lines.flat_map(start => ".AB".chars.map(next => "{start}{next}"))
  }

  lines
}

expect Set.of(every_ab_line()).size == 729

// Tries every way to cut the line into pieces, where a piece scores if it's a word.
pub fn slow_points(line: Str, words: [Text]) -> Int {
  var best = 0
  for size in 1..=line.size {
    first = if words.has(line[..size]) { size * (size - 1) / 2 } else { 0 }
    best = max(best, first + slow_points(line[size..], words))
  }

  best
}

// Returns whether some best way to cut the line has a piece from start to end that's a word.
pub fn slow_is_in_best_set(line: Str, start: Int, end: Int, words: [Text]) -> Bool {
  around = slow_points(line[..start], words) + slow_points(line[end..], words)
  words.has(line[start..end])
    and around + (end - start) * (end - start - 1) / 2 == slow_points(line, words)
}
