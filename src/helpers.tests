// Short ways to set up a position, for the tests of several modules.
import ./sheet { Letter, Line, Sheet, Square, blank, line_size }
import ./word_list { WordList }

// Pads the text with empty squares.
pub fn line_of(text: Str) -> Line {
  var line = [blank; line_size]
  for at, byte in text.bytes { line[at] = byte }
  line
}

// The rows are separated by spaces, and missing squares are empty.
pub fn sheet_of(rows: Str) -> Sheet {
  var drawn = Sheet.new()
  for row, text in rows.words().list() {
    for column, byte in text.bytes {
      square = Square { row, column }
      if Letter.of(byte) is some(letter) and drawn.at(square) == blank {
        drawn.write(square, letter)
      }
    }
  }

  drawn
}

pub fn list_of(words: Str) -> WordList { WordList.parse(words) else panic("no playable word") }
