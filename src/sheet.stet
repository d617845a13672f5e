// The grid that both sides write on, and the two directions that it's read in.

pub const line_size = 6

// What a square holds until a letter is written in it.
pub const blank: u8 = '.'

pub type Letter = u8 where 'A' <= it <= 'Z'

pub fn spelled(letters: [Letter], separator: Str = "") -> Text {
  letters.map(letter => "{Char(letter)}").join(separator)
}

// The number of a row or a column, from the top or the left.
pub type Position = Int where 0 <= it < line_size

// A row from left to right, or a column from top to bottom. Each item is a Letter or `blank`.
pub type Line = [u8; line_size]

// A direction also names the writer who scores in it.
pub table Direction | title: Str | line_noun: Str {
  across            | "Across"   | "row"
  down              | "Down"     | "column"
}

pub table Direction.other(self) -> Direction {
  :across => :down
  :down   => :across
}

claim every direction: Direction { direction.other() != direction }

pub data Square { row: Position, column: Position }

// Returns the square that's this far along a line.
pub fn Square.in_line(direction: Direction, number: Position, offset: Position) -> Square {
  match direction {
    :across => Square { row: number, column: offset }
    :down => Square { row: offset, column: number }
  }
}

// Returns the number of the line that runs through this square in a direction.
pub fn Square.line(self, direction: Direction) -> Position {
  match direction {
    :across => @row
    :down => @column
  }
}

// Returns how far this square is along that line.
pub fn Square.offset(self, direction: Direction) -> Position { @line(direction.other()) }

pub type Sheet { rows: [Line; line_size] }

pub fn Sheet.new() -> Sheet { Sheet { rows: [[blank; line_size]; line_size] } }

pub fn Sheet.at(self, square: Square) -> u8 { @rows[square.row][square.column] }

pub spec fn Sheet.with_letter(self, square: Square, letter: Letter) -> Sheet {
  var rows = @rows
  rows[square.row][square.column] = letter
  Sheet { rows }
}

// How many squares hold a letter, or are blank.
pub spec fn Sheet.squares_with(self, byte: u8) -> Int { @rows.sum(row => row.count_of(byte)) }

// This is the only way to change a sheet.
pub fn Sheet.write(edit self, square: Square, letter: Letter) {
  proved require @at(square) == blank
  claim self == (old self).with_letter(square, letter)
  claim every other: Square {
    @at(other) == if other == square { letter } else { (old self).at(other) }
  }

  @rows[square.row][square.column] = letter
}

pub fn Sheet.line(self, direction: Direction, number: Position) -> Line {
  claim every at: Position {
    result[at] == match direction {
      :across => @at(Square { row: number, column: at })
      :down => @at(Square { row: at, column: number })
    }
  }

  if direction == :across { return @rows[number] }
  var column = [blank; line_size]
  for row in 0..line_size { column[row] = @rows[row][number] }
  column
}

// Returns the empty squares in reading order.
pub fn Sheet.empty_squares(self) -> List<Square> {
  claim every square: Square { result.has(square) == (@at(square) == blank) }

  var squares = List<Square>()
  for row in 0..line_size {
    for column in 0..line_size {
      if @rows[row][column] == blank { squares.push(Square { row, column }) }
    }
  }

  squares
}

pub fn Sheet.empty_count(self) -> Int {
  claim result == @squares_with(blank)

  @rows.sum(row => row.count(byte => byte == blank))
}

pub fn Sheet.is_full(self) -> Bool {
  claim result == @empty_squares().is_empty()

  // An empty square is counted, and a blank that's counted is an empty square.
  prove if @empty_squares().first() is some(square) { @empty_squares().has(square) }
  prove if @rows.find_where(row => row.has(blank)) is some(row) {
    @rows[row].find(blank) is some(column) and @empty_squares().has(Square { row, column })
  }

  @empty_count() == 0
}

// Every letter of the earlier sheet is still in its place.
pub spec fn Sheet.keeps_letters_of(self, earlier: Sheet) -> Bool {
  every square: Square {
    earlier.at(square) == blank or @at(square) == earlier.at(square)
  }
}

// How many squares hold a letter that comes before this one in the alphabet.
pub spec fn Sheet.count_below(self, limit: Int) -> Int {
  claim 0 <= result <= line_size * line_size

  @rows.sum(row => row.count(byte => 'A' <= byte < limit))
}

pub fn Sheet.count(self, letter: Letter) -> Int {
  claim result == @count_below(letter + 1) - @count_below(letter)

  @rows.sum(row => row.count(byte => byte == letter))
}
