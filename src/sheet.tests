import ./helpers { line_of, sheet_of }

test "a letter serves both its row and its column" {
  drawn = sheet_of("CAT O W")
  expect drawn.line(:across, 0) == line_of("CAT")
  expect drawn.line(:down, 0) == line_of("COW")
  expect drawn.line(:across, 2) == line_of("W")
  expect drawn.line(:down, 2) == line_of("T")
}

test "a square is found at its offset in its line" (square: Square, direction: Direction) {
  var drawn = Sheet.new()
  drawn.write(square, 'Q')
  expect drawn.line(direction, square.line(direction)).find('Q') == square.offset(direction)
  expect Square.in_line(direction, square.line(direction), square.offset(direction)) == square
}

test "a sheet is full once all 36 squares are written in" {
  var drawn = Sheet.new()
  for left in reverse 1..=36 {
    expect not drawn.is_full()
    expect drawn.empty_squares().size == left and drawn.empty_count() == left
    drawn.write(drawn.empty_squares()[left / 2], 'A')
  }

  expect drawn.is_full()
  expect drawn.empty_squares().is_empty()
}
