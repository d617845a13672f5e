import ./display { square_name }

test "a move can be typed in either order, in either case" {
  move = Move { square: Square { row: 3, column: 2 }, letter: 'E' }
  expect Command.parse(each("c4 e", "C4 E", "c4e", "e c4", " \tE  c4 ")) == :write(move)
}

test "every square is read back from its name" (square: Square, letter: Letter) {
  expect Command.parse("{square_name(square)} {Char(letter)}") == :write(Move { square, letter })
}

test "a square that's typed row first isn't taken for another move" {
  expect Command.parse("e 4c") fails :unknown
}

test "the other commands" {
  expect Command.parse(each("", "  ", "sheet")) == :sheet
  expect Command.parse(each("help", "?")) == :help
  expect Command.parse("promise") == :promise
  expect Command.parse("check Ink") == :check("INK")
  expect Command.parse("fits 6") == :fits(:across, 5)
  expect Command.parse("fits b") == :fits(:down, 1)
  expect Command.parse("Quit") == :quit
}

test "mistakes" {
  expect Command.parse(each("g1 e", "a7 e", "a0 e", "e z9", "fits 7", "fits g")) fails :off_sheet
  expect Command.parse(
    each("c4", "cat", "c4 ee", "c4 .", "c4 é", "44 e", "quit now", "check", "fits c4")
  ) fails :unknown
}

test "any bytes are a command or a mistake" (line: List<u8>) {
  _ = Command.parse(line) catch _ {}
}
