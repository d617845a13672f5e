import ./display { square_name }

test "a move can be typed in either order, in either case" {
  move = Move { square: Square { row: 3, column: 2 }, letter: 'E' }
  expect Command.parse(each("c4 e", "C4 E", "c4e", "e c4", " \tE  c4 ")) == :write(move)
}

test "every square is read back from its name" (square: Square, letter: Letter) {
  expect Command.parse("{square_name(square)} {Char(letter)}") == :write(Move { square, letter })
}

test "a square that's typed row first isn't taken for another move" {
  expect Command.parse("e 4c") fails :unknown
}

// The ways to type a move, where C is its column, R its row and L its letter.
const move_shapes: List<Text> = ["CR L", "L CR", "CRL", "LCR", "C R L", "L C R"]

test "in any order and spacing, a line is a move just if it spells that move" (move: Move) {
  order = each("CRL", "CLR", "RCL", "RLC", "LCR", "LRC")
  line = typed_as(move, "{order[..1]}{each("", " ")}{order[1..2]}{each("", " ")}{order[2..]}")
  command = Command.parse(line) catch _ {
    expect not spells(line, move)
    return
  }

  expect command is :write(played) and spells(line, played)
}

fn spells(line: Str, move: Move) -> Bool { move_shapes.any(shape => typed_as(move, shape) == line) }

fn typed_as(move: Move, shape: Str) -> Text {
  (name, letter) = (square_name(move.square), "{Char(move.letter)}".lower_ascii())
  shape.replace("C", name[..1]).replace("R", name[1..]).replace("L", letter)
}

test "in any order and spacing, try takes just what would be a move" (move: Move) {
  order = each("CRL", "CLR", "RCL", "RLC", "LCR", "LRC")
  line = typed_as(move, "{order[..1]}{each("", " ")}{order[1..2]}{each("", " ")}{order[2..]}")
  command = Command.parse(line) catch mistake {
    expect Command.parse("try {line}") fails same and same == mistake
    return
  }

  expect command is :write(played) and Command.parse("try {line}") == :try_move(played)
}

test "try takes no other command" {
  rest = each("", "sheet", "plan", "plan 7", "fits g", "check ink", "?", "quit", "try c4 e")
  expect Command.parse("try {rest}") fails :unknown
}

test "the other commands" {
  expect Command.parse(each("", "  ", "sheet")) == :sheet
  expect Command.parse(each("help", "?")) == :help
  expect Command.parse("promise") == :promise
  expect Command.parse("check Ink") == :check("INK")
  expect Command.parse("fits 6") == :fits(:across, 5)
  expect Command.parse("fits b") == :fits(:down, 1)
  expect Command.parse("Plan") == :plan
  expect Command.parse("plan 6") == :plan_line(:across, 5)
  expect Command.parse("plan b") == :plan_line(:down, 1)
  expect Command.parse("threats") == :threats
  expect Command.parse("Quit") == :quit
}

test "mistakes" {
  expect Command.parse(each("g1 e", "a7 e", "a0 e", "e z9", "fits 7", "fits g")) fails :off_sheet
  expect Command.parse(
    each("c4", "cat", "c4 ee", "c4 .", "c4 é", "44 e", "quit now", "check", "fits c4")
  ) fails :unknown
}

test "any bytes are a command or a mistake" (line: List<u8>) {
  _ = Command.parse(line) catch _ {}
}
