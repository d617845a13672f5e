// Reads what the player types.
import ./game { Move }
import ./sheet { Direction, Letter, Position, Square }

pub type Command =
  | write(Move)
  | sheet
  | promise
  | check(Text)
  | fits(Direction, Position)
  | plan
  | plan_line(Direction, Position)
  | threats
  | try_move(Move)
  | help
  | quit

pub table Mistake | message: Str {
  unknown         | "Type a square and a letter, such as c4 e, or type help."
  off_sheet       | "That's off the sheet. Columns are a to f, and rows are 1 to 6."
}

// Case and extra white space are ignored.
pub fn Command.parse(line: [u8]) -> Command {
  words = line.upper_ascii().utf8_lossy().words().map(word => "{word}")
  match words {
    [] | ["SHEET"] => :sheet
    ["PROMISE"] => :promise
    ["CHECK", word] => :check(word)
    ["FITS", name] => {
      (direction, number) = parse_line_name(name)
      :fits(direction, number)
    }
    ["PLAN"] => :plan
    ["PLAN", name] => {
      (direction, number) = parse_line_name(name)
      :plan_line(direction, number)
    }
    ["THREATS"] => :threats
    ["TRY", ..] => :try_move(parse_move(words[1..]))
    ["HELP"] | ["?"] => :help
    ["QUIT"] => :quit
    else => :write(parse_move(words))
  }
}

fn parse_line_name(text: Str) -> (Direction, Position) {
  match text.bytes {
    [row] if row.is_digit() => (:across, position(row, '1'))
    [column] if column.is_letter() => (:down, position(column, 'A'))
    else => fail Mistake.unknown
  }
}

// The square may come before or after the letter, as in C4 E or E C4, and the space is optional.
fn parse_move(words: [Text]) -> Move {
  text = words.join("")
  [first, second, third] = text.bytes else fail Mistake.unknown
  (column, row, tile) = if second.is_digit() {
    (first, second, third)
  } else {
    (second, third, first)
  }

  // Of two words, one has to be the whole square. Whoever types E 4C doesn't mean the square E4.
  if words.size == 2 and not words.any(word => word.bytes == [column, row]) { fail Mistake.unknown }

  letter = Letter.of(tile) else fail Mistake.unknown
  if not row.is_digit() or not column.is_letter() { fail Mistake.unknown }
  Move { square: Square { row: position(row, '1'), column: position(column, 'A') }, letter }
}

fn position(name: u8, first_name: u8) -> Position {
  Position.of(Int(name) - Int(first_name)) else fail Mistake.off_sheet
}
