import ./helpers { list_of, rack_of, sheet_of }
import ./sheet { Direction, Position, Square }

// Tries an A in the top row of a sheet whose other rows are all T.
fn tried(top_row: Str, column: Position, you: Direction) -> Text {
  list = list_of("cat cot at")
  sheet = sheet_of(top_row + " TTTTTT".repeat(5))
  view = View { sheet, direction: you, rack: rack_of("AACOOOT") }
  move = Move { square: Square { row: 0, column }, letter: 'A' }
  for_move(move, view, list, TileSet.for_list(list))
}

test "the one square that a move leaves can be a threat" {
  expect tried("C..TTT", 2, :across) == """
    A at c1: you +1, computer +1
    b1: computer +1 with A; block with C O T (computer +0)
    """
}

test "a move that fills the sheet has no threats and no verdict" {
  expect tried("C.TTTT", 1, :down) == "A at b1: you +1, computer +3\nNo threats."
}
