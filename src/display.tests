import ./agreement { Agreement }
import ./helpers { agreed_on, list_of, sheet_of }

fn sample_list() -> WordList { list_of("cat at cows ox toe") }

test "the sheet is shown with both readings" {
  drawn = sheet_of("CATXAT O.O W.E S....Z")
  expect readings(drawn, Square { row: 3, column: 5 }, :down, sample_list()) == """
        a  b  c  d  e  f      Across (computer)         Down (you)
      +------------------+
    1 | C  A  T  X  A  T |    1  CAT x AT       4       a  COWS ..        6
    2 | O  .  O  .  .  . |    2  o.o...                 b  a.....
    3 | W  .  E  .  .  . |    3  w.e...                 c  TOE ...        3
    4 | S  .  .  .  . [Z]|    4  s....z                 d  x.....
    5 | .  .  .  .  .  . |    5  ......                 e  a.....
    6 | .  .  .  .  .  . |    6  ......                 f  t..z..
      +------------------+    Total             4       Total             9
    """
}

test "the verdict reads both ways, and names the winner" {
  drawn = sheet_of("CATXAT O.O W.E S")
  expect verdict(drawn, :down, sample_list()) == """
    Read across, the letter says "Cat at."
    Read down, it says "Cows, toe."
    You win, 9 to 4.
    """
  expect verdict(drawn, :across, sample_list()).ends_with("The computer wins, 9 to 4.")
}

test "one point is enough to win" {
  expect verdict(sheet_of("AT"), :across, sample_list()).ends_with("\nYou win, 1 to 0.")
  expect verdict(sheet_of("AT"), :down, sample_list()).ends_with("\nThe computer wins, 1 to 0.")
}

test "a sheet with no words is a draw" {
  expect verdict(sheet_of("ZZZ"), :across, sample_list()) == """
    Read across, the letter says nothing.
    Read down, it says nothing.
    It's a draw, at 0 each.
    """
}

test "the promise maps show each side's hopes and dead squares" {
  shown = promise_maps(sheet_of("LET.ER ..X"), :across, Index.new(agreed_on("letter cat")))
  expect shown.starts_with("""
       Across (you)              Down (computer)
        a  b  c  d  e  f          a  b  c  d  e  f
      +------------------+      +------------------+
    1 | L  E  T 11  E  R |    1 | L  E  T  .  E  R |
    2 | -  -  X  .  .  . |    2 | .  .  X  .  .  . |
    """)
}

test "the promise maps say which side is yours" {
  index = Index.new(Agreement.new(sample_list()))
  expect promise_maps(sheet_of(""), :down, index).lines()[0]
    == "   Across (computer)         Down (you)"
}

type Mark = a | b | empty

test "any sheet can be drawn and read out" (marks: [[Mark; 6]; 6], you: Direction) {
  rows = marks.map(row => row.map(mark => "{Char("AB."[Int(mark)])}").join(""))
  drawn = sheet_of(rows.join(" "))
  list = list_of("ab aaa abba babab aaaaaa")
  shown = readings(drawn, none, you, list).lines()
  for number, row in rows {
    expect shown[number + 2].replace(" ", "").starts_with("{number + 1}|{row}|")
  }

  // The two maps line up, however large their numbers are.
  maps = promise_maps(drawn, you, Index.new(Agreement.new(list))).lines()
  expect maps[2..10].all(line => line.size == 48)
  expect verdict(drawn, you, list).lines().size == 3
}
