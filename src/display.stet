// Draws the sheet and its readings as lines of text.
import ./promise { Index }
import ./scoring { Reading, best_reading, score }
import ./sheet { Direction, Line, Position, Sheet, Square, blank, line_size }
import ./word_list { WordList }

const panel_width = 24

// Rows are numbered and columns are lettered.
pub fn line_name(direction: Direction, number: Position) -> Text {
  match direction {
    :across => "{number + 1}"
    :down => "{Char(u8('a' + number))}"
  }
}

pub fn square_name(square: Square) -> Text {
  line_name(:down, square.column) + line_name(:across, square.row)
}

fn heading(direction: Direction, you: Direction) -> Text {
  "{direction.title} ({if direction == you { "you" } else { "computer" }})"
}

// Draws a frame around the squares, each of which is three characters wide.
fn grid(draw_square: fn(Square) -> Text) -> List<Text> {
  var names = "   ", rows = List<Text>()
  for number in 0..line_size {
    names += " {line_name(:down, number)} "
    var row = "{line_name(:across, number)} |"
    for column in 0..line_size { row += draw_square(Square { row: number, column }) }
    rows.push("{row}|")
  }

  border = "  +{"---".repeat(line_size)}+"
  [names, border] + rows + [border]
}

// The latest letter is in brackets.
fn letter_grid(sheet: Sheet, latest: Square?) -> List<Text> {
  grid(square => {
    letter = Char(sheet.at(square))
    if square == latest { "[{letter}]" } else { " {letter} " }
  })
}

fn side_by_side(panels: [List<Text>]) -> Text {
  var lines = List<Text>()
  for row in 0..panels[0].size {
    line = panels.map(panel => panel[row].pad_end(panel_width)).join("  ")
    lines.push(line.trim_end())
  }

  lines.join("\n")
}

fn score_row(label: Str, points: Int) -> Text { label.pad_end(16) + "{points}".pad_start(3) }

// Puts the scoring words in capitals and the other letters in lower case, as in "x CAT AT".
fn marked_line(line: Line, reading: Reading) -> Text {
  text = line.utf8_lossy()
  var pieces = List<Text>(), done = 0
  for span in reading.spans {
    pieces.push(text[done..span.start].lower_ascii())
    pieces.push(text[span.start..span.end])
    done = span.end
  }

  pieces.push(text[done..].lower_ascii())
  pieces.filter(piece => not piece.is_empty()).join(" ")
}

// Shows one side's lines from left to right, with their points and the total.
fn reading_panel(sheet: Sheet, direction: Direction, you: Direction, list: WordList) -> List<Text> {
  var rows: List<Text> = [heading(direction, you), ""]
  for number in 0..line_size {
    line = sheet.line(direction, number)
    reading = best_reading(line, list)
    label = "{line_name(direction, number)}  {marked_line(line, reading)}"
    rows.push(if reading.points > 0 { score_row(label, reading.points) } else { label })
  }

  rows + [score_row("Total", score(sheet, direction, list))]
}

// Shows the sheet with both of its readings.
pub fn readings(sheet: Sheet, latest: Square?, you: Direction, list: WordList) -> Text {
  side_by_side([
    letter_grid(sheet, latest),
    reading_panel(sheet, :across, you, list),
    reading_panel(sheet, :down, you, list),
  ])
}

fn promise_mark(promise: F64?) -> Text {
  gain = promise else return " - "
  points = gain.round().to_int() else panic("a line's prospect is a finite number")
  if points == 0 { " . " } else { "{points} ".pad_start(3) }
}

fn promise_panel(sheet: Sheet, direction: Direction, you: Direction, index: Index) -> List<Text> {
  ["   {heading(direction, you)}"] + grid(square => {
    letter = sheet.at(square)
    if letter == blank {
      promise_mark(index.promise(sheet, square, direction))
    } else {
      " {Char(letter)} "
    }
  })
}

// Shows what each empty square may still be worth to each side.
pub fn promise_maps(sheet: Sheet, you: Direction, index: Index) -> Text {
  """
    {side_by_side(Direction.all.map(direction => promise_panel(sheet, direction, you, index)))}

    A number is about how many points the ideal letter there would add to that side's hopes.
    A dot is less than half a point, and a dash means that no word can use the square any more.
    """
}

// Reads out a side's words like a note, with a comma for each new line.
fn message(sheet: Sheet, direction: Direction, list: WordList) -> Text {
  var phrases = List<Text>()
  for number in 0..line_size {
    line = sheet.line(direction, number)
    words = best_reading(line, list).spans.map(span => line[span.start..span.end].utf8_lossy())
    if not words.is_empty() { phrases.push(words.join(" ").lower_ascii()) }
  }

  if phrases.is_empty() { return "nothing." }
  text = phrases.join(", ")
  "\"{text[..1].upper_ascii()}{text[1..]}.\""
}

// The text ends by giving the game to the higher total, or by calling equal totals a draw.
pub spec fn names_winner(text: [u8], yours: Int, theirs: Int) -> Bool {
  (if yours > theirs { text.ends_with("You win, {yours} to {theirs}.") })
    and (if theirs > yours { text.ends_with("The computer wins, {theirs} to {yours}.") })
    and (if yours == theirs { text.ends_with("It's a draw, at {yours} each.") })
}

// Reads out a finished sheet both ways, and names the winner.
pub fn verdict(sheet: Sheet, you: Direction, list: WordList) -> Text {
  claim names_winner(result, score(sheet, you, list), score(sheet, you.other(), list))

  yours = score(sheet, you, list)
  theirs = score(sheet, you.other(), list)
  outcome = if yours > theirs {
    "You win, {yours} to {theirs}."
  } else if yours < theirs {
    "The computer wins, {theirs} to {yours}."
  } else {
    "It's a draw, at {yours} each."
  }

  """
    Read across, the letter says {message(sheet, :across, list)}
    Read down, it says {message(sheet, :down, list)}
    {outcome}
    """
}
