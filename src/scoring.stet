// Scores a line by its best set of nonoverlapping words, and a sheet by its lines.
import ./sheet { Direction, Line, Sheet, line_size }
import ./word_list { WordList, min_word_size }

// A place between two squares of a line, or at one of its ends.
pub type Edge = Int where 0 <= it <= line_size

// A run of squares in a line. It includes `start` but not `end`.
pub data Span { start: Edge, end: Edge } where start < end

// One long word is worth more than any shorter ones in the same squares.
pub table word_points(size: Int) -> Int {
  2    => 1
  3    => 3
  4    => 6
  5    => 10
  6    => 15
  else => 0
}

pub fn Span.points(self) -> Int { word_points(@end - @start) }

// The words that score in a line, in order, and their total.
pub data Reading { spans: List<Span> = [], points: Int = 0 }

pub fn best_reading(line: Line, list: WordList) -> Reading {
  // best[n] is the best reading of the first n squares.
  var best: List<Reading> = [Reading {}]
  for end in 1..=line_size {
    var winner = best[end - 1]
    for start in 0..=end - min_word_size {
      span = Span { start, end }
      points = best[start].points + span.points()
      if points > winner.points and list.has(line[start..end]) {
        winner = Reading { spans: best[start].spans + [span], points }
      }
    }

    best.push(winner)
  }

  best[line_size]
}

pub fn score(sheet: Sheet, direction: Direction, list: WordList) -> Int {
  var total = 0
  for number in 0..line_size {
    total += best_reading(sheet.line(direction, number), list).points
  }

  total
}
