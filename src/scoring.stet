// Scores a line by its best set of nonoverlapping words, and a sheet by its lines.
import ./sheet { Direction, Line, Sheet, blank, line_size }
import ./word_list { WordList }

// A place between two squares of a line, or at one of its ends.
pub type Edge = Int where 0 <= it <= line_size

// A run of squares in a line. It includes `start` but not `end`.
pub data Span { start: Edge, end: Edge } where start < end

// One long word is worth more than any shorter ones in the same squares.
pub table word_points(size: Int) -> Int {
  2    => 1
  3    => 3
  4    => 6
  5    => 10
  6    => 15
  else => 0
}

pub fn Span.points(self) -> Int { word_points(@end - @start) }

// The words that score in a line, in order, and their total.
pub data Reading { spans: List<Span> = [], points: Int = 0 }

// The rules in the terms that the claims use. They don't share the code's table of points.
spec fn worth(span: Span) -> Int { (span.end - span.start) * (span.end - span.start - 1) / 2 }
spec fn total_worth(spans: [Span]) -> Int { spans.sum(span => worth(span)) }

// Each span is a listed word, and ends before the next one starts.
spec fn is_word_set(spans: [Span], line: Line, list: WordList) -> Bool {
  (every span in spans { list.words.has(line[span.start..span.end]) })
    and every i in 1..spans.size { spans[i - 1].end <= spans[i].start }
}

spec fn ends_by(spans: [Span], edge: Int) -> Bool {
  every span in spans { span.end <= edge }
}

// A word is worth at most 2.5 points a square, which is what one of six letters gets.
spec fn reads_up_to(reading: Reading, edge: Int, line: Line, list: WordList) -> Bool {
  is_word_set(reading.spans, line, list)
    and ends_by(reading.spans, edge)
    and reading.points == total_worth(reading.spans)
    and 0 <= 2 * reading.points <= 5 * edge
}

// Returns what the squares from start to end add as one piece, which is 0 unless they're a word.
spec fn piece_worth(start: Int, end: Int, line: Line, list: WordList) -> Int {
  if 0 <= start < end <= line_size and list.words.has(line[start..end]) {
    worth(Span { start, end })
  } else {
    0
  }
}

// No entry of `best` can be improved by adding one piece to an earlier entry.
spec fn is_settled(best: [Reading], line: Line, list: WordList) -> Bool {
  every end in 0..best.size {
    every start in 0..end {
      best[start].points + piece_worth(start, end, line, list) <= best[end].points
    }
  }
}

// Takes the words off the end one at a time. Each is a piece that `best` has already allowed for.
proof fn nothing_beats(best: [Reading], spans: [Span], edge: Edge, line: Line, list: WordList) {
  require best.size == line_size + 1, best[0].points == 0, is_settled(best, line, list)
  claim if is_word_set(spans, line, list) and ends_by(spans, edge) {
    total_worth(spans) <= best[edge].points
  }

  if spans.last() is some(last) {
    nothing_beats(best, spans[..spans.size - 1], last.start, line, list)
  }
}

pub fn best_reading(line: Line, list: WordList) -> Reading {
  // Only listed words score, and they don't overlap.
  claim is_word_set(result.spans, line, list) and result.points == total_worth(result.spans)

  // No other set of words would score more.
  claim every other: [Span] {
    if is_word_set(other, line, list) { total_worth(other) <= result.points }
  }

  // No line is worth more than one word that fills it.
  claim 0 <= result.points <= 15

  // best[n] is the best reading of the first n squares.
  var best: List<Reading> = [Reading {}]
  for end in 1..line_size + 1 {
    // No word can improve an entry, which is what `nothing_beats` needs at the end.
    invariant best.size == end and best[0].points == 0 and is_settled(best, line, list)

    // Each entry is a real reading, so the last one's points are a score that words can reach.
    invariant every edge in 0..end { reads_up_to(best[edge], edge, line, list) }

    best.push(best_up_to(best, line, list))
  }

  prove every other: [Span] {
    if is_word_set(other, line, list) { total_worth(other) <= best[line_size].points }
  } by {
    nothing_beats(best, other, line_size, line, list)
  }

  best[line_size]
}

// Given the best readings of each shorter start of the line, returns the best with one more square.
fn best_up_to(shorter: [Reading], line: Line, list: WordList) -> Reading {
  proved require 1 <= shorter.size <= line_size
  proved require every edge in 0..shorter.size { reads_up_to(shorter[edge], edge, line, list) }
  claim reads_up_to(result, shorter.size, line, list)
  claim every start in 0..shorter.size {
    shorter[start].points + piece_worth(start, shorter.size, line, list) <= result.points
  }

  end = shorter.size
  var winner = shorter[end - 1]
  for start in 0..end {
    invariant reads_up_to(winner, end, line, list)
    invariant every tried in 0..start {
      shorter[tried].points + piece_worth(tried, end, line, list) <= winner.points
    }

    var rival = shorter[start]
    if list.has(line[start..end]) { rival.add(Span { start, end }) }
    if rival.points > winner.points { winner = rival }
  }

  winner
}

fn Reading.add(edit self, span: Span) {
  @spans.push(span)
  @points += span.points()
}

// Some set of words that has this one scores as much as the line can.
pub spec fn scores_in(span: Span, line: Line, list: WordList) -> Bool {
  any spans: [Span] {
    spans.has(span)
      and is_word_set(spans, line, list)
      and total_worth(spans) == best_reading(line, list).points
  }
}

// Adds a word to a set that leaves room for it.
spec fn with_span(spans: [Span], span: Span) -> [Span] {
  last = spans.last() else return [span]
  if last.end <= span.start {
    spans + [span]
  } else {
    with_span(spans[..spans.size - 1], span) + [last]
  }
}

proof fn span_fits_in(spans: [Span], span: Span, edge: Int, line: Line, list: WordList) {
  require is_word_set(spans, line, list), list.words.has(line[span.start..span.end])
  require every other in spans { other.end <= span.start or span.end <= other.start }
  require ends_by(spans, edge), span.end <= edge

  spec joined = with_span(spans, span)
  claim joined.has(span) and is_word_set(joined, line, list) and ends_by(joined, edge)
  claim total_worth(joined) == total_worth(spans) + worth(span)

  if spans.last() is some(last) and span.end <= last.start {
    span_fits_in(spans[..spans.size - 1], span, last.start, line, list)
  }
}

// Returns whether the span is a word of any best set, of which `best_reading` gives just one.
pub fn is_in_best_set(span: Span, line: Line, list: WordList) -> Bool {
  claim if result { scores_in(span, line, list) }

  if not list.has(line[span.start..span.end]) { return false }
  var rest = line
  for at in span.start..span.end { rest[at] = blank }
  others = best_reading(rest, list)

  // No word has a blank, so the others lie clear of the span, and are words of the line too.
  prove every at in 0..line_size {
    rest[at] == if span.start <= at < span.end { blank } else { line[at] }
  }

  prove every other in others.spans { other.end <= span.start or span.end <= other.start }
  prove every other in others.spans { line[other.start..other.end] == rest[other.start..other.end] }
  proof span_fits_in(others.spans, span, line_size, line, list)
  span.points() + others.points == best_reading(line, list).points
}

pub fn score(sheet: Sheet, direction: Direction, list: WordList) -> Int {
  claim result == range_list(0, line_size)
    .sum(number => best_reading(sheet.line(direction, number), list).points)

  var total = 0
  for number in 0..line_size {
    total += best_reading(sheet.line(direction, number), list).points
  }

  total
}

spec fn first_lines_score(count: Edge, sheet: Sheet, direction: Direction, list: WordList) -> Int {
  range_list(0, count).sum(number => best_reading(sheet.line(direction, number), list).points)
}

// A total is at most 90, for six lines of 15 points.
pub type Rise = Int where -90 <= it <= 90

// How much a side's total goes up from one sheet to another, in the terms that the claims use.
pub spec fn true_rise(before: Sheet, after: Sheet, direction: Direction, list: WordList) -> Int {
  score(after, direction, list) - score(before, direction, list)
}

// Works that out from just the lines that changed.
pub fn rise(before: Sheet, after: Sheet, direction: Direction, list: WordList) -> Rise {
  claim result == true_rise(before, after, direction, list)

  var total = 0
  for number in 0..line_size {
    invariant total
      == first_lines_score(number, after, direction, list)
        - first_lines_score(number, before, direction, list)

    (was, now) = (before.line(direction, number), after.line(direction, number))
    if now != was {
      total += best_reading(now, list).points - best_reading(was, list).points
    }
  }

  total
}
