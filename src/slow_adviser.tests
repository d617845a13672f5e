// A slow model of `check`, `promise`, `fits`, `plan`, `threats` and `try`. It shares no code with
// the game.
import ./helpers { slow_points, slow_is_in_best_set }

// The squares are in reading order, and `tiles` is the whole set.
pub data SlowAdviser {
  squares: List<u8>,
  is_across: Bool,
  rack: List<u8>,
  tiles: List<u8>,
  words: List<Text>,
}

const positions: List<Int> = [0, 1, 2, 3, 4, 5]

fn squares_of(is_row: Bool, number: Int) -> List<Int> {
  positions.map(offset => if is_row { 6 * number + offset } else { 6 * offset + number })
}

fn name_of(square: Int) -> Text { "{Char("abcdef"[square % 6])}{square / 6 + 1}" }

fn copies(letters: [u8], letter: u8) -> Int { letters.count(other => other == letter) }

fn SlowAdviser.line(self, is_row: Bool, number: Int) -> Text {
  squares_of(is_row, number).map(square => @squares[square]).utf8_lossy()
}

fn SlowAdviser.total(self, is_row: Bool) -> Int {
  positions.sum(number => slow_points(@line(is_row, number), @words))
}

fn SlowAdviser.title(self, number: Int) -> Text {
  if @is_across { "row {number + 1}" } else { "column {Char("abcdef"[number])}" }
}

// Returns the tiles that aren't on the sheet.
fn SlowAdviser.loose_tiles(self) -> List<u8> {
  var loose = copy @tiles
  for letter in @squares.filter(square => square != '.') {
    _ = loose.remove(loose.find(letter) else panic("a tile was made"))
  }

  loose
}

// A word that real tiles can finish, where it starts, and the line once they have.
data Ending { word: Text, start: Int, after: Text }

// Lays out the word's missing letters one tile at a time.
fn laid_out(word: Str, start: Int, line: Str, take loose: List<u8>) -> Ending? {
  for offset, letter in word.bytes {
    if line[start + offset] == '.' {
      _ = loose.remove(try loose.find(letter))
    } else if line[start + offset] != letter {
      return none
    }
  }

  Ending { word, start, after: "{line[..start]}{word}{line[start + word.size..]}" }
}

fn SlowAdviser.endings(self, line: Str) -> List<Ending> {
  loose = @loose_tiles()
  var found = List<Ending>()
  for word in @words {
    for start in 0..=6 - word.size {
      if laid_out(word, start, line, loose) is some(ending) { found.push(ending) }
    }
  }

  found
}

pub fn SlowAdviser.can_spell(self, word: Str) -> Bool {
  laid_out(word, 0, "......", @tiles) is not none
}

// Returns whether some word can still use a square of a line. If not, `promise` shows a dash.
pub fn SlowAdviser.is_open(self, is_row: Bool, number: Int, offset: Int) -> Bool {
  @endings(@line(is_row, number)).any(ending => 0 <= offset - ending.start < ending.word.size)
}

// Returns every word that `fits` should find for a line.
pub fn SlowAdviser.fits(self, is_row: Bool, number: Int) -> Set<Text> {
  line = @line(is_row, number)
  better = @endings(line).filter(ending => {
    slow_points(ending.after, @words) > slow_points(line, @words)
      and slow_is_in_best_set(ending.after, ending.start, ending.start + ending.word.size, @words)
  })

  Set.of(better.map(ending => ending.word))
}

data SlowPlan { rate: F64, moves: Int, word: Text, number: Int, start: Int, text: Text }

fn SlowAdviser.plan_at(self, word: Str, number: Int, start: Int) -> SlowPlan? {
  var after = copy self, needed = List<u8>(), moves = List<Text>()
  for offset, letter in word.bytes {
    square = squares_of(@is_across, number)[start + offset]
    if @squares[square] == '.' {
      after.squares[square] = letter
      needed.push(letter)
      moves.push("{name_of(square)} {Char(letter)}".lower_ascii())
    } else if @squares[square] != letter {
      return none
    }
  }

  if needed.any(letter => copies(needed, letter) > copies(@rack, letter)) { return none }

  // The computer fills a square between each two of the moves.
  if 2 * moves.size - 1 > copies(@squares, '.') { return none }

  line = after.line(@is_across, number)
  if not slow_is_in_best_set(line, start, start + word.size, @words) { return none }

  yours = after.total(@is_across) - @total(@is_across)
  if yours == 0 { return none }
  theirs = after.total(not @is_across) - @total(not @is_across)
  text = "{word} in {@title(number)}: {moves.join(", ")} (you +{yours}, computer +{theirs})"
  rate = F64(yours - theirs) / F64(moves.size)
  SlowPlan { rate, moves: moves.size, word, number, start, text }
}

// Returns what `plan` says, and then what it says for each of the player's lines.
pub fn SlowAdviser.plans(self) -> List<Text> {
  var found = List<SlowPlan>()
  for word in @words {
    for number in positions {
      found.append(positions[..7 - word.size].filter_map(start => @plan_at(word, number, start)))
    }
  }

  found.sort_by(plan => (-plan.rate, plan.moves, plan.word[..], plan.number, plan.start))
  var left = copy found, shown = List<Text>()
  while left.first() is some(first) {
    best = copy first
    shown.push(best.text)
    left.retain(plan => plan.number != best.number and plan.word != best.word)
  }

  [reply(shown, "Your rack has no plan.")] + positions.map(number => {
    in_line = found.filter(plan => plan.number == number)
    each_word = in_line.group_by(plan => copy plan.word).values().map(places => places[0].text)
    reply(each_word.first_items(5), "Your rack has no plan for {@title(number)}.")
  })
}

fn reply(lines: [Text], if_none: Str) -> Text {
  if lines.is_empty() { if_none } else { lines.join("\n") }
}

fn SlowAdviser.computer_rise(self, square: Int, letter: u8) -> Int {
  var after = copy self
  after.squares[square] = letter
  (is_row, number) = if @is_across { (false, square % 6) } else { (true, square / 6) }
  slow_points(after.line(is_row, number), @words) - slow_points(@line(is_row, number), @words)
}

fn SlowAdviser.letters_worth(self, points: Int, square: Int, letters: [u8]) -> Text {
  chosen = letters.filter(letter => @computer_rise(square, letter) == points)
  Set.of(chosen).keys().sorted().map(letter => "{Char(letter)}").join(" ")
}

pub fn SlowAdviser.threats(self, is_computer_next: Bool = false) -> Text {
  has_turn = is_computer_next or copies(@squares, '.') >= 2
  counting =
    Set.of(@tiles).keys().filter(tile => copies(@tiles, tile) > copies(@squares + @rack, tile))
  var found = List<(Int, Int, Text)>()
  for square, content in @squares {
    if content != '.' or not has_turn { continue }
    most = counting.map(letter => @computer_rise(square, letter)).max() else panic("no tiles")
    if most == 0 { continue }
    least = @rack.map(letter => @computer_rise(square, letter)).min() else panic("no rack")
    advice = if @rack.all(letter => @computer_rise(square, letter) >= most) {
      "you have no block"
    } else {
      "block with {@letters_worth(least, square, @rack)} (computer +{least})"
    }

    text =
      "{name_of(square)}: computer +{most} with {@letters_worth(most, square, counting)}; " + advice
    found.push((-most, square, text))
  }

  reply(found.sorted().first_items(5).map(threat => threat.2), "No threats.")
}

pub fn SlowAdviser.trial(self, square: Int, letter: u8) -> Text {
  if @squares[square] != '.' {
    return "{name_of(square)} is taken, and a letter never changes."
  }

  slot = @rack.find(letter) else return "You have no {Char(letter)}."

  var after = copy self
  after.squares[square] = after.rack.remove(slot)
  yours = after.total(@is_across) - @total(@is_across)
  theirs = after.total(not @is_across) - @total(not @is_across)
  "{Char(letter)} at {name_of(square)}: you +{yours}, computer +{theirs}\n"
    + after.threats(is_computer_next: true)
}
