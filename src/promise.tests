import ./duel { player_view }
import ./duel_helpers { at_every_turn, built_in_duel, gentle_duel, model_of, sparse_words }
import ./helpers { AbWord, ab_texts, agreed_on, every_ab_line, line_of, list_of, sheet_of }
import ./scoring { best_reading }
import ./word_list { WordList }

fn index_of(words: Str) -> Index { Index.new(agreed_on(words)) }

// Judges a line when the rest of the sheet is empty.
fn Index.prospect_alone(self, text: Str) -> F64 { @prospect(line_of(text), @tiles.full_supply()) }

test "a line is worth more as its word gets closer" {
  index = index_of("letter sheet cross down")
  prospects = ["L", "LET", "LETT.R", "LETTER"].map(text => index.prospect_alone(text))
  expect prospects.is_sorted()
  expect prospects[0] > 0.0 and prospects[2] < 15.0 and prospects[3] == 15.0
  expect index.prospect_alone("LETTXR") == 0.0
}

test "a gap that more letters can fill is worth more" {
  index = index_of("cat cot cut dog")
  expect index.prospect_alone("C.TXXX") > index.prospect_alone("D.GXXX")
}

test "a square can hold promise for one side and none for the other" {
  index = index_of("cat")
  drawn = sheet_of("C.T .X")
  gap = Square { row: 0, column: 1 }
  expect index.promise(drawn, gap, :across) is some(gain) and 1.0 < gain < 3.0
  expect index.promise(drawn, gap, :down) is none
}

test "a square holds no promise once the tiles that it needs are used up" {
  // This list has two K's, and only TUCK can end the first row.
  index = Index.new(Agreement.new(WordList.built_in()))
  gap = Square { row: 0, column: 5 }
  expect index.promise(sheet_of("KCTUC."), gap, :across) is some(gain) and gain > 5.0
  expect index.promise(sheet_of("KCTUC. K"), gap, :across) is none
}

test "the ideal letter is one that has a tile left" {
  // The only Z would make BREEZE. Without it, the best that's left is a shorter word.
  index = Index.new(Agreement.new(WordList.built_in()))
  gap = Square { row: 0, column: 4 }
  expect index.promise(sheet_of("BREE.E"), gap, :across) is some(gain) and gain > 10.0
  expect index.promise(sheet_of("BREE.E Z"), gap, :across) is some(gain) and 0.0 < gain < 10.0
}

test "the ideal letter may be any from A to Z" {
  index = index_of("mo{Char(u8('a' + each(0..26)))}ley")
  gap = Square { row: 0, column: 2 }
  expect index.promise(sheet_of("MO.LEY"), gap, :across) == 15.0 - index.prospect_alone("MO.LEY")
}

test "a square with a dot may still score at once" {
  var duel = built_in_duel(:down, :sharp, 1104, "e2s d5k e1a a3e e5p c2o c3b c4s d2t")
  expect duel.respond("threats").lines()[2]
    == "f2: computer +3 with K; block with A D F G I N (computer +0)"
  expect duel.respond("promise").lines()[3..5].join("\n") == """
    1 | .  F  L  E  A  4 |    1 | .  F  L  E  A  . |
    2 | 1  3  O  T  S  . |    2 | 2  .  O  T  S  . |
    """
}

fn could_cover(word: Str, line: Str, at: Int) -> Bool {
  for start in 0..=line.size - word.size {
    var fits = start <= at < start + word.size
    for offset, letter in word.bytes {
      if line[start + offset] != '.' and line[start + offset] != letter { fits = false }
    }

    if fits { return true }
  }

  false
}

test "the index agrees with a search of the list" (first: AbWord, more: List<AbWord>) {
  words = ab_texts([first] + more)
  list = list_of(words.join(" "))
  index = index_of(words.join(" "))
  supply = index.tiles.full_supply()
  for text in every_ab_line() {
    line = line_of(text)
    if not line.has(blank) {
      expect index.prospect(line, supply) == F64(best_reading(line, list).points)
    }

    for at in 0..6 {
      expect index.is_open(line, at, supply) == words.any(word => could_cover(word, text, at))
    }
  }
}

// Reads a square's mark from the reply to `promise`, which has Across's map and then Down's.
fn mark_in(maps: Str, square: Square, direction: Direction) -> u8 {
  maps.lines()[3 + square.row][26 * Int(direction) + 3 * square.column + 4]
}

test "at every turn, promise has a dash just where the tiles that are left make no word" (
  seed: Int,
) {
  set_time_limit(120s)
  words = sparse_words(seed)
  at_every_turn(gentle_duel(words, :across, seed), (edit duel) => {
    (maps, model) = (duel.respond("promise"), model_of(duel, words))
    for square in player_view(duel).sheet.empty_squares() {
      for direction in Direction.all {
        expect (mark_in(maps, square, direction) != '-')
          == model.is_open(direction == :across, square.line(direction), square.offset(direction))
      }
    }
  })
}
