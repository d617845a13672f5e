import ./display { line_name }
import ./duel { player_view }
import ./duel_helpers {
  at_every_turn, built_in_duel, duel_in_progress, gentle_duel, model_of, small_list, sparse_words,
}
import ./helpers { agreed_on, every_ab_line, line_of, list_of, slow_is_in_best_set, slow_points }
import ./sheet { Direction, Square }
import ./tiles { TileSet }

test "checking a word" {
  agreed = agreed_on("ox ink")
  expect check("OX", agreed) == "OX is in the list, and is worth 1 point."
  expect check("INK", agreed) == "INK is in the list, and is worth 3 points."
  expect check("PEN", agreed) == "PEN isn't in the list."
  expect check(each("A", "LETTERS", "\u{1b}[2J"), agreed).starts_with("Only words of 2 to 6")
}

test "check warns of a word that needs more tiles than there are" {
  var duel = built_in_duel(:across, :gentle, 7)
  expect duel.respond("check jazz")
    == "JAZZ is in the list, but there are too few tiles to spell it."
  expect duel.respond("check quiz") == "QUIZ is in the list, and is worth 6 points."
}

test "check gives a word's worth just if the tiles can spell it" {
  var duel = built_in_duel(:across, :gentle, 1)
  words = WordList.built_in().words.map(word => word.utf8_lossy())
  model = model_of(duel, words)
  for word in words {
    expect duel.respond("check {word}").contains("is worth") == model.can_spell(word)
  }
}

// Asks about a line when the rest of the sheet is empty.
fn fits_alone(line: Str, list: WordList) -> Text {
  fits(line_of(line), list, TileSet.for_list(list).full_supply())
}

test "the words that fit are listed nearest first, and then longest" {
  list = list_of("cat cart carton at dog letter")

  // AT needs two letters, since a T at c1 would score only CAT.
  expect fits_alone("CA", list) == "CA.... could take CAT CART AT DOG CARTON"
}

test "a word that wouldn't raise the score isn't offered" {
  list = list_of("cart to")
  expect fits_alone("CART.X", list) == "No word can improve CART.X"
}

test "two words that would improve a line only together aren't offered" {
  expect fits_alone(".BED", list_of("bed obe dog")) == "No word can improve .BED.."
}

test "a long answer is cut short" {
  list = list_of("abcdefghijklmn".chars.map(letter => "x{letter}").join(" "))
  expect fits_alone("", list) == "...... could take XA XB XC XD XE XF XG XH XI XJ XK XL and 2 more"
}

test "the rest are counted as soon as there are more than twelve" {
  words = "abcdefghijklm".chars.map(letter => "x{letter}")
  expect fits_alone("", list_of(words[..12].join(" "))).ends_with(" XK XL")
  expect fits_alone("", list_of(words.join(" "))).ends_with(" XK XL and 1 more")
}

test "words that tie are in alphabetical order" {
  var duel = built_in_duel(:across, :steady, 7)
  expect duel.respond("fits 1")
    == "...... could take AD AH AM AN AS AT AW AX BE BY DO EH and 12,948 more"
}

test "fits looks at a row when given a number, and at a column when given a letter" {
  var duel = duel_in_progress(each(Direction.all))
  (drawn, list) = (player_view(duel).sheet, small_list())
  set = TileSet.for_list(list)
  for number, letter in "abcdef".char_list() {
    var row = [blank; 6], column = [blank; 6]
    for at in 0..6 {
      row[at] = drawn.at(Square { row: number, column: at })
      column[at] = drawn.at(Square { row: at, column: number })
    }

    expect row != column
    expect duel.respond("fits {number + 1}") == fits(row, list, set.supply(drawn, :across, number))
    expect duel.respond("fits {letter}") == fits(column, list, set.supply(drawn, :down, number))
  }
}

test "fits offers no word with an X once the only X is in another line" {
  var duel = built_in_duel(:across, :gentle, 7)
  expect duel.respond("fits 3").contains(" AX ")
  expect duel.respond("b1 x").starts_with("The computer writes")
  expect duel.respond("fits 1").contains(" AX ")
  expect not duel.respond("fits 3").contains(" AX ")
}

test "fits leaves out a word that a better one would take the place of" {
  var down = built_in_duel(:down, :steady, 2, "d2g d4e a1b")
  expect down.respond("fits 1")
    == "BORE.. could take BORED BORES AD AH AM AN AS AT AW AX BE BY and 33 more"

  var across = built_in_duel(:across, :steady, 7, "a1e d1a")
  expect across.respond("fits 1")
    == "E.BA.. could take BAA BAD BAG BAH BAM BAN BAP BAR BAT BAY EBB AS and 88 more"
}

// Returns the fewest letters that a word needs to score and improve the line, or none if it can't.
fn slow_missing(word: Str, line: Str, words: [Text]) -> Int? {
  var needs = List<Int>()
  for end in word.size..=6 {
    after = "{line[..end - word.size]}{word}{line[end..]}"
    changed = [0, 1, 2, 3, 4, 5].filter(at => after[at] != line[at])
    if changed.all(at => line[at] == '.') and slow_points(after, words) > slow_points(line, words) {
      if slow_is_in_best_set(after, end - word.size, end, words) { needs.push(changed.size) }
    }
  }

  needs.min()
}

test "every line of two letters is offered just the words that would score and improve it" {
  words = each("AA AB BAB", "ABA ABBA BA BABAB BBBAAB").words().map(word => "{word}")
  list = list_of(words.join(" "))
  supply = TileSet.for_list(list).full_supply()
  for text in every_ab_line() {
    expected = words.filter_map(word => {
      slow_missing(word, text, words).map(missing => Fit { word, missing })
    })

    expect improvements(line_of(text), list, supply).sorted_by(fit => fit.word[..]) == expected
  }
}

test "at every turn, fits shows just what the tiles that are left can make" (seed: Int) {
  set_time_limit(120s)
  words = sparse_words(seed)
  at_every_turn(gentle_duel(words, :across, seed), (edit duel) => {
    model = model_of(duel, words)
    for direction in Direction.all {
      for number in 0..6 {
        expected = model.fits(direction == :across, number)
        reply = duel.respond("fits {line_name(direction, number)}")
        offered = (reply.cut_text("could take").1 else "").cut_text(" and ").0.words().list()
        expect offered.all(word => expected.has(word)) and offered.size == min(expected.size, 12)
        expect reply.ends_with(" and {expected.size - 12} more") == (expected.size > 12)
      }
    }
  })
}
