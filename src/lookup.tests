import ./helpers { line_of, list_of, slow_points, slow_scores }

test "checking a word" {
  list = list_of("ox ink")
  set = TileSet.for_list(list)
  expect check("OX", list, set) == "OX is in the list, and is worth 1 point."
  expect check("INK", list, set) == "INK is in the list, and is worth 3 points."
  expect check("PEN", list, set) == "PEN isn't in the list."
  expect check(each("A", "LETTERS", "\u{1b}[2J"), list, set).starts_with("Only words of 2 to 6")
}

// Asks about a line when the rest of the sheet is empty.
fn fits_alone(line: Str, list: WordList) -> Text {
  fits(line_of(line), list, TileSet.for_list(list).full_supply())
}

test "the words that fit are listed nearest first, and then longest" {
  list = list_of("cat cart carton at dog letter")

  // AT needs two letters, since a T at c1 would score only CAT.
  expect fits_alone("CA", list) == "CA.... could take CAT CART AT DOG CARTON"
}

test "a word that wouldn't raise the score isn't offered" {
  list = list_of("cart to")
  expect fits_alone("CART.X", list) == "No word can improve CART.X"
}

test "a long answer is cut short" {
  list = list_of("abcdefghijklmn".chars.map(letter => "x{letter}").join(" "))
  expect fits_alone("", list) == "...... could take XA XB XC XD XE XF XG XH XI XJ XK XL and 2 more"
}

test "the rest are counted as soon as there are more than twelve" {
  words = "abcdefghijklm".chars.map(letter => "x{letter}")
  expect fits_alone("", list_of(words[..12].join(" "))).ends_with(" XK XL")
  expect fits_alone("", list_of(words.join(" "))).ends_with(" XK XL and 1 more")
}

// Returns the fewest letters that a word needs to score and improve the line, or none if it can't.
fn slow_missing(word: Str, line: Str, words: [Text]) -> Int? {
  var needs = List<Int>()
  for end in word.size..=6 {
    after = "{line[..end - word.size]}{word}{line[end..]}"
    changed = [0, 1, 2, 3, 4, 5].filter(at => after[at] != line[at])
    if changed.all(at => line[at] == '.') and slow_points(after, words) > slow_points(line, words) {
      if slow_scores(after, end - word.size, end, words) { needs.push(changed.size) }
    }
  }

  needs.min()
}

test "every line of two letters is offered just the words that would score and improve it" {
  words = each("AA AB BAB", "ABA ABBA BA BABAB BBBAAB").words().map(word => "{word}")
  list = list_of(words.join(" "))
  supply = TileSet.for_list(list).full_supply()
  for code in 0..729 {
    text = code.to_radix(3, 6).replace("0", ".").replace("1", "A").replace("2", "B")
    expected = words.filter_map(word => {
      slow_missing(word, text, words).map(missing => Fit { word, missing })
    })

    expect improvements(line_of(text), list, supply).sorted_by(fit => fit.word[..]) == expected
  }
}
