import ./helpers { line_of, list_of }

test "checking a word" {
  list = list_of("ox ink")
  expect check("OX", list) == "OX is in the list, and is worth 1 point."
  expect check("INK", list) == "INK is in the list, and is worth 3 points."
  expect check("PEN", list) == "PEN isn't in the list."
  expect check(each("A", "LETTERS", "\u{1b}[2J"), list).starts_with("Only words of 2 to 6")
}

test "the words that fit are listed nearest first, and then longest" {
  list = list_of("cat cart carton at dog letter")
  expect fits(line_of("CA"), list) == "CA.... could take CAT AT CART DOG CARTON"
}

test "a word that wouldn't raise the score isn't offered" {
  list = list_of("cart to")
  expect fits(line_of("CART.X"), list) == "No word can improve CART.X"
}

test "a long answer is cut short" {
  list = list_of("abcdefghijklmn".chars.map(letter => "x{letter}").join(" "))
  expect fits(line_of(""), list)
    == "...... could take XA XB XC XD XE XF XG XH XI XJ XK XL and 2 more"
}
