import ./helpers { list_of }

fn WordList.text(self) -> Text { @words.map(word => word.utf8_lossy()).join(" ") }

test "case, order, repeats and the kind of white space don't matter" {
  list = list_of("\u{feff}dog\r\nCat\n\n  cat\tox DOG")
  expect list.text() == "CAT DOG OX"
  expect list.skipped == 0
}

test "a comma separates entries" {
  (text, skipped) = each(("cat, dog, emu", 0), ("cat,dog ,,emu,\nit's,a", 2))
  list = list_of(text)
  expect list.text() == "CAT DOG EMU"
  expect list.skipped == skipped
}

test "an entry that can't be written is skipped whole" {
  list = list_of("a at letter letters it's café x-ray r2d2 c.t")
  expect list.text() == "AT LETTER"
  expect list.skipped == 7
}

test "a part of a word isn't a word" {
  list = list_of("cart")
  expect list.has("CART")
  expect not list.has(each("CAR", "ART", "CARTS", "TRAC", "CART.", ""))
}

test "a list needs a playable word" {
  expect WordList.parse(each("", " \n", "a I correspondence")) is none
}

test "any bytes can be read as a list" (text: List<u8>) {
  expect list_of("at {text.utf8_lossy()}").has("AT")
  if WordList.parse(text) is some(list) {
    expect list.words.all(word => text.upper_ascii().contains(word))
  }
}

type Entry = ox | cat | a | letters

table Gap  | text: Str {
  comma    | ","
  space    | " "
  tab      | "\t"
  new_line | "\r\n"
}

type Gaps = List<Gap> where not it.is_empty()

test "no mix of commas and white space loses an entry" (entries: List<(Entry, Gaps)>) {
  var text = ""
  for (entry, gaps) in entries { text.add(entry.name + gaps.map(gap => gap.text).join("")) }
  list = list_of("{text}at")
  expect list.has("AT")
  expect list.has("OX") == entries.any(((entry, _)) => entry == :ox)
  expect list.has("CAT") == entries.any(((entry, _)) => entry == :cat)
  expect list.skipped == entries.count(((entry, _)) => entry is :a | :letters)
}

test "no other mark separates entries" (mark: u8) {
  if mark.is_letter() or mark.is_space() or mark == ',' { return }
  list = WordList.parse(concat(["at ox", [mark], "ax"])) else panic("AT is playable")
  expect list.text() == "AT" and list.skipped == 1
}

test "every built-in word is playable, and is listed once" {
  list = WordList.built_in()
  expect list.skipped == 0
  expect list.words.size == built_in_text.words().count()
  expect ["OX", "INK", "PENS", "WROTE", "LETTER", "COLOR", "COLOUR"].all(word => list.has(word))
}
