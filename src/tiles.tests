import ./helpers { Word, list_from, list_of }
import ./sheet { spelled }

test "the tiles follow the list's letters" {
  set = TileSet.for_list(list_of("noon"))
  expect spelled(set.letters()) == "N".repeat(50) + "O".repeat(50)
}

test "even the rarest letter gets a tile" {
  words = "ABCDEFGHIJKLMNOP".chars.map(letter => "{letter}EEEEE E{letter}EEEE").join(" ")
  expect TileSet.for_list(list_of("{words} ze")).count('Z') == 1
}

test "any list gives at least 100 tiles" (first: Word, more: List<Word>) {
  set = TileSet.for_list(list_from([first] + more))
  expect 100 <= set.size() < 126
  expect set.letters().size == set.size()
}

test "each letter has its share of 100 tiles, rounded up" (first: Word, more: List<Word>) {
  list = list_from([first] + more)
  used = list.words.keys().join("")
  tiles = TileSet.for_list(list).letters()
  for letter in u8('A')..='Z' {
    share = (100 * used.count(byte => byte == letter)).ceil_div(used.size)
    expect tiles.count(tile => tile == letter) == share
  }
}
