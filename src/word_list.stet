// The agreed list of words.
import ./sheet { line_size }

pub const min_word_size = 2

pub type WordList {
  // These are in capitals, in alphabetical order and without repeats.
  pub readonly words: Set<List<u8>>,
  // How many of the text's entries could never be written on the sheet.
  pub readonly skipped: Int,
}
  claim not @words.is_empty()
  claim every word in @words { is_playable(word) }

// The rule in the terms that the claims use. It doesn't share the code's limits.
spec fn can_be_written(word: [u8]) -> Bool {
  2 <= word.size <= 6 and every byte in word { 'A' <= byte <= 'Z' }
}

spec fn playable_in(entries: [[u8]]) -> [[u8]] {
  entries.map(entry => entry.map(byte => byte.upper_ascii())).filter(word => can_be_written(word))
}

// Returns whether a word fits on the sheet and can be spelled with tiles.
pub fn is_playable(word: [u8]) -> Bool {
  claim result == can_be_written(word)

  min_word_size <= word.size <= line_size and word.all(byte => byte is 'A'..='Z')
}

// Reads words in either case, separated by white space or commas. Returns none if no word is
// playable.
pub fn WordList.parse(text: [u8]) -> WordList? {
  // The list has just the entries that can be written, and the rest are counted as skipped.
  spec entries = without_byte_order_mark(text).replace(",", " ").word_list()
  spec wanted = playable_in(entries)
  claim (result is none) == wanted.is_empty()
  claim if result is some(list) {
    (every word in list.words { wanted.has(word) })
      and (every word in wanted { list.words.has(word) })
      and list.skipped == entries.size - wanted.size
  }

  spaced = without_byte_order_mark(text).replace(",", " ")
  var playable = List<List<u8>>(), skipped = 0
  for entry in spaced.words() {
    invariant playable + playable_in(_rest.remaining()) == wanted
    invariant playable.size + skipped + _rest.remaining().size == entries.size

    word = entry.upper_ascii()
    if is_playable(word) { playable.push(word) } else { skipped += 1 }
  }

  if playable.is_empty() { return none }
  playable.sort()
  WordList { words: Set.of(playable), skipped }
}

fn without_byte_order_mark(text: [u8]) -> [u8] {
  claim result == if text.starts_with([0xef, 0xbb, 0xbf]) { text[3..] } else { text }

  text.strip_prefix("\u{feff}") else text
}

pub fn WordList.has(self, word: [u8]) -> Bool { @words.has(word) }

const built_in_text: [u8] = embed "words.txt"

// Everyday English with its plurals and tenses, in both American and British spellings.
pub fn WordList.built_in() -> WordList {
  WordList.parse(built_in_text) else panic("words.txt has playable words")
}
