// The agreed list of words.
import ./sheet { line_size }

pub const min_word_size = 2

pub type WordList {
  // These are in capitals, in alphabetical order and without repeats.
  pub readonly words: Set<List<u8>>,
  // How many of the text's entries could never be written on the sheet.
  pub readonly skipped: Int,
}
  claim not @words.is_empty()
  claim every word in @words { is_playable(word) }

// Returns whether a word fits on the sheet and can be spelled with tiles.
pub fn is_playable(word: [u8]) -> Bool {
  min_word_size <= word.size <= line_size and word.all(byte => byte is 'A'..='Z')
}

// Reads words in either case, separated by white space. Returns none if no word is playable.
pub fn WordList.parse(text: [u8]) -> WordList? {
  var playable = List<List<u8>>(), skipped = 0
  for entry in without_byte_order_mark(text).words() {
    word = entry.upper_ascii()
    if is_playable(word) { playable.push(word) } else { skipped += 1 }
  }

  if playable.is_empty() { return none }
  playable.sort()
  WordList { words: Set.of(playable), skipped }
}

fn without_byte_order_mark(text: [u8]) -> [u8] { text.strip_prefix("\u{feff}") else text }

pub fn WordList.has(self, word: [u8]) -> Bool { @words.has(word) }

const built_in_text: [u8] = embed "words.txt"

// Everyday English with its plurals and tenses, in both American and British spellings.
pub fn WordList.built_in() -> WordList {
  WordList.parse(built_in_text) else panic("words.txt has playable words")
}
