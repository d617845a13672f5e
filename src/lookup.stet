// Answers the player's questions about the word list.
import ./agreement { Agreement }
import ./scoring { Span, best_reading, is_in_best_set, scores_in, word_points }
import ./sheet { Line, blank, line_size }
import ./tiles { Supply }
import ./word_list { WordList, is_playable }

const max_words_shown = 12

// The word is in capitals. It's only repeated if it's all letters, and so is safe to print.
pub fn check(word: Str, agreed: Agreement) -> Text {
  if not is_playable(word) { return "Only words of 2 to 6 letters from A to Z can score." }
  if not agreed.list.has(word) { return "{word} isn't in the list." }
  if agreed.tiles.full_supply().written([blank; line_size], word, 0) is none {
    return "{word} is in the list, but there are too few tiles to spell it."
  }

  "{word} is in the list, and is worth {word_points(word.size).with_noun("point", "points")}."
}

// A word that could be written in a line, and how many letters it still needs.
data Fit { word: Text, missing: Int }

// The word can be written there. It then raises the line's score, and is one of the words that
// count.
spec fn scores_at(word: [u8], start: Int, line: Line, list: WordList, supply: Supply) -> Bool {
  0 <= start < start + word.size <= line_size
    and supply.written(line, word, start) is some(after)
    and best_reading(after, list).points > best_reading(line, list).points
    and scores_in(Span { start, end: start + word.size }, after, list)
}

// Finds the words that would raise the line's score, the nearest and then the longest first.
fn improvements(line: Line, list: WordList, supply: Supply) -> List<Fit> {
  claim every fit in result {
    any start in 0..line_size { scores_at(fit.word, start, line, list, supply) }
  }

  points_now = best_reading(line, list).points
  var found = List<Fit>()
  for word in list.words {
    var needs = List<Int>()
    for start in 0..=line_size - word.size {
      invariant needs.is_empty()
        or any at in 0..line_size { scores_at(word, at, line, list, supply) }

      after = supply.written(line, word, start) else continue
      span = Span { start, end: start + word.size }
      if best_reading(after, list).points > points_now and is_in_best_set(span, after, list) {
        needs.push(blanks(line) - blanks(after))
      }
    }

    if needs.min() is some(missing) { found.push(Fit { word: word.utf8_lossy(), missing }) }
  }

  // Ties stay in alphabetical order, since the list is in that order and the sort is stable.
  found.sorted_by(fit => (fit.missing, -fit.word.size))
}

fn blanks(line: Line) -> Int { line.count(square => square == blank) }

pub fn fits(line: Line, list: WordList, supply: Supply) -> Text {
  found = improvements(line, list, supply)
  if found.is_empty() { return "No word can improve {line.utf8_lossy()}" }

  shown = found.first_items(max_words_shown).map(fit => fit.word).join(" ")
  rest = found.size - max_words_shown
  "{line.utf8_lossy()} could take {shown}{if rest > 0 { " and {rest.with_commas()} more" } else { "" }}"
}
