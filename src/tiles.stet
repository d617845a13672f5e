// The set of tiles that a game is played with.
import ./sheet { Letter }
import ./word_list { WordList }

pub const alphabet_size = 26

// Each letter's share is rounded up, so a set can have a few more tiles than this.
const min_set_size = 100

// How many tiles there are of each letter, from A to Z.
pub type TileSet { counts: [Size; alphabet_size] }
  claim 100 <= @counts.sum() <= 125

// The letters are as common as they are in the list's words, so that any list can be played.
pub fn TileSet.for_list(list: WordList) -> TileSet {
  var uses = [0; alphabet_size]
  for word in list.words {
    for letter in word { uses[letter - 'A'] += 1 }
  }

  total = uses.sum()
  var counts: [Size; alphabet_size] = [0; alphabet_size]
  for at, count in uses {
    // Rounding up adds less than one tile to each letter's share.
    invariant 0 <= counts[..at].sum() * total - uses[..at].sum() * min_set_size <= at * (total - 1)

    counts[at] = (count * min_set_size).ceil_div(total)
  }

  TileSet { counts }
}

pub fn TileSet.count(self, letter: Letter) -> Size { @counts[letter - 'A'] }

pub fn TileSet.size(self) -> Int { @counts.sum() }

// How many tiles come before a letter in the alphabet.
pub spec fn TileSet.count_below(self, limit: Int) -> Int {
  @counts[..min(max(limit - 'A', 0), alphabet_size)].sum()
}

// Returns the chance that a tile from the full set has this letter.
pub fn TileSet.share(self, letter: Letter) -> F64 { F64(@count(letter)) / F64(@size()) }

// Returns every tile, in alphabetical order.
pub fn TileSet.letters(self) -> List<Letter> {
  claim result.size == @size()
  claim every letter: Letter { result.count_of(letter) == @count(letter) }

  var letters = List<Letter>()
  for letter in u8('A')..='Z' {
    invariant letters.size == @counts[..letter - 'A'].sum()
    invariant every other: Letter {
      letters.count_of(other) == if other < letter { @count(other) } else { 0 }
    }

    letters.grow_by(@count(letter), letter)
  }

  letters
}
