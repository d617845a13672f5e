// What the two writers agree on before the deal: the word list, and the set of tiles that's made
// from it. Neither is a secret, so the game, the advice and the computer all work from this.
import ./tiles { TileSet }
import ./word_list { WordList }

// The list can be large, so copies of an agreement share it.
pub type Agreement { pub readonly list: Frozen<WordList>, pub readonly tiles: TileSet }

pub fn Agreement.new(take list: WordList) -> Agreement {
  claim identical(result.list.value, old list) and result.tiles == TileSet.for_list(old list)

  tiles = TileSet.for_list(list)
  Agreement { list: Frozen.of(list), tiles }
}
