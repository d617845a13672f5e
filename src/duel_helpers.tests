// Sets up duels and plays them, for the tests that go through the conversation.
import ./computer { Level }
import ./display { square_name }
import ./duel { Duel, player_view }
import ./game { Move, rack_size }
import ./helpers { list_of }
import ./sheet { Direction }
import ./slow_adviser { SlowAdviser }
import ./tiles { TileSet }
import ./word_list { WordList }

pub fn small_list() -> WordList { list_of("at to ten net note tone atone letter") }

// One built-in word in 400, so that a line has few ways to be finished and some tiles are scarce.
pub fn sparse_words(seed: Int) -> List<Text> {
  var words = List<Text>()
  for at, word in WordList.built_in().words.keys() {
    if at % 400 == seed.floor_mod(400) { words.push(word.utf8_lossy()) }
  }

  words
}

// These often overlap and tie, and most racks can make several of them.
pub fn dense_words() -> List<Text> {
  "AN AT NO ON TO ANT NOT TAN TON TOO ANON ONTO TOOT TANTO TATTOO".words().map(word => "{word}")
}

fn begun(take list: WordList, you: Direction, level: Level, seed: Int) -> Duel {
  var duel = Duel.new(list, you, level, seed)
  _ = duel.begin()
  duel
}

pub fn small_duel(you: Direction, level: Level, seed: Int) -> Duel {
  begun(small_list(), you, level, seed)
}

pub fn gentle_duel(words: [Text], you: Direction, seed: Int) -> Duel {
  begun(list_of(words.join(" ")), you, :gentle, seed)
}

// The moves are separated by spaces, as in "a1e d1a".
pub fn built_in_duel(you: Direction, level: Level, seed: Int, moves: Str = "") -> Duel {
  var duel = begun(WordList.built_in(), you, level, seed)
  for move in moves.words() { _ = duel.respond(move) }
  duel
}

// A duel on the small list, with 16 or 17 squares filled.
pub fn duel_in_progress(you: Direction) -> Duel {
  var duel = small_duel(you, :steady, 4)
  for _ in 0..8 { _ = play_next_move(edit duel) }
  duel
}

pub fn typed(move: Move) -> Text { "{square_name(move.square)} {Char(move.letter)}" }

// Returns one of the player's legal moves. The number chooses both the square and the tile.
pub fn legal_move(duel: Duel, choice: Size) -> Move {
  view = player_view(duel)
  squares = view.sheet.empty_squares()
  Move { square: squares[choice % squares.size], letter: view.rack[choice % rack_size] }
}

// Counts the player's turns from 0 to 17.
pub fn turn_of(duel: Duel) -> Size { (36 - player_view(duel).sheet.empty_count()) / 2 }

// Skipping this far each turn scatters the letters over the sheet, where taking the next square
// would fill it row by row. It shares no factor with 7, so every slot of the rack gets used.
const stride = 5

// The move that a test plays when any would do. Each variation is another such move.
pub fn next_move(duel: Duel, variation: Size = 0) -> Move {
  legal_move(duel, turn_of(duel) * stride + variation)
}

pub fn play_next_move(edit duel: Duel) -> Text { duel.respond(typed(next_move(duel))) }

// Plays a whole game, and runs a check before each of the player's moves.
pub fn at_every_turn(take duel: Duel, check: fn(edit Duel)) {
  for _ in 0..18 {
    check(edit duel)
    _ = play_next_move(edit duel)
  }

  expect duel.is_over()
}

// Tells the slow model what the player can see, in a duel that's played with these words.
pub fn model_of(duel: Duel, words: [Text]) -> SlowAdviser {
  view = player_view(duel)
  SlowAdviser {
    squares: [0, 1, 2, 3, 4, 5].flat_map(row => concat([view.sheet.line(:across, row)])),
    is_across: view.direction == :across,
    rack: concat([view.rack]),
    tiles: concat([TileSet.for_list(list_of(words.join(" "))).letters()]),
    words,
  }
}
