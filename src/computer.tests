import random
import ./duel { player_view }
import ./duel_helpers { built_in_duel }
import ./game { Game }
import ./helpers { list_of, rack_of, sheet_of, written }
import ./sheet { Letter, Square, spelled }

fn move_at(row: Int, column: Int, letter: Letter) -> Move {
  Move { square: Square { row, column }, letter }
}

test "each level answers an opening in its own way" {
  (level, answers) = each(
    (Level.gentle, ["S at b6", "I at b4", "T at b5"]),
    (Level.steady, ["B at c1", "I at a4", "M at a5"]),
    (Level.sharp, ["B at e1", "P at d1", "T at b3"]),
  )
  var duel = built_in_duel(:across, level, 7)
  for turn, move in ["a1 e", "a3 r", "f6 s"] {
    expect duel.respond(move).starts_with("The computer writes {answers[turn]}.\n")
  }
}

test "it finishes a word in its own direction" {
  list = list_of("cart dog fuzzy")
  computer = Computer.new(each(Level.all), list)
  drawn = sheet_of("CAR A R")
  rack = rack_of("DOGFUTY")
  expect computer.choose(View { sheet: drawn, direction: :across, rack }, list)
    == move_at(0, 3, 'T')
  expect computer.choose(View { sheet: drawn, direction: :down, rack }, list) == move_at(3, 0, 'T')
}

test "it spoils a long word, unless it's gentle" {
  level = each(Level.all)
  view = View { sheet: sheet_of(". . LET.ER"), direction: :down, rack: rack_of("DOGFUZY") }
  list = list_of("letter dog fuzzy")
  move = Computer.new(level, list).choose(view, list) else panic("no move")
  expect (move.square == Square { row: 2, column: 3 }) == (level != :gentle)
}

test "it spends no turn on spoiling a word that no tile is left to finish" {
  // The fillers leave Z with one tile. Once that's gone, OH is all that Across can hope for.
  fillers = "abcdefghijklmnop".chars.map(letter => "ss{letter}sss").join(" ")
  list = list_of("enzyme oh {fillers}")
  computer = Computer.new(each(:steady, :sharp), list)
  corner = each("S", "Z")
  drawn = sheet_of("EN.YME O.ABCD SSSSSS SSSSSS SSSSSS SSSSS{corner}")
  move = computer.choose(View { sheet: drawn, direction: :down, rack: rack_of("SSSSSSS") }, list)
  expect move == if corner == "Z" { move_at(1, 1, 'S') } else { move_at(0, 2, 'S') }
}

test "sharp gives up a word of its own to stop a longer one that you'd probably finish" {
  // Down can finish BOOB for 6 points, but then any A gives Across 15.
  drawn = sheet_of("AAAAA. ZZZZZZ BZZZZZ OZZZZZ OZZZZZ .ZZZZZ")
  view = View { sheet: drawn, direction: :down, rack: rack_of("BBBBBBB") }
  list = list_of("aaaaaa boob zyzyzy yzzyzz")
  computer = Computer.new(:sharp, list)
  (finish, block) = (move_at(5, 0, 'B'), move_at(0, 5, 'B'))
  expect computer.advantage(drawn, finish, :down) > computer.advantage(drawn, block, :down)
  expect computer.choose(view, list) == block

  // The reply that it fears is Across's. No move of Down's could be worth this much.
  expect 10.0 < computer.expected_reply(view, finish) < 15.0
}

test "the expected reply is the average over every rack" {
  // Of the 36 racks from nine tiles, 28 have the best tile, 7 more have the next, and 1 has
  // neither.
  threats = [
    Threat { advantage: -1.0, tiles: 7 },
    Threat { advantage: 9.0, tiles: 1 },
    Threat { advantage: 50.0, tiles: 0 },
    Threat { advantage: 4.0, tiles: 1 },
  ]
  expect (expected_best(copy threats) - (28.0 * 9.0 + 7.0 * 4.0 - 1.0) / 36.0).abs() < 1e-9
}

test "sharp takes a sure win with two squares empty" {
  moves = "d1j b6n d6k a1i c4k b1g d5c b4b b3g c2h d2s c3f e3d e4u f1i c6i e1d"
  (drawn, list) = (player_view(built_in_duel(:down, :sharp, 258, moves)).sheet, WordList.built_in())
  [square] = drawn.empty_squares() else panic("one square should be left")
  for letter in "AETUV".bytes {
    finished = written(drawn, Move { square, letter })
    (theirs, yours) = (score(finished, :across, list), score(finished, :down, list))
    expect theirs > yours
    expect finished.at(Square { row: 4, column: 5 }) != 'M' or (theirs, yours) == (12, 11)
  }
}

// Plays at random until two squares are empty.
fn random_ending(set: TileSet, edit rng: random.Rng) -> Game {
  var game = Game.deal(set, rng.below(1_000_000))
  for _ in 0..34 {
    square = rng.choice(game.sheet.empty_squares()) else panic("no square")
    game.play(Move { square, letter: game.view(game.turn).rack[0] })
  }

  game
}

// Makes Across's last move, and returns its least lead over the tiles that Down might answer with.
fn worst_margin(take game: Game, move: Move, list: WordList, set: TileSet) -> Int {
  view = game.view(:across)
  game.play(move)
  [square] = game.sheet.empty_squares() else panic("one square should be left")
  answers = Set.of(set.letters()).keys().filter(letter => view.unseen(set, letter) > 0)
  margins = answers.map(letter => {
    last = written(game.sheet, Move { square, letter })
    score(last, :across, list) - score(last, :down, list)
  })

  margins.min() else panic("no tile is unseen")
}

test "with two squares empty, sharp makes sure of a win if any move would" (seed: Int) {
  set_time_limit(120s)

  // A rare letter can turn a close game without doing much to the average.
  list = list_of("ab ba aaaaaa bbbbbb aabbaa bbaabb abc bad eab fba aag bbh iaa jbb")
  (computer, set) = (Computer.new(:sharp, list), TileSet.for_list(list))
  var rng = random.new(seed)
  for _ in 0..100 {
    game = random_ending(set, edit rng)
    view = game.view(:across)
    chosen = computer.choose(view, list) else panic("no move")
    winning = legal_moves(view).filter(move => worst_margin(game, move, list, set) > 0)
    if not winning.is_empty() { expect winning.has(chosen) }

    // Nothing else takes it from its usual choice.
    usual = computer.best_on_average(legal_moves(view), view) else panic("no move")
    expect (chosen == usual) == (winning.is_empty() or winning.has(usual))
  }
}

// Returns how many points Across wins by. Game.play fails if a move is illegal.
fn margin(across: Computer, down: Computer, list: WordList, seed: Int) -> Int {
  var game = Game.deal(TileSet.for_list(list), seed)
  for _ in 0..36 {
    view = game.view(game.turn)
    chosen = if game.turn == :across { across.choose(view, list) } else { down.choose(view, list) }
    game.play(chosen else panic("no move"))
  }

  expect across.choose(game.view(:across), list) is none
  score(game.sheet, :across, list) - score(game.sheet, :down, list)
}

type Word = List<Letter> where 2 <= it.size <= 6

test "it finishes a game with any list" (word: Word, level: Level, seed: Int) {
  set_time_limit(120s)
  list = list_of(spelled(word))
  _ = margin(Computer.new(level, list), Computer.new(:gentle, list), list, seed)
}

test "each level beats the one below it" {
  set_time_limit(120s)
  list = WordList.built_in()
  [gentle, steady, sharp] = Level.all.map(level => Computer.new(level, list)) else panic("levels")
  var steady_lead = 0, sharp_lead = 0
  for seed in 0..8 {
    steady_lead += margin(steady, gentle, list, seed) - margin(gentle, steady, list, seed)
    sharp_lead += margin(sharp, steady, list, seed) - margin(steady, sharp, list, seed)
  }

  expect steady_lead > 0 and sharp_lead > 0
}
