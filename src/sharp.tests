import random
import ./duel { player_view }
import ./duel_helpers { built_in_duel }
import ./game { Game }
import ./helpers { agreed_on, rack_of, sheet_of, written }
import ./scoring { score }
import ./sheet { Square }
import ./tiles { TileSet }
import ./word_list { WordList }

test "sharp gives up a word of its own to stop a longer one that you'd probably finish" {
  // Down can finish BOOB for 6 points, but then any A gives Across 15.
  drawn = sheet_of("AAAAA. ZZZZZZ BZZZZZ OZZZZZ OZZZZZ .ZZZZZ")
  view = View { sheet: drawn, direction: :down, rack: rack_of("BBBBBBB") }
  computer = Computer.new(:sharp, agreed_on("aaaaaa boob zyzyzy yzzyzz"))
  (finish, block) = (move_at(5, 0, 'B'), move_at(0, 5, 'B'))
  expect computer.advantage(drawn, finish, :down) > computer.advantage(drawn, block, :down)
  expect computer.choose(view) == block

  // The reply that it fears is Across's. No move of Down's could be worth this much.
  expect 10.0 < computer.expected_reply(view, finish) < 15.0
}

test "the expected reply is the average over every rack" {
  // Of the 36 racks from nine tiles, 28 have the best tile, 7 more have the next, and 1 has
  // neither.
  replies = [
    Reply { advantage: -1.0, tiles: 7 },
    Reply { advantage: 9.0, tiles: 1 },
    Reply { advantage: 50.0, tiles: 0 },
    Reply { advantage: 4.0, tiles: 1 },
  ]
  expect (expected_best(copy replies) - (28.0 * 9.0 + 7.0 * 4.0 - 1.0) / 36.0).abs() < 1e-9
}

test "sharp takes a sure win with two squares empty" {
  moves = "d1j b6n d6k a1i c4k b1g d5c b4b b3g c2h d2s c3f e3d e4u f1i c6i e1d"
  (drawn, list) = (player_view(built_in_duel(:down, :sharp, 258, moves)).sheet, WordList.built_in())
  [square] = drawn.empty_squares() else panic("one square should be left")
  for letter in "AETUV".bytes {
    finished = written(drawn, Move { square, letter })
    (theirs, yours) = (score(finished, :across, list), score(finished, :down, list))
    expect theirs > yours
    expect finished.at(Square { row: 4, column: 5 }) != 'M' or (theirs, yours) == (12, 11)
  }
}

// Plays at random until two squares are empty.
fn random_ending(set: TileSet, edit rng: random.Rng) -> Game {
  var game = Game.deal(set, rng.below(1_000_000))
  for _ in 0..34 {
    square = rng.choice(game.sheet.empty_squares()) else panic("no square")
    game.play(Move { square, letter: game.view(game.turn).rack[0] })
  }

  game
}

// Makes Across's last move, and returns its least lead over the tiles that Down might answer with.
fn worst_margin(take game: Game, move: Move, agreed: Agreement) -> Int {
  view = game.view(:across)
  game.play(move)
  [square] = game.sheet.empty_squares() else panic("one square should be left")
  answers =
    Set.of(agreed.tiles.letters()).keys().filter(letter => view.unseen(agreed.tiles, letter) > 0)
  margins = answers.map(letter => {
    last = written(game.sheet, Move { square, letter })
    score(last, :across, agreed.list) - score(last, :down, agreed.list)
  })

  margins.min() else panic("no tile is unseen")
}

test "with two squares empty, sharp makes sure of a win if any move would" (seed: Int) {
  set_time_limit(120s)

  // A rare letter can turn a close game without doing much to the average.
  agreed = agreed_on("ab ba aaaaaa bbbbbb aabbaa bbaabb abc bad eab fba aag bbh iaa jbb")
  computer = Computer.new(:sharp, agreed)
  var rng = random.new(seed)
  for _ in 0..100 {
    game = random_ending(agreed.tiles, edit rng)
    view = game.view(:across)
    chosen = computer.choose(view) else panic("no move")
    winning = view.legal_moves().filter(move => worst_margin(game, move, agreed) > 0)
    if not winning.is_empty() { expect winning.has(chosen) }

    // Nothing else takes it from its usual choice.
    usual = computer.best_on_average(view.legal_moves(), view) else panic("no move")
    expect (chosen == usual) == (winning.is_empty() or winning.has(usual))
  }
}
