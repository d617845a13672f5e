import ./duel_helpers { built_in_duel }
import ./game { Game }
import ./helpers { Word, agreed_on, rack_of, sheet_of, with_fillers }
import ./scoring { score }
import ./sheet { Letter, Square, spelled }
import ./word_list { WordList }

fn move_at(row: Int, column: Int, letter: Letter) -> Move {
  Move { square: Square { row, column }, letter }
}

test "each level answers an opening in its own way" {
  (level, answers) = each(
    (Level.gentle, ["S at b6", "I at b4", "T at b5"]),
    (Level.steady, ["B at c1", "I at a4", "M at a5"]),
    (Level.sharp, ["B at e1", "P at d1", "T at b3"]),
  )
  var duel = built_in_duel(:across, level, 7)
  for turn, move in ["a1 e", "a3 r", "f6 s"] {
    expect duel.respond(move).starts_with("The computer writes {answers[turn]}.\n")
  }
}

test "it finishes a word in its own direction" {
  computer = Computer.new(each(Level.all), agreed_on("cart dog fuzzy"))
  drawn = sheet_of("CAR A R")
  rack = rack_of("DOGFUTY")
  expect computer.choose(View { sheet: drawn, direction: :across, rack }) == move_at(0, 3, 'T')
  expect computer.choose(View { sheet: drawn, direction: :down, rack }) == move_at(3, 0, 'T')
}

test "it spoils a long word, unless it's gentle" {
  level = each(Level.all)
  view = View { sheet: sheet_of(". . LET.ER"), direction: :down, rack: rack_of("DOGFUZY") }
  move = Computer.new(level, agreed_on("letter dog fuzzy")).choose(view) else panic("no move")
  expect (move.square == Square { row: 2, column: 3 }) == (level != :gentle)
}

test "it spends no turn on spoiling a word that no tile is left to finish" {
  // The fillers leave Z with one tile. Once that's gone, OH is all that Across can hope for.
  computer = Computer.new(each(:steady, :sharp), agreed_on(with_fillers("enzyme oh")))
  corner = each("S", "Z")
  drawn = sheet_of("EN.YME O.ABCD SSSSSS SSSSSS SSSSSS SSSSS{corner}")
  move = computer.choose(View { sheet: drawn, direction: :down, rack: rack_of("SSSSSSS") })
  expect move == if corner == "Z" { move_at(1, 1, 'S') } else { move_at(0, 2, 'S') }
}

// Returns how many points Across wins by. Game.play fails if a move is illegal.
fn margin(across: Computer, down: Computer, agreed: Agreement, seed: Int) -> Int {
  var game = Game.deal(agreed.tiles, seed)
  for _ in 0..36 {
    view = game.view(game.turn)
    chosen = if game.turn == :across { across.choose(view) } else { down.choose(view) }
    game.play(chosen else panic("no move"))
  }

  expect across.choose(game.view(:across)) is none
  score(game.sheet, :across, agreed.list) - score(game.sheet, :down, agreed.list)
}

test "it finishes a game with any list" (word: Word, level: Level, seed: Int) {
  set_time_limit(120s)
  agreed = agreed_on(spelled(word))
  _ = margin(Computer.new(level, agreed), Computer.new(:gentle, agreed), agreed, seed)
}

test "each level beats the one below it" {
  set_time_limit(120s)
  agreed = Agreement.new(WordList.built_in())
  [gentle, steady, sharp] = Level.all.map(level => Computer.new(level, agreed)) else panic("levels")
  var steady_lead = 0, sharp_lead = 0
  for seed in 0..8 {
    steady_lead += margin(steady, gentle, agreed, seed) - margin(gentle, steady, agreed, seed)
    sharp_lead += margin(sharp, steady, agreed, seed) - margin(steady, sharp, agreed, seed)
  }

  expect steady_lead > 0 and sharp_lead > 0
}
