// The proofs that compare two of a duel's moves or replies. Most show that a rack stays hidden, by
// comparing duels that differ only in the hidden tiles.
part of duel

// The computer's move depends on nothing in the game but its own view of it.
pub proof fn computer_uses_only_its_view(duel: Duel, other_game: Game) {
  require other_game.view(duel.you.other()) == duel.game.view(duel.you.other())
  claim duel.computer_move() == Duel { ..duel, game: other_game }.computer_move()
}

// A claim can't edit a duel, so these two work on a copy.
fn Duel.reply_to(self, line: [u8]) -> Text {
  proved require @awaits_player()

  var duel = copy self
  duel.respond(line)
}

fn Duel.sheet_after(self, line: [u8]) -> Sheet {
  proved require @awaits_player()
  claim if Command.parse(line) returns :write(move) and @accepts(move) {
    result == @sheet_with_answer(move)
  }

  var duel = copy self
  _ = duel.respond(line)
  duel.game.sheet
}

// The computer answers a move in the same way whatever the bag and the rest of your rack hold.
pub proof fn answer_ignores_your_rack(duel: Duel, other_game: Game, line: [u8]) {
  require duel.game.turn == duel.you and other_game.turn == duel.you
  require other_game.view(duel.you.other()) == duel.game.view(duel.you.other())

  spec other = Duel { ..duel, game: other_game }
  claim if Command.parse(line) returns :write(move) and duel.accepts(move) and other.accepts(move) {
    if duel.sheet_after(line) returns first and other.sheet_after(line) returns second {
      first == second
    }
  }
}

// Advice is the same whatever the computer's rack and the bag hold.
pub proof fn advice_uses_only_your_view(duel: Duel, other_game: Game, line: [u8]) {
  require duel.game.turn == duel.you and other_game.turn == duel.you
  require other_game.view(duel.you) == duel.game.view(duel.you)
  claim if asks_for_advice(line) {
    duel.reply_to(line) == Duel { ..duel, game: other_game }.reply_to(line)
  }
}

// Any other line but a move gets the same reply whatever both racks and the bag hold.
pub proof fn questions_ignore_both_racks(duel: Duel, other_game: Game, line: [u8]) {
  require duel.game.turn == duel.you and other_game.turn == duel.you
  require other_game.sheet == duel.game.sheet
  claim Command.parse(line) returns :write(_)
    or asks_for_advice(line)
    or duel.reply_to(line) == Duel { ..duel, game: other_game }.reply_to(line)
}

// Neither the prompt nor a refusal gives away the computer's rack or the bag.
pub proof fn refusal_ignores_its_rack(duel: Duel, other_game: Game, line: [u8]) {
  require duel.game.turn == duel.you and other_game.turn == duel.you
  require other_game.view(duel.you) == duel.game.view(duel.you)

  spec other = Duel { ..duel, game: other_game }
  claim duel.prompt() == other.prompt()
  claim if Command.parse(line) returns :write(move) and not duel.accepts(move) {
    duel.reply_to(line) == other.reply_to(line)
  }
}

// Trying a move that the game would refuse gets the same reply as making it.
pub proof fn try_refuses_as_the_game_does(duel: Duel, tried: [u8], made: [u8]) {
  require duel.game.turn == duel.you
  claim if Command.parse(tried) returns :try_move(move) and not duel.accepts(move) {
    if Command.parse(made) returns :write(same) and same == move {
      duel.reply_to(tried) == duel.reply_to(made)
    }
  }
}
