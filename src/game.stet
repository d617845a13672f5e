// A game in progress: the sheet, whose turn it is, and the tiles that are hidden.
import random
import ./sheet { Direction, Letter, Sheet, Square, blank }
import ./tiles { TileSet }

pub const rack_size = 7

pub type Rack = [Letter; rack_size]
pub data Move { square: Square, letter: Letter }
pub type Refusal = square_taken | not_in_rack

// The racks and the bag are private. A writer gets their own rack from `view`.
pub type Game {
  pub readonly sheet: Sheet,
  pub readonly turn: Direction,
  across_rack: Rack,
  down_rack: Rack,
  bag: List<Letter>,
}
  // The bag can refill a rack after every move that's left.
  claim @bag.size >= @sheet.squares_with(blank)

// How many tiles have this letter, wherever they are.
pub spec fn Game.tiles_with(self, letter: Letter) -> Int {
  @sheet.squares_with(letter)
    + @across_rack.count_of(letter)
    + @down_rack.count_of(letter)
    + @bag.count_of(letter)
}

// All that one writer knows about a game.
pub data View { sheet: Sheet, direction: Direction, rack: Rack }

pub spec fn View.allows(self, move: Move) -> Bool {
  @sheet.at(move.square) == blank and @rack.has(move.letter)
}

pub fn View.legal_moves(self) -> List<Move> {
  claim result.is_empty() == @sheet.is_full()
  claim every move in result { @allows(move) }
  claim every move: Move {
    if @allows(move) { result.has(move) }
  }

  squares = @sheet.empty_squares()
  var moves = List<Move>()
  for at, square in squares {
    invariant every move: Move {
      moves.has(move) == (squares[..at].has(move.square) and @rack.has(move.letter))
    }

    spec earlier = moves
    for slot, letter in @rack {
      invariant every move: Move {
        is_new = move.square == square and @rack[..slot].has(move.letter)
        moves.has(move) == (earlier.has(move) or is_new)
      }

      moves.push_unique(Move { square, letter })
    }
  }

  moves
}

// Returns where the move's tile is in the rack, or fails with the reason that the move is refused.
pub fn View.slot_for(self, move: Move) -> Int {
  claim succeeds == @allows(move)
  claim if succeeds { @rack.get(result) == move.letter }

  if @sheet.at(move.square) != blank { fail Refusal.square_taken }
  @rack.find(move.letter) else fail Refusal.not_in_rack
}

// The writer, whose turn it is, has an empty square, a tile and a turn for each of the moves.
pub spec fn View.allows_all(self, moves: [Move]) -> Bool {
  (every move in moves { @sheet.at(move.square) == blank })
    and (every j in 0..moves.size {
      every i in 0..j { moves[i].square != moves[j].square }
    })
    and (every letter: Letter {
      moves.count(move => move.letter == letter) <= @rack.count_of(letter)
    })
    and 2 * moves.size - 1 <= @sheet.squares_with(blank)
}

// The view once either writer has made a move. Only the sheet changes, so after a writer's own
// move, the rack still has the tile that was played.
pub spec fn View.after(self, move: Move) -> View {
  View { ..self, sheet: @sheet.with_letter(move.square, move.letter) }
}

pub spec fn View.unseen_below(self, set: TileSet, limit: Int) -> Int {
  set.count_below(limit) - @sheet.count_below(limit) - @rack.count(tile => tile < limit)
}

// Counts the tiles of a letter that are in the bag or the opponent's rack.
pub fn View.unseen(self, set: TileSet, letter: Letter) -> Int {
  claim result == @unseen_below(set, letter + 1) - @unseen_below(set, letter)
  claim -200 <= result <= 200

  set.count(letter) - @sheet.count(letter) - @rack.count(tile => tile == letter)
}

// The same tiles and seed always give the same deal.
pub fn Game.deal(set: TileSet, seed: Int) -> Game {
  // Across starts, on an empty sheet, and the game has just the set's tiles.
  claim result.turn == :across and every square: Square { result.sheet.at(square) == blank }
  claim every letter: Letter { result.tiles_with(letter) == set.count(letter) }
  claim never panics

  var bag = set.letters(), rng = random.new(seed)
  rng.shuffle(edit bag)
  across_rack = draw_rack(edit bag)
  down_rack = draw_rack(edit bag)
  Game { sheet: Sheet.new(), turn: :across, across_rack, down_rack, bag }
}

fn draw(edit bag: List<Letter>) -> Letter {
  bag.pop() else panic("a set has more tiles than two racks and a sheet can hold")
}

fn draw_rack(edit bag: List<Letter>) -> Rack {
  claim bag.size == old bag.size - rack_size
  claim every letter: Letter {
    result.count_of(letter) + bag.count_of(letter) == (old bag).count_of(letter)
  }

  var rack: Rack = ['A'; rack_size]
  for slot in 0..rack_size {
    invariant bag.size == old bag.size - slot
    invariant every letter: Letter {
      rack[..slot].count_of(letter) + bag.count_of(letter) == (old bag).count_of(letter)
    }

    rack[slot] = draw(edit bag)
  }

  rack
}

pub fn Game.view(self, direction: Direction) -> View {
  rack = match direction {
    :across => @across_rack
    :down => @down_rack
  }

  View { sheet: @sheet, direction, rack }
}

// Plays for the writer whose turn it is, and refills their rack.
pub fn Game.play(edit self, move: Move) {
  // Exactly the legal moves are accepted, and a refused one costs nothing.
  claim succeeds == (old self).view(old @turn).allows(move)
  claim if fails { identical(self, old self) }

  // A move writes that one letter, passes the turn, and leaves the other writer's rack alone.
  claim if succeeds {
    @turn != old @turn
      and @view(@turn).rack == (old self).view(@turn).rack
      and every square: Square {
        @sheet.at(square)
          == if square == move.square { move.letter } else { (old @sheet).at(square) }
      }
  }

  claim @sheet.keeps_letters_of(old @sheet)

  // The rack is refilled from the bag, which never runs out, and no tile is made or lost.
  claim if succeeds {
    @bag.is_prefix_of(old @bag) and @bag.size == old @bag.size - 1
  }

  claim every letter: Letter { @tiles_with(letter) == (old self).tiles_with(letter) }
  claim never panics

  slot = @view(@turn).slot_for(move)
  edit rack = if @turn == :across { @across_rack } else { @down_rack }
  rack[slot] = draw(edit @bag)
  @sheet.write(move.square, move.letter)
  @turn = @turn.other()
}

// A writer's view is the same whatever the other rack and the bag hold.
pub proof fn hidden_tiles_stay_hidden(game: Game, other_rack: Rack, bag: List<Letter>) {
  require bag.size >= game.sheet.squares_with(blank)
  claim game.view(:across) == Game { ..game, down_rack: other_rack, bag }.view(:across)
  claim game.view(:down) == Game { ..game, across_rack: other_rack, bag }.view(:down)
}

// A claim can't edit a game, so this works on a copy.
fn Game.after_round(self, move: Move, answer: Move) -> Game {
  var game = self
  game.play(move)
  game.play(answer)
  game
}

// The first of a plan's moves is legal. Unless the other writer takes one of their squares, the
// rest are still a plan a round later, and so each is legal in its turn.
pub proof fn moves_stay_legal(game: Game, moves: List<Move>, answer: Move) {
  require not moves.is_empty() and game.view(game.turn).allows_all(moves)
  require every move in moves { move.square != answer.square }
  claim game.view(game.turn).allows(moves[0])
  claim if game.after_round(moves[0], answer) returns later {
    later.turn == game.turn and later.view(game.turn).allows_all(moves[1..])
  }
}
