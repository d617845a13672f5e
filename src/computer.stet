// Chooses the computer's moves. It's given a View, and never a Game, so it can't see the other rack
// or the bag.
import ./game { Move, View, rack_size }
import ./promise { Index }
import ./scoring { score }
import ./sheet { Direction, Sheet, blank }
import ./tiles { TileSet }
import ./word_list { WordList }

pub type Level =
  | gentle  // only builds its own words
  | steady  // spoils yours too, when it's worth a turn
  | sharp   // plays for the best average lead, and thinks about your reply

// Two writers who spoil all that they can leave few long words, so the steady level holds back.
const steady_spite = 0.4

// How many of its most promising moves the sharp level looks beyond.
const shortlist_size = 10

pub type Computer { level: Level, pub readonly index: Index }

pub fn Computer.new(level: Level, list: WordList) -> Computer {
  Computer { level, index: Index.new(list, TileSet.for_list(list)) }
}

// If the opponent could give this answer, with a tile that the mover can't see, the mover is still
// ahead.
spec fn survives(move: Move, answer: Move, view: View, list: WordList, set: TileSet) -> Bool {
  last = view.after(move).after(answer).sheet
  view.after(move).sheet.at(answer.square) != blank
    or view.unseen(set, answer.letter) <= 0
    or score(last, view.direction, list) > score(last, view.direction.other(), list)
}

spec fn beats_every_answer(move: Move, view: View, list: WordList, set: TileSet) -> Bool {
  view.allows(move) and every answer: Move { survives(move, answer, view, list, set) }
}

// Returns none if the sheet is full.
pub fn Computer.choose(self, view: View, list: WordList) -> Move? {
  claim (result is none) == view.sheet.is_full()
  claim if result is some(move) { view.allows(move) }

  // Sharp never passes up a sure win with two squares empty.
  claim every other: Move {
    if @level == :sharp
        and view.sheet.empty_count() == 2
        and beats_every_answer(other, view, list, @index.tiles) {
      result is some(move) and beats_every_answer(move, view, list, @index.tiles)
    }
  }

  claim never panics
  claim terminates

  moves = legal_moves(view)
  match @level {
    :gentle => moves.max_by(move => @gain(view.sheet, move, view.direction))
    :steady => moves.max_by(move => @advantage(view.sheet, move, view.direction, steady_spite))
    :sharp => {
      usual = try @best_on_average(moves, view)
      if view.sheet.empty_count() != 2 { return usual }

      wins = sure_wins(view, list, @index.tiles)
      if wins.is_empty() or wins.has(usual) { usual } else { @best_on_average(wins, view) }
    }
  }
}

fn Computer.best_on_average(self, moves: [Move], view: View) -> Move? {
  proved require every move in moves { view.allows(move) }
  claim if result is some(move) { moves.has(move) } else { moves.is_empty() }
  claim never panics
  claim terminates

  ranked = moves.sorted_by(move => -@advantage(view.sheet, move, view.direction))
  ranked.first_items(shortlist_size).max_by(move => {
    @advantage(view.sheet, move, view.direction) - @expected_reply(view, move)
  })
}

// This looks only as far as the opponent's answer, so it's for the last move but one. It tries
// every move, since a sure win needn't be on the shortlist.
fn sure_wins(view: View, list: WordList, set: TileSet) -> List<Move> {
  claim every move: Move {
    result.has(move) == beats_every_answer(move, view, list, set)
  }

  claim never panics
  claim terminates

  legal_moves(view).filter(move => is_sure_win(move, view, list, set))
}

fn is_sure_win(move: Move, view: View, list: WordList, set: TileSet) -> Bool {
  proved require view.allows(move)
  claim result == beats_every_answer(move, view, list, set)

  var after = view.sheet
  after.write(move.square, move.letter)
  squares = after.empty_squares()
  for at, square in squares {
    invariant every answer: Move {
      if squares[..at].has(answer.square) { survives(move, answer, view, list, set) }
    }

    for letter in u8('A')..='Z' {
      invariant every answer: Move {
        if answer.square == square and answer.letter < letter {
          survives(move, answer, view, list, set)
        }
      }

      if view.unseen(set, letter) <= 0 { continue }
      var last = copy after
      last.write(square, letter)
      if score(last, view.direction, list) <= score(last, view.direction.other(), list) {
        return false
      }
    }
  }

  true
}

fn legal_moves(view: View) -> List<Move> {
  claim result.is_empty() == view.sheet.is_full()
  claim every move in result { view.allows(move) }
  claim every move: Move {
    if view.allows(move) { result.has(move) }
  }

  squares = view.sheet.empty_squares()
  var moves = List<Move>()
  for at, square in squares {
    invariant every move: Move {
      moves.has(move) == (squares[..at].has(move.square) and view.rack.has(move.letter))
    }

    spec earlier = moves
    for slot, letter in view.rack {
      invariant every move: Move {
        is_new = move.square == square and view.rack[..slot].has(move.letter)
        moves.has(move) == (earlier.has(move) or is_new)
      }

      moves.push_unique(Move { square, letter })
    }
  }

  moves
}

// Returns what a move adds to one side's prospects. It's negative if the move spoils a line.
fn Computer.gain(self, sheet: Sheet, move: Move, direction: Direction) -> F64 {
  (number, at) = (move.square.line(direction), move.square.offset(direction))
  line = sheet.line(direction, number)
  supply = @index.tiles.supply(sheet, direction, number)
  @index.prospect_with(line, at, move.letter, supply) - @index.prospect(line, supply)
}

// `spite` is what a point of the opponent's is worth, beside one of the mover's own.
fn Computer.advantage(
  self,
  sheet: Sheet,
  move: Move,
  direction: Direction,
  spite: F64 = 1.0,
) -> F64 {
  @gain(sheet, move, direction) - spite * @gain(sheet, move, direction.other())
}

// The best that the opponent could do with a letter, and how many unseen tiles have it.
data Threat { advantage: F64, tiles: Int }

// The counts are too small for their sum to overflow.
spec fn are_small(threats: [Threat]) -> Bool {
  threats.size <= 26 and every threat in threats { -200 <= threat.tiles <= 200 }
}

// Returns the advantage of the opponent's best reply, on average over every rack that they could
// have.
fn Computer.expected_reply(self, view: View, move: Move) -> F64 {
  require view.sheet.at(move.square) == blank

  var after = view.sheet, threats = List<Threat>()
  after.write(move.square, move.letter)
  squares = after.empty_squares()
  for letter in u8('A')..='Z' {
    invariant threats.size == letter - 'A' and are_small(threats)

    // In the end this is at least 57: of 100 tiles or more, at most 36 are placed and 7 are held.
    invariant threats.sum(threat => threat.tiles) == view.unseen_below(@index.tiles, letter)

    replies =
      squares.map(square => @advantage(after, Move { square, letter }, view.direction.other()))
    advantage = replies.max() else return 0.0  // The move filled the sheet.
    threats.push(Threat { advantage, tiles: view.unseen(@index.tiles, letter) })
  }

  expected_best(threats)
}

// Returns the average of the best threat in a rack that's drawn from all of the threats' tiles.
fn expected_best(take threats: List<Threat>) -> F64 {
  proved require are_small(threats) and threats.sum(threat => threat.tiles) >= rack_size
  claim never panics

  threats.sort_by(threat => -threat.advantage)
  var tiles_left = threats.sum(threat => threat.tiles), holds_no_better = 1.0, expected = 0.0
  for at, threat in threats {
    invariant rack_size <= tiles_left <= threats[at..].sum(later => later.tiles)

    for tried in 0..threat.tiles {
      invariant rack_size <= tiles_left <= threats[at..].sum(later => later.tiles) - tried

      holds_tile = F64(rack_size) / F64(tiles_left)
      expected += holds_no_better * holds_tile * threat.advantage
      if tiles_left == rack_size { return expected }  // The rack has to hold this tile.
      holds_no_better *= 1.0 - holds_tile
      tiles_left -= 1
    }
  }

  panic("the opponent's rack is among the unseen tiles")
}
