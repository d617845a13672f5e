// The sharp level, which weighs each move against the opponent's reply. It can't see their rack, so
// it averages over every rack that they could have.
part of computer

// How many of its most promising moves the sharp level looks beyond.
const shortlist_size = 10

// The average can pass up a sure win, so with two squares empty those come first.
fn Computer.sharp_move(self, moves: [Move], view: View) -> Move? {
  proved require every move in moves { view.allows(move) }

  usual = try @best_on_average(moves, view)
  if view.sheet.empty_count() != 2 { return usual }

  wins = sure_wins(view, @agreed)
  if wins.is_empty() or wins.has(usual) { usual } else { @best_on_average(wins, view) }
}

fn Computer.best_on_average(self, moves: [Move], view: View) -> Move? {
  proved require every move in moves { view.allows(move) }
  claim if result is some(move) { moves.has(move) } else { moves.is_empty() }
  claim never panics
  claim terminates

  ranked = moves.sorted_by(move => -@advantage(view.sheet, move, view.direction))
  ranked.first_items(shortlist_size).max_by(move => {
    @advantage(view.sheet, move, view.direction) - @expected_reply(view, move)
  })
}

// The best that the opponent could do with a letter, and how many unseen tiles have it.
data Reply { advantage: F64, tiles: Int }

// The counts are too small for their sum to overflow.
spec fn are_small(replies: [Reply]) -> Bool {
  replies.size <= 26 and every reply in replies { -200 <= reply.tiles <= 200 }
}

// Returns the advantage of the opponent's best reply, on average over every rack that they could
// have.
fn Computer.expected_reply(self, view: View, move: Move) -> F64 {
  require view.sheet.at(move.square) == blank

  var after = view.sheet, replies = List<Reply>()
  after.write(move.square, move.letter)
  squares = after.empty_squares()
  for letter in u8('A')..='Z' {
    invariant replies.size == letter - 'A' and are_small(replies)

    // In the end this is at least 57: of 100 tiles or more, at most 36 are placed and 7 are held.
    invariant replies.sum(reply => reply.tiles) == view.unseen_below(@agreed.tiles, letter)

    advantages =
      squares.map(square => @advantage(after, Move { square, letter }, view.direction.other()))
    advantage = advantages.max() else return 0.0  // The move filled the sheet.
    replies.push(Reply { advantage, tiles: view.unseen(@agreed.tiles, letter) })
  }

  expected_best(replies)
}

// Returns the average of the best reply in a rack that's drawn from all of the replies' tiles.
fn expected_best(take replies: List<Reply>) -> F64 {
  proved require are_small(replies) and replies.sum(reply => reply.tiles) >= rack_size
  claim never panics

  replies.sort_by(reply => -reply.advantage)
  var tiles_left = replies.sum(reply => reply.tiles), holds_no_better = 1.0, expected = 0.0
  for at, reply in replies {
    invariant rack_size <= tiles_left <= replies[at..].sum(later => later.tiles)

    for tried in 0..reply.tiles {
      invariant rack_size <= tiles_left <= replies[at..].sum(later => later.tiles) - tried

      holds_tile = F64(rack_size) / F64(tiles_left)
      expected += holds_no_better * holds_tile * reply.advantage
      if tiles_left == rack_size { return expected }  // The rack has to hold this tile.
      holds_no_better *= 1.0 - holds_tile
      tiles_left -= 1
    }
  }

  panic("the opponent's rack is among the unseen tiles")
}
