// The exact ending: with two squares empty, the moves that win whatever the opponent then writes.
import ./agreement { Agreement }
import ./game { Move, View }
import ./scoring { score }
import ./sheet { blank }
import ./tiles { TileSet }
import ./word_list { WordList }

// The answer's square is still empty after the move, and the mover can't rule out its tile.
spec fn is_possible(answer: Move, move: Move, view: View, set: TileSet) -> Bool {
  view.after(move).sheet.at(answer.square) == blank and view.unseen(set, answer.letter) > 0
}

spec fn leads_after(move: Move, answer: Move, view: View, list: WordList) -> Bool {
  last = view.after(move).after(answer).sheet
  score(last, view.direction, list) > score(last, view.direction.other(), list)
}

pub spec fn beats_every_answer(move: Move, view: View, agreed: Agreement) -> Bool {
  view.allows(move) and every answer: Move {
    if is_possible(answer, move, view, agreed.tiles) {
      leads_after(move, answer, view, agreed.list)
    }
  }
}

// This looks only as far as the opponent's answer, so it's for the last move but one. It tries
// every move, since a sure win needn't be on sharp's shortlist.
pub fn sure_wins(view: View, agreed: Agreement) -> List<Move> {
  claim every move: Move { result.has(move) == beats_every_answer(move, view, agreed) }

  claim never panics
  claim terminates

  view.legal_moves().filter(move => is_sure_win(move, view, agreed))
}

fn is_sure_win(move: Move, view: View, agreed: Agreement) -> Bool {
  proved require view.allows(move)
  claim result == beats_every_answer(move, view, agreed)

  var after = view.sheet
  after.write(move.square, move.letter)
  squares = after.empty_squares()
  for at, square in squares {
    invariant every answer: Move {
      if squares[..at].has(answer.square) and is_possible(answer, move, view, agreed.tiles) {
        leads_after(move, answer, view, agreed.list)
      }
    }

    for letter in u8('A')..='Z' {
      invariant every answer: Move {
        is_done = answer.square == square and answer.letter < letter
        if is_done and is_possible(answer, move, view, agreed.tiles) {
          leads_after(move, answer, view, agreed.list)
        }
      }

      if view.unseen(agreed.tiles, letter) <= 0 { continue }
      var last = copy after
      last.write(square, letter)
      if score(last, view.direction, agreed.list)
          <= score(last, view.direction.other(), agreed.list) {
        return false
      }
    }
  }

  true
}
