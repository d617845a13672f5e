// Shows the player what a move would do. It's given a View, and never a Game, so it can't make the
// move, or see the computer's rack or the bag.
import ./agreement { Agreement }
import ./display { square_name }
import ./game { Move, View }
import ./scoring { rise, score }
import ./threats
import ./word_list { WordList }

// The text's first line names the move, and says what that letter alone adds to each total.
pub spec fn gives_rises(text: [u8], move: Move, view: View, list: WordList) -> Bool {
  (before, after, you) =
    (view.sheet, view.sheet.with_letter(move.square, move.letter), view.direction)
  yours = score(after, you, list) - score(before, you, list)
  theirs = score(after, you.other(), list) - score(before, you.other(), list)
  text.starts_with(
    "{Char(move.letter)} at {square_name(move.square)}: you +{yours}, computer +{theirs}\n"
  )
}

// Fails with the game's refusal if the move isn't legal.
pub fn for_move(move: Move, view: View, agreed: Agreement) -> Text {
  claim succeeds == view.allows(move)
  claim if succeeds { gives_rises(result, move, view, agreed.list) }

  _ = view.slot_for(move)
  var after = view.sheet
  after.write(move.square, move.letter)
  yours = rise(view.sheet, after, view.direction, agreed.list)
  theirs = rise(view.sheet, after, view.direction.other(), agreed.list)
  "{Char(move.letter)} at {square_name(move.square)}: you +{yours}, computer +{theirs}\n"
    + threats.after_move(move, view, agreed)
}
