// Shows the player what a move would do. It's given a View, and never a Game, so it can't make the
// move, or see the computer's rack or the bag.
import ./agreement { Agreement }
import ./display { square_name }
import ./game { Move, View }
import ./scoring { rise, true_rise }
import ./threats { Outlook }
import ./word_list { WordList }

// The text's first line names the move, and says what that letter alone adds to each total.
pub spec fn gives_rises(text: [u8], move: Move, view: View, list: WordList) -> Bool {
  after = view.after(move).sheet
  yours = true_rise(view.sheet, after, view.direction, list)
  theirs = true_rise(view.sheet, after, view.direction.other(), list)
  text.starts_with(
    "{Char(move.letter)} at {square_name(move.square)}: you +{yours}, computer +{theirs}\n"
  )
}

// Fails with the game's refusal if the move isn't legal.
pub fn for_move(move: Move, view: View, agreed: Agreement) -> Text {
  claim succeeds == view.allows(move)
  claim if succeeds { gives_rises(result, move, view, agreed.list) }

  outlook = Outlook.after_move(move, view, agreed.tiles)
  yours = rise(view.sheet, outlook.sheet, view.direction, agreed.list)
  theirs = rise(view.sheet, outlook.sheet, view.direction.other(), agreed.list)
  "{Char(move.letter)} at {square_name(move.square)}: you +{yours}, computer +{theirs}\n"
    + outlook.report(agreed.list)
}
