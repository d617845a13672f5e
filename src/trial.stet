// Shows the player what a move would do. It's given a View, and never a Game, so it can't make the
// move, or see the computer's rack or the bag.
import ./display { square_name }
import ./game { Move, View }
import ./scoring { rise }
import ./threats
import ./tiles { TileSet }
import ./word_list { WordList }

// Fails with the game's refusal if the move isn't legal.
pub fn for_move(move: Move, view: View, list: WordList, set: TileSet) -> Text {
  _ = view.slot_for(move)

  var after = view.sheet
  after.write(move.square, move.letter)
  yours = rise(view.sheet, after, view.direction, list)
  theirs = rise(view.sheet, after, view.direction.other(), list)
  "{Char(move.letter)} at {square_name(move.square)}: you +{yours}, computer +{theirs}\n"
    + threats.after_move(move, view, list, set)
}
