// The game that's in the barn, and the only way to make a move in it.
import ./address
import ./rules/game { Move }
import ./saving

pub live game = saving.diary.entry_for(address.booking).game()

// Returns false if the move is too early, or isn't allowed. It's judged by what any tab has saved.
pub fn play(move: Move) -> Bool {
  if not saving.is_ready { return false }
  booking = address.booking
  saving.change(diary => diary.play(booking, move))
}
