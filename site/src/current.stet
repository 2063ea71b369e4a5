// The game that's in the barn, and the checks that every move in it has to pass.
import ./address
import ./rules/game { Move, Refusal }
import ./saving

pub live game = saving.diary.entry_for(address.booking).game()

// A move is too early until storage has answered, whatever the rules would say of it.
pub type Ruling = allowed | too_early | refused(Refusal)

pub fn ruling_on(move: Move) -> Ruling {
  if saving.is_ready { ruling_from(@game.refusal_of(move)) } else { :too_early }
}

pub fn can_play(move: Move) -> Bool { ruling_on(move) == :allowed }

// Another tab may have moved since this one last heard, so the saved game has the last word.
pub fn play(move: Move) -> Ruling {
  if ruling_on(move) == :too_early { return :too_early }
  booking = address.booking
  ruling_from(saving.change(diary => diary.play(booking, move)))
}

fn ruling_from(refusal: Refusal?) -> Ruling {
  if refusal is some(why) { :refused(why) } else { :allowed }
}
