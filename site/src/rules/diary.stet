// What's kept between visits. Only moves are saved, and an evening is rebuilt by playing them
// again, so what's saved holds no talents and can't describe an evening that the rules wouldn't
// allow.
import json { Json }
import ./evening { Evening, Move }
import ./troupe { TroupeNumber, last_troupe }

pub const most_entries = 100

pub data Entry { troupe: TroupeNumber, moves: List<Move> }

// The entry that was played most recently comes last.
pub data Diary { entries: List<Entry> = [] }

pub Diary is Json

pub fn Entry.evening(self) -> Evening {
  var evening = Evening(@troupe)
  for move in @moves { _ = evening.play(move) }
  evening
}

pub fn Diary.entry_for(self, troupe: TroupeNumber) -> Entry {
  claim result.troupe == troupe

  @entries.first_where(entry => entry.troupe == troupe) else Entry { troupe, moves: [] }
}

// Returns false, and changes nothing, if the move isn't allowed.
pub fn Diary.play(edit self, troupe: TroupeNumber, move: Move) -> Bool {
  claim if not result { identical(self, old self) }
  claim if result {
    @entry_for(troupe).moves == old @entry_for(troupe).moves + [move]
  }

  var entry = @entry_for(troupe)
  if not entry.evening().allows(move) { return false }
  entry.moves.push(move)
  @entries.retain(other => other.troupe != troupe)
  if @entries.size >= most_entries { @entries.remove_range(0, @entries.size - most_entries + 1) }
  @entries.push(entry)
  true
}

// Returns the troupe that was played last, unless its show is over.
pub fn Diary.unfinished_troupe(self) -> TroupeNumber? {
  entry = try @entries.last()
  if entry.evening().is_over { none } else { entry.troupe }
}

// Returns the first troupe from `start` on whose secrets the player hasn't begun to learn.
pub fn Diary.unplayed_troupe(self, start: TroupeNumber) -> TroupeNumber {
  var troupe = start
  for _ in @entries {
    if @entries.any(entry => entry.troupe == troupe) { troupe = troupe % last_troupe + 1 }
  }

  troupe
}
