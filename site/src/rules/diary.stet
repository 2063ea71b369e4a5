// What's kept between visits. Only moves are saved, and an evening is rebuilt by playing them
// again, so what's saved holds no talents and can't describe an evening that the rules wouldn't
// allow.
import json { Json }
import ./evening { Evening, Move, after_move }
import ./troupe { TroupeNumber, last_troupe }

pub const most_entries = 100

pub data Entry { troupe: TroupeNumber, moves: List<Move> }

// The entry that was played most recently comes last. A diary that was salvaged from a damaged text
// says so until its next move.
pub data Diary { entries: List<Entry> = [], is_salvaged: Bool = false }

pub Entry is Json
pub Diary is Json { skip is_salvaged }

spec fn replayed(troupe: TroupeNumber, moves: [Move]) -> Evening {
  last = moves.last() else return Evening(troupe)
  after_move(replayed(troupe, moves[..moves.size - 1]), last)
}

pub fn Entry.evening(self) -> Evening {
  claim never panics
  claim result == replayed(@troupe, @moves)

  var evening = Evening(@troupe)
  for move in @moves { _ = evening.play(move) }
  evening
}

pub fn Diary.entry_for(self, troupe: TroupeNumber) -> Entry {
  claim result.troupe == troupe
  claim if @entries.any(entry => entry.troupe == troupe) {
    @entries.has(result)
  } else {
    result.moves.is_empty()
  }

  @entries.first_where(entry => entry.troupe == troupe) else Entry { troupe, moves: [] }
}

// Returns false, and changes nothing, if the move isn't allowed.
pub fn Diary.play(edit self, troupe: TroupeNumber, move: Move) -> Bool {
  claim never panics
  spec before = old @entry_for(troupe).evening()
  claim result == before.allows(move)
  claim if result { not @is_salvaged } else { identical(self, old self) }
  claim if result { @entry_for(troupe).evening() == after_move(before, move) }
  claim if result {
    @entry_for(troupe).moves == old @entry_for(troupe).moves + [move]
  }

  // The other evenings stay as they were, in order, apart from the oldest when there's no room.
  spec others = (old @entries).filter(entry => entry.troupe != troupe)
  claim if result {
    @entries == others[max(others.size - 99, 0)..] + [@entry_for(troupe)]
  }

  // Nothing is forgotten until a 101st troupe is begun.
  claim if others.size < 100 {
    every other: TroupeNumber {
      other == troupe or @entry_for(other) == old @entry_for(other)
    }
  }

  var entry = @entry_for(troupe)
  if not entry.evening().allows(move) { return false }
  entry.moves.push(move)
  @entries.retain(other => other.troupe != troupe)
  if @entries.size >= most_entries { @entries.remove_range(0, @entries.size - most_entries + 1) }
  @entries.push(entry)
  @is_salvaged = false
  true
}

// Returns the troupe that was played last, unless its show is over.
pub fn Diary.unfinished_troupe(self) -> TroupeNumber? {
  claim never panics

  entry = try @entries.last()
  if entry.evening().is_over { none } else { entry.troupe }
}

spec fn steps_to(troupe: TroupeNumber, start: TroupeNumber) -> Int {
  if troupe >= start { troupe - start } else { troupe - start + last_troupe }
}

// Returns the first troupe from `start` on whose secrets the player hasn't begun to learn.
pub fn Diary.unplayed_troupe(self, start: TroupeNumber) -> TroupeNumber {
  claim never panics
  claim if @entries.size < last_troupe { @entries.all(entry => entry.troupe != result) }

  var troupe = start
  for turn, _ in @entries {
    // Each troupe that's passed over uses up an entry, so there can't be one left for the last.
    invariant if @entries.size < last_troupe and @entries.any(entry => entry.troupe == troupe) {
      steps_to(troupe, start) == turn
        and @entries.count(entry => steps_to(entry.troupe, start) <= turn) > turn
    }

    if @entries.any(entry => entry.troupe == troupe) { troupe = troupe % last_troupe + 1 }
  }

  troupe
}
