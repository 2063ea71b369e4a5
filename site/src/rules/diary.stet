// What's kept between visits. Only moves are saved, and a game is rebuilt by playing them
// again, so what's saved holds no talents and can't describe a game that the rules wouldn't
// allow.
import json { Json }
import ./game { Game, Move, Refusal, after_move }
import ./troupe { TroupeNumber, last_troupe }

pub const most_entries = 100

// A troupe's single evening and its tour are saved apart.
pub type Booking = troupe(TroupeNumber) | tour(TroupeNumber)

pub fn Booking.number(self) -> TroupeNumber {
  match self {
    :troupe(number) | :tour(number) => number
  }
}

fn Booking.new_game(self) -> Game { Game(@number(), is_tour: self is :tour(_)) }

pub data Entry { booking: Booking, moves: List<Move> }

// The number's name says which kind an entry is. With a flag beside the number, damage to that flag
// would leave a tour that read as a single evening.
data SavedEntry { troupe: TroupeNumber?, tour: TroupeNumber?, moves: List<Move> }

pub Entry is StandIn {
  fn stand_in(self) -> SavedEntry {
    match @booking {
      :troupe(number) => SavedEntry { troupe: number, tour: none, moves: @moves }
      :tour(number) => SavedEntry { troupe: none, tour: number, moves: @moves }
    }
  }

  fn from_stand_in(take saved: SavedEntry) -> Entry? {
    if saved.troupe is some(number) {
      return Entry { booking: :troupe(number), moves: saved.moves }
    }

    Entry { booking: :tour(try saved.tour), moves: saved.moves }
  }
}

// The entry that was played most recently comes last. A diary that was salvaged from a damaged text
// says so until its next move.
pub data Diary { entries: List<Entry> = [], is_salvaged: Bool = false }

pub SavedEntry is Json
pub Diary is Json { skip is_salvaged }

spec fn replayed(booking: Booking, moves: [Move]) -> Game {
  last = moves.last() else return booking.new_game()
  after_move(replayed(booking, moves[..moves.size - 1]), last)
}

pub fn Entry.game(self) -> Game {
  claim never panics
  claim result == replayed(@booking, @moves)

  var game = @booking.new_game()
  for move in @moves { _ = game.play(move) }
  game
}

pub fn Diary.entry_for(self, booking: Booking) -> Entry {
  claim result.booking == booking
  claim if @entries.any(entry => entry.booking == booking) {
    @entries.has(result)
  } else {
    result.moves.is_empty()
  }

  @entries.first_where(entry => entry.booking == booking) else Entry { booking, moves: [] }
}

// If the move isn't allowed, this changes nothing and returns why.
pub fn Diary.play(edit self, booking: Booking, move: Move) -> Refusal? {
  claim never panics
  spec before = old @entry_for(booking).game()
  claim result == before.refusal_of(move) and (result is none) == before.allows(move)
  claim if result is none { not @is_salvaged } else { identical(self, old self) }
  claim if result is none { @entry_for(booking).game() == after_move(before, move) }
  claim if result is none {
    @entry_for(booking).moves == old @entry_for(booking).moves + [move]
  }

  // The other games stay as they were, in order, apart from the oldest when there's no room.
  spec others = (old @entries).filter(entry => entry.booking != booking)
  claim if result is none {
    @entries == others[max(others.size - 99, 0)..] + [@entry_for(booking)]
  }

  // Nothing is forgotten until a 101st is begun.
  claim if others.size < 100 {
    every other: Booking {
      other == booking or @entry_for(other) == old @entry_for(other)
    }
  }

  var entry = @entry_for(booking)
  if entry.game().refusal_of(move) is some(refusal) { return refusal }
  entry.moves.push(move)
  @entries.retain(other => other.booking != booking)
  if @entries.size >= most_entries { @entries.remove_range(0, @entries.size - most_entries + 1) }
  @entries.push(entry)
  @is_salvaged = false
  none
}

// Returns what was played last, unless it's finished.
pub fn Diary.unfinished(self) -> Booking? {
  claim never panics

  entry = try @entries.last()
  if entry.game().is_finished() { none } else { entry.booking }
}

spec fn steps_to(troupe: TroupeNumber, start: TroupeNumber) -> Int {
  if troupe >= start { troupe - start } else { troupe - start + last_troupe }
}

// Returns the first troupe from `start` on whose secrets the player hasn't begun to learn, on
// tour or in a single evening.
pub fn Diary.unplayed_troupe(self, start: TroupeNumber) -> TroupeNumber {
  claim never panics
  claim if @entries.size < last_troupe { @entries.all(entry => entry.booking.number() != result) }

  var troupe = start
  for turn, _ in @entries {
    // Each troupe that's passed over uses up an entry, so there can't be one left for the last.
    invariant if @entries.size < last_troupe
        and @entries.any(entry => entry.booking.number() == troupe) {
      steps_to(troupe, start) == turn
        and @entries.count(entry => steps_to(entry.booking.number(), start) <= turn) > turn
    }

    if @entries.any(entry => entry.booking.number() == troupe) { troupe = troupe % last_troupe + 1 }
  }

  troupe
}
