// Which troupe is in the barn, and the saved record of the evening or the tour with it. The
// troupe's number is in the address, so a link brings a friend the same dancers.
import router
import storage
import ./rules/diary { Booking, Diary }
import ./rules/evening { Move }
import ./rules/saved_text { read_diary }
import ./rules/troupe { TroupeNumber, last_troupe }

const saved_key = "how-high-the-hat"

// Earlier builds saved here. It's only read, and stands in until a move is saved below.
live saved_earlier = storage.slot(saved_key, Diary {}, from_text: read_diary)

// In any other area, a browser that crashes can lose a minute of play.
live saved = storage.slot(
  saved_key,
  @saved_earlier.value,
  from_text: read_diary,
  area: :unsent,
  shows_notice: false,
)

pub live diary = @saved.value

// Each save has all the play in it, so only the latest matters.
pub live has_unsaved_play = @saved.has_failed

// Whether some saved play, or all of it, couldn't be read.
pub live is_damaged = @diary.is_salvaged
  or @saved.is_unreadable
  or (@saved.found is none and @saved_earlier.is_unreadable)

// Stet gives up on putting back what a crash took after this long, so nothing comes later.
const longest_wait = 20s

// What a crash took comes back after the page opens. A move that's saved first would erase it.
pub var is_ready = false

// Storage answers a tab's calls in order, and this one comes after Stet's own call for that play.
task wait_for_storage {
  run while not @is_ready

  _ = await Storage.get_file(saved_key)
  @is_ready = true
}

task give_up_on_storage {
  run while not @is_ready

  await sleep(longest_wait)
  @is_ready = true
}

var spare_troupe = pick_new_troupe(@diary)

// This is for an address that names no troupe and no tour. It follows any play that comes back.
live usual_booking = @diary.unfinished() else Booking.troupe(@diary.unplayed_troupe(@spare_troupe))

live booking_in_address = booking_named(router.query("troupe"), router.query("tour"))

pub live booking = @booking_in_address else @usual_booking
pub live current = @diary.entry_for(@booking).evening()

fn booking_named(troupe: Str?, tour: Str?) -> Booking? {
  if TroupeNumber.of(troupe?.to_int() else 0) is some(number) { return :troupe(number) }
  :tour(try TroupeNumber.of(tour?.to_int() else 0))
}

pub fn address_of(wanted: Booking) -> Href {
  match wanted {
    :troupe(number) => "?troupe={number}"
    :tour(number) => "?tour={number}"
  }
}

// A number in the address stays there, so it isn't written until all the saved play is known.
task keep_booking_in_address {
  run while @is_ready and @booking_in_address is none

  router.replace(address_of(@booking))
}

// The diary is passed in so that a test can call this with no page, and choose the number drawn.
fn pick_new_troupe(played: Diary) -> TroupeNumber {
  proved require played == @diary
  claim if played.entries.size < last_troupe {
    played.entries.all(entry => entry.booking.number() != result)
  }

  played.unplayed_troupe(1 + Random.below(last_troupe))
}

pub fn meet_new_troupe() { router.push(address_of(:troupe(pick_new_troupe(@diary)))) }

pub fn begin_new_tour() { router.push(address_of(:tour(pick_new_troupe(@diary)))) }

// Returns false if the move is too early, or isn't allowed. It's judged by what any tab has saved.
pub fn play(move: Move) -> Bool {
  if not @is_ready { return false }
  set_damaged_text_aside()
  playing = @booking
  @saved.change(it => it.play(playing, move))
}

// The slot does this itself, under the same key, but only for a text of which nothing can be read.
fn set_damaged_text_aside() {
  @saved.read_again()
  if @diary.is_salvaged and Storage.get(:unsent, saved_key) is some(text) {
    _ = Storage.set(:unsent, "{saved_key}.unread", text)
  }
}
