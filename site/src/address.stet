// Which game is in the barn, and the pick of a new one. Its number is in the address, so a link
// brings a friend the same dancers.
import router
import ./rules/diary { Booking, Diary }
import ./rules/troupe { TroupeNumber, last_troupe }
import ./saving

var spare_troupe = pick_new_troupe(saving.diary)

// This is for an address that names no troupe and no tour. It follows any play that comes back.
live usual_booking =
  saving.diary.unfinished() else Booking.troupe(saving.diary.unplayed_troupe(@spare_troupe))

live booking_in_address = booking_named(router.query("troupe"), router.query("tour"))

pub live booking = @booking_in_address else @usual_booking

fn booking_named(troupe: Str?, tour: Str?) -> Booking? {
  if TroupeNumber.of(troupe?.to_int() else 0) is some(number) { return :troupe(number) }
  :tour(try TroupeNumber.of(tour?.to_int() else 0))
}

pub fn link_to(wanted: Booking) -> Href {
  match wanted {
    :troupe(number) => "?troupe={number}"
    :tour(number) => "?tour={number}"
  }
}

// A number in the address stays there, so it isn't written until all the saved play is known.
task keep_booking_in_address {
  run while saving.is_ready and @booking_in_address is none

  router.replace(link_to(@booking))
}

// The diary is passed in so that a test can call this with no page, and choose the number drawn.
fn pick_new_troupe(played: Diary) -> TroupeNumber {
  proved require played == saving.diary
  claim if played.entries.size < last_troupe {
    played.entries.all(entry => entry.booking.number() != result)
  }

  played.unplayed_troupe(1 + Random.below(last_troupe))
}

pub fn meet_new_troupe() { router.push(link_to(:troupe(pick_new_troupe(saving.diary)))) }

pub fn begin_new_tour() { router.push(link_to(:tour(pick_new_troupe(saving.diary)))) }
