// The leap that's on the stage, if there is one, played frame by frame.
import ./rules/odds { Height }
import ./rules/troupe { Place }
import ./sound
import ./stage/motion { Leap, contact_time, verdict_time }

const leap_milliseconds = 1900.0

pub data Flight { place: Place, leap: Leap }

pub var flight: Flight? = none

// The result isn't asked for until the dancer is in the air, so nothing can show it too early.
pub fn rise(place: Place, height: Height) {
  @flight = Flight { place, leap: Leap { height } }
  await play_until(verdict_time)
}

pub fn strike(is_hit: Bool) {
  if edit @flight is some(flight) { flight.leap.is_hit = is_hit }
  await play_until(contact_time)
  sound.play_verdict(is_hit)
}

pub fn land() {
  await play_until(1.0)
  clear()
}

pub fn clear() { @flight = none }

fn play_until(end: F64) {
  start = @flight?.leap.time else return

  // Someone who has asked for less motion gets a still picture of the kick.
  if Window.matches_media("(prefers-reduced-motion: reduce)") {
    if end == 1.0 { await sleep(1s) }
    return set_time(end)
  }

  started = Clock.monotonic()
  loop {
    _ = await Window.next_frame()
    time = start + F64((Clock.monotonic() - started).ms()) / leap_milliseconds
    set_time(min(time, end))
    if time >= end { return }
  }
}

fn set_time(time: F64) {
  if edit @flight is some(flight) { flight.leap.time = time }
}
