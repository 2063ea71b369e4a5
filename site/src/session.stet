// Where the player is in the game, and what they can do in it.
import widgets/dialog
import widgets/toasts
import ./address
import ./current
import ./leaping
import ./rules/game
import ./rules/odds { Height, highest_height, lowest_height }
import ./rules/report { report_on }
import ./rules/troupe { Place, all_places, troupe_size }
import ./saving
import ./sound

const starting_height = 90

pub var place: Place = 0
pub var height: Height = starting_height

pub var is_asking_coach = false

// How many of the show's kicks the player has watched.
pub var kicks_shown: Size = 0

pub live game = current.game
pub live dancer = @game.dancers[@place]
pub live report = report_on(@game)

// A game is taken up at the first dancer who still needs a height, or else the first who's in.
fn take_up_game() {
  stop_dancing()
  first_in = all_places().first_where(it => @game.dancers[it].is_dancing())
  call_up(@game.next_without_height(troupe_size - 1) else first_in else 0)
}

task follow_game {
  restart on address.booking, @game.night

  take_up_game()
}

// Otherwise the hat would stay at its starting height, over a dancer whose own had come back.
task follow_play_that_comes_back {
  run while not saving.is_ready
  restart on @game

  take_up_game()
}

// What's saved can be erased in the middle of the show, which leaves no show to play out.
task abandon_erased_show {
  run while put_on_show.running and not @game.has_show_begun

  take_up_game()
}

// The stick stops at the ends of its range.
pub fn move_hat(inches: Int) { @height = inches.clamp(lowest_height, highest_height) }

pub fn toggle_coach() { @is_asking_coach = not @is_asking_coach }

// The hat goes to the height that was chosen for this dancer, or else to the one that was last
// tried.
pub fn call_up(next: Place) {
  @place = next
  tried = @dancer.practice.seen_kicks().last()?.kick.height
  @height = @dancer.show_height else tried else starting_height
}

// Gives the hat's height to this dancer for the show, and calls up the next who has none.
pub fn choose() {
  match current.play(:choose(@place, @height)) {
    :allowed => if @game.next_without_height(@place) is some(next) { call_up(next) }
    :refused(:lineup_is_full) => {
      name = @dancer.person.first_name
      toasts.show(
        "Only three dance each night. Take one out to make room for {name}.",
        kind: :warning,
      )
    }
    else => {}
  }
}

pub fn take_out() { _ = current.play(:take_out(@place)) }

pub action kick() {
  skip if running

  (kicker, trial) = (@place, @height)
  if not current.can_play(:kick(kicker, trial)) { return }
  await leaping.rise(kicker, trial)
  if current.play(:kick(kicker, trial)) != :allowed { return leaping.clear() }
  seen = @game.dancers[kicker].practice.kicks.last() else panic("a kick was just played")
  await leaping.strike(seen.is_hit)
  await leaping.land()
}

pub action ask_to_start_show() {
  skip if running

  if not current.can_play(:perform) { return }
  is_meant = await dialog.confirm(
    "Start the show?",
    detail: "That ends tonight's practice, and can't be undone.",
    accept: "Yes, start",
    decline: "Not yet",
  )

  if is_meant { put_on_show() }
}

// Another tab may move the game on, and a yes mustn't start some other show.
task withdraw_question {
  restart on address.booking, @game.night, @game.allows(:perform)

  ask_to_start_show.stop()
}

// The show is settled as it starts. What follows only plays it out.
pub action put_on_show() {
  skip if running

  if current.play(:perform) != :allowed { return }
  stop_practicing()
  @kicks_shown = 0
  for turn, act in @game.acts() {
    call_up(act.place)
    sound.play_fiddle(turn)
    phrase_end = Clock.monotonic() + sound.phrase_length
    await sleep(900ms)
    await leaping.rise(act.place, act.kick.height)
    await leaping.strike(act.kick.is_hit)
    @kicks_shown += 1
    await leaping.land()

    // With less motion, a leap is over before the fiddler is.
    await sleep(max(phrase_end - Clock.monotonic(), 0s))
  }

  await sleep(1200ms)
}

pub fn go_on() { _ = current.play(:go_on) }

fn stop_practicing() {
  kick.stop()
  leaping.clear()
}

pub fn stop_dancing() {
  put_on_show.stop()
  stop_practicing()
}
