// How the page puts its numbers into words.
import ./rules/diary { Booking }
import ./rules/game { Dancer }
import ./rules/habit { Habit }
import ./rules/practice { Kick, Practice }
import ./rules/troupe { Person }

pub fn title(booking: Booking) -> Text {
  match booking {
    :troupe(number) => "Troupe {number}"
    :tour(number) => "Tour {number}"
  }
}

pub fn points(count: Int) -> Text { count.with_noun("point", "points") }

pub fn names(people: [Person]) -> Text {
  first_names = people.map(person => person.first_name)
  if first_names.size < 2 { return first_names.join("") }
  last = first_names.size - 1
  "{first_names[..last].join(", ")} and {first_names[last]}"
}

expect names([:ola]) == "Ola" and names([:ola, :tuva, :ragna]) == "Ola, Tuva and Ragna"

pub fn feet(height: Int) -> Text {
  if height % 12 == 0 { "{height / 12} ft" } else { "{height / 12} ft {height % 12} in" }
}

expect feet(72) == "6 ft" and feet(95) == "7 ft 11 in"

// Writes a number of quarters as a mixed fraction.
pub fn quarters(count: Size) -> Text {
  fraction = ["", "¼", "½", "¾"][count % 4]
  if 0 < count < 4 { fraction } else { "{count / 4}{fraction}" }
}

expect [0, 1, 3, 4, 10].map(count => quarters(count)) == ["0", "¼", "¾", "1", "2½"]

pub fn reach_lost(fatigue: Size) -> Text {
  if fatigue == 0 { "fresh" } else { "{quarters(fatigue)} in lost" }
}

pub fn condition(practice: Practice) -> Text {
  if practice.fatigue() == 0 { return "Fresh" }
  state = if practice.is_worn_out() { "Worn out" } else { "Tiring" }
  "{state}: {quarters(practice.fatigue())} in of reach lost"
}

fn kick_in_words(kick: Kick) -> Text {
  "{if kick.is_hit { "hit" } else { "missed" }} at {kick.height} inches"
}

pub fn kicks_so_far(practice: Practice) -> Text {
  seen = practice.seen_kicks()
  if seen.is_empty() { return "No kicks yet" }
  "Kicks so far: {seen.map(it => kick_in_words(it.kick)).join(", ")}"
}

pub fn latest_kick(dancer: Dancer) -> Text {
  name = dancer.person.first_name
  kick = dancer.practice.kicks.last() else return "{name} is ready."
  "{name} {kick_in_words(kick)} on kick {dancer.practice.kick_count()}."
}

pub fn hundredths(count: Size) -> Text { "{count / 100}.{(count % 100).zero_pad(2)}" }

expect [0, 7, 2058].map(count => hundredths(count)) == ["0.00", "0.07", "20.58"]

pub fn summary(habit: Habit) -> Text {
  Habit { kicks, too_high, too_low, just_right, average_tenths } = habit
  counts = "{too_high} too high, {too_low} too low and {just_right} just right"
  "Of {kicks} show kicks, you set {counts}. On average, {leaning(average_tenths)}."
}

fn leaning(tenths: Int) -> Text {
  if tenths == 0 { return "you're right on the mark" }
  direction = if tenths > 0 { "high" } else { "low" }
  "you set the hat {tenths.abs() / 10}.{tenths.abs() % 10} inches too {direction}"
}
