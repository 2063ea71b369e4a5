import test_tabs { css, open_tab, wait }
import ./helpers {
  choose_for_everyone, kick_at, open_tour, open_troupe, play_whole_evening, start_show, title_of,
}
import ./rules/game_helpers { mixed_tour, through_show }

with test_tabs

test "an address that names a troupe and a tour opens the troupe, if there is such a troupe" {
  (address, title) = each(
    ("/?troupe=2&tour=1", "Troupe 2"),
    ("/?tour=1&troupe=2", "Troupe 2"),
    ("/?troupe=0&tour=1", "Tour 1"),
  )
  expect title_of(open_tab(address)) == title
}

test "an address with no troupe resumes an unfinished evening, but not a finished one" {
  set_time_limit(120s)
  tab = open_troupe()
  kick_at(tab, 90)
  tab.visit(each("/", "/?troupe=0", "/?troupe=hat", "/?troupe=100000"))
  expect title_of(tab) == "Troupe 1" and tab.address() == "/?troupe=1"
  play_whole_evening(tab)
  tab.visit("/")
  expect title_of(tab) != "Troupe 1" and tab.is_visible(css("#kick"))
  expect tab.address() == "/?troupe={title_of(tab).replace("Troupe ", "")}"
}

test "an address with no number resumes a tour between its nights, but not a finished one" {
  nights = each(1, 2, 3)
  tab = open_tour(through_show(mixed_tour[..nights]))
  tab.visit(each("/", "/?tour=0", "/?tour=hat", "/?tour=100000"))
  if nights < 3 {
    expect title_of(tab) == "Tour 1" and tab.address() == "/?tour=1"
  } else {
    expect title_of(tab).starts_with("Troupe ") and title_of(tab) != "Troupe 1"
  }

  tab.click("Your evenings")
  expect tab.texts(css(".history a, .history b"))
    == ["Tour 1", ["Night 1", "Night 2", "91%"][nights - 1]]
  tab.click(css(".history a"))
  expect title_of(tab) == "Tour 1" and tab.address() == "/?tour=1"
}

test "a new troupe stops whatever was being danced, and Back returns to the old one" {
  tab = open_troupe()
  kick_at(tab, 100)
  choose_for_everyone(tab)
  if each(true, false) { tab.click(css("#kick")) } else { start_show(tab) }
  wait(300ms)
  tab.click("New troupe")
  wait(5s)
  expect title_of(tab) != "Troupe 1" and tab.count(css(".used, .plan.set")) == 0
  expect tab.texts(css(".reading")) == ["90 in"]
  tab.back()
  expect title_of(tab) == "Troupe 1" and tab.count(css(".used, .kick")) == 1
}

type FixedDraw = lowest | highest

FixedDraw is Random {
  fn below(self, n: Int) -> Int {
    if self == :lowest { 0 } else { max(n - 1, 0) }
  }

  fn bytes(self, n: Int) -> List<u8> { List.filled(n, u8(@below(256))) }
}

test "a new troupe isn't a saved one, even when a saved one's number is drawn"
    with Random = FixedDraw.highest {
  var played = Diary {}
  expect pick_new_troupe(played) == 99_999
  for troupe in [99_999, 1, 2] { expect played.play(:troupe(troupe), :kick(0, 90)) is none }
  expect pick_new_troupe(played) == 3
}

test "a new tour or troupe passes over a number that's saved as either"
    with Random = FixedDraw.lowest {
  var played = Diary {}
  expect pick_new_troupe(played) == 1
  saved_as: List<Booking> = each([:tour(1)], [:troupe(1)], [:troupe(1), :tour(1)])
  for it in saved_as { expect played.play(it, :kick(0, 90)) is none }
  expect pick_new_troupe(played) == 2
}
