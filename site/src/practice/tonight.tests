import test_tabs { BrowserTab, css, open_tab, wait }
import ../helpers { call_up, choose, kick_at, open_tour, open_troupe }
import ../rules/game { Move }
import ../rules/game_helpers {
  eivind, mixed_tour, night, ola, ragna, tuva, up_to_show, worn_out_tour,
}

with test_tabs

const next_night: List<Move> = [:perform, :go_on]

test "a new tour is offered beside a new troupe, and begins on night 1 with nobody in" {
  tab = open_troupe()
  expect tab.count(css(".night-sign, .lost, #take-out")) == 0
  tab.click("New tour")
  expect tab.address() == "/?tour={tab.texts(css(".troupe-number"))[0].replace("Tour ", "")}"
  expect tab.texts(css(".night-sign > *")) == ["Night 1 of 3", "8 kicks left"]
  expect tab.texts(css(".plan")) == ["Sits out"; 5] and tab.texts(css(".lost")) == ["fresh"; 5]
}

test "a fourth dancer is refused with the reason, until one of the three is taken out" {
  tab = open_tour()
  for height in [90, 104] { choose(tab, height) }
  expect tab.is_disabled(css("#start")) and tab.texts(css("#start small")) == ["1 height to set"]
  choose(tab, 100)
  expect not tab.is_disabled(css("#start"))
  expect tab.texts(css("[aria-selected=true] strong")) == ["Torleiv"]
  call_up(tab, "Ola")
  expect tab.texts(css("#choose small")) == ["Three are already in"]
  expect tab.is_disabled("Take Ola out")
  if each(true, false) { choose(tab, 82) } else { tab.press("s") }
  expect tab.is_visible("Only three dance each night. Take one out to make room for Ola.")
  call_up(tab, "Tuva")
  choose(tab, 103)
  expect tab.texts(css(".plan"))
    == ["Show: 90 in", "Show: 103 in", "Show: 100 in", "Sits out", "Sits out"]
  call_up(tab, "Eivind")
  tab.click("Take Eivind out")
  expect tab.is_disabled(css("#start"))
  call_up(tab, "Ola")
  choose(tab, 82)
  expect tab.texts(css(".tonights-three b")) == ["Tuva, Torleiv and Ola"]
  expect not tab.is_disabled(css("#start"))
}

test "after eight kicks nobody can practice, by button or key, and the coach suggests none" {
  tab = open_tour()
  call_up(tab, "Tuva")
  for left in [
    "7 kicks", "6 kicks", "5 kicks", "4 kicks", "3 kicks", "2 kicks", "1 kick", "0 kicks",
  ] {
    kick_at(tab, 100)
    expect tab.texts(css(".kicks-left")) == ["{left} left"]
  }

  if each(false, true) { tab.reload() }
  for name in ["Tuva", "Torleiv", "Ola", "Ragna", "Eivind"] {
    call_up(tab, name)
    expect tab.is_disabled(css("#kick"))
    tab.press_in(css("#kick"), "enter")
    tab.press("k")
    wait(3s)
  }

  expect tab.count(css(".used")) == 8 and tab.texts(css("#kick strong")) == ["No kicks left"]
  tab.click("Ask the coach")
  expect tab.texts(css(".suggestions button")) == ["Hat to 92 for the show"]
}

test "two tabs that kick at once share the night's last kick" {
  first = open_tour(night([(eivind, 3), (ragna, 4)], []))
  second = open_tab("/?tour=1")
  call_up(second, "Ola")
  for tab in [first, second] { tab.click(css("#kick")) }
  wait(3s)
  for tab in [first, second] {
    expect tab.count(css(".used")) == 8 and tab.texts(css(".kicks-left")) == ["0 kicks left"]
  }
}

test "a worn-out dancer stays so while she dances, though the troupe has its kicks back" {
  nights = each(1, 2)
  tab = open_tour(up_to_show(worn_out_tour[..nights]) + next_night)
  call_up(tab, "Tuva")
  tab.press("k")
  wait(3s)
  expect tab.texts(css(".night-sign > *")) == ["Night {nights + 1} of 3", "8 kicks left"]
  expect tab.is_disabled(css("#kick")) and tab.texts(css("#kick strong")) == ["Worn out"]
  expect tab.texts(css(".lost"))[1] == ["8¼ in lost", "11¼ in lost"][nights - 1]
}

test "each dancer's lost reach is shown, and the price of a kick runs on from the night before" {
  tab = open_tour(mixed_tour[0] + next_night)
  expect tab.texts(css(".lost")) == ["3 in lost", "3¾ in lost", "3 in lost", "fresh", "fresh"]
  for (name, price, used) in [
    ("Eivind", "3 free kicks left", 2),
    ("Tuva", "Costs ¾ in of reach", 4),
    ("Ola", "2 free kicks left", 0),
  ] {
    call_up(tab, name)
    expect tab.texts(css("#kick small")) == [price]
    expect tab.count(css("[aria-selected=true] .used")) == used
  }
}

fn ask_coach_about(tab: BrowserTab, name: Str) -> List<Text> {
  if not tab.is_checked("Ask the coach") { tab.click("Ask the coach") }
  call_up(tab, name)
  tab.texts(css(".suggestions button, .coach-lineup b"))
}

test "the coach weighs the show's kicks, and names a line-up for each night" {
  expect ask_coach_about(open_tour(), "Ola")[2] == "Eivind, Tuva and Torleiv"
  first_night = night([], [(eivind, 104), (ola, 92), (ragna, 120)]) + next_night
  tab = open_tour(first_night)
  expect ask_coach_about(tab, "Eivind")
    == ["Hat to 89 for practice", "Hat to 87 for the show", "Tuva, Torleiv and Ragna"]
  expect ask_coach_about(tab, "Ola")[..2] == ["Hat to 84 for practice", "Hat to 82 for the show"]

  second_night = night([], [(eivind, 90), (tuva, 90), (ragna, 90)]) + [:kick(ola, 88)] + next_night
  later = open_tour(first_night + second_night)
  expect ask_coach_about(later, "Ola")[..2] == ["Hat to 85 for practice", "Hat to 82 for the show"]
  expect later.texts(css(".opinion b"))[0] == "81 to 90 in"
}

test "a full line-up is taken up at its first dancer, and each is called up at their own height" {
  tab = open_tour()
  for (name, height) in [("Ragna", 90), ("Ola", 80), ("Tuva", 100)] {
    call_up(tab, name)
    choose(tab, height)
  }

  tab.reload()
  for (name, height) in [
    ("Tuva", 100), ("Torleiv", 90), ("Ola", 80), ("Ragna", 90), ("Eivind", 90),
  ] {
    expect tab.texts(css("[aria-selected=true] strong, .reading")) == [name, "{height} in"]
    tab.press("n")
  }
}
