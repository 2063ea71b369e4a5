import test_tabs { becomes_true, css, open_tab, wait }
import ../helpers {
  choose, choose_for_everyone, kick_at, open_tour, open_troupe, plant, start_show,
}
import ../rules/game_helpers { eivind, mixed_tour, night, ola, ragna, torleiv, tuva, up_to_show }

with test_tabs

test "the show can't start until every height is set" {
  tab = open_troupe()
  for left in ["5 heights", "4 heights", "3 heights", "2 heights", "1 height"] {
    expect tab.is_disabled(css("#start")) and tab.texts(css("#start small")) == ["{left} to set"]
    choose(tab, 90)
  }

  expect not tab.is_disabled(css("#start"))
}

test "each dancer kicks in turn, and nothing is given away before they do" {
  tab = open_troupe()
  choose_for_everyone(tab)
  start_show(tab)
  expect tab.texts(css(".who small"))[..2] == ["90 in, for 18 points", "110 in, for 38 points"]
  outcomes: List<Text> = ["Hit, +18", "Miss", "Hit, +28", "Hit, +10", "Hit, +28"]
  for i, (name, height, total) in [
    ("Eivind", 90, 18),
    ("Tuva", 110, 18),
    ("Torleiv", 100, 46),
    ("Ola", 82, 56),
    ("Ragna", 100, 84),
  ] {
    wait(1300ms)
    expect tab.texts(css(".outcome")) == outcomes[..i]
    expect tab.texts(css("[aria-current] strong")) == [name]
    expect tab.texts(css(".reading")) == ["{height} in"]
    wait(1s)
    expect tab.texts(css(".outcome")) == outcomes[..i + 1]
    expect tab.texts(css(".total strong")) == ["{total} points"]
    expect tab.count(css(".crowd.cheering")) == if name == "Tuva" { 0 } else { 1 }
    wait(500ms)
  }

  wait(2s)
  expect tab.count(css(".program")) == 0
}

test "starting the show ends a practice kick that's in the air, and the show can be skipped" {
  tab = open_troupe()
  choose_for_everyone(tab)
  tab.click(css("#kick"))
  wait(200ms)
  start_show(tab)
  expect tab.texts(css(".reading")) == ["90 in"]
  wait(2300ms)
  expect tab.texts(css(".outcome")) == ["Hit, +18"]
  tab.click("Skip to the true odds")
  expect tab.count(css(".program")) == 0
}

test "the next troupe's show begins with nothing given away" {
  tab = open_troupe()
  tab.set_frame_rate(4)
  choose_for_everyone(tab)
  start_show(tab)
  wait(20s)
  tab.click("Try another troupe")
  for _ in 0..5 { choose(tab, 73) }
  start_show(tab)
  expect tab.count(css(".outcome")) == 0 and tab.texts(css(".total strong")) == ["0 points"]
}

test "a show that's under way ends if the player leaves, or if its evening is erased" {
  tab = open_troupe()
  tab.set_frame_rate(4)
  choose_for_everyone(tab)
  start_show(tab)
  wait(6s)
  expect tab.texts(css(".outcome")) == ["Hit, +18", "Miss"]
  if each(true, false) { tab.click("New troupe") } else { plant(tab, none) }

  for pause in [0s, 20s] {
    wait(pause)
    expect tab.count(css(".program, .verdict")) == 0
    expect tab.texts(css("#start small")) == ["5 heights to set"]
    expect tab.texts(css(".reading")) == ["90 in"]
  }
}

test "on a phone, the hat is in sight when the show is started from down by the coach" {
  tab = open_troupe()
  tab.resize(375, 553)
  choose_for_everyone(tab)
  tab.scroll_by(css(".coach"), 0.0, 2000.0)
  start_show(tab)
  expect 0.0 < tab.bounding_box(css(".hat")).y < 553.0
}

// A phrase is 16 notes of 175 ms, and the next starts as the next dancer is called up.
test "every dancer's turn lasts as long as the fiddle's phrase, with full motion or less" {
  set_time_limit(120s)
  tab = open_troupe()
  tab.set_reduced_motion(each(false, true))
  choose_for_everyone(tab)
  start_show(tab)
  for name in ["Eivind", "Tuva", "Torleiv", "Ola"] {
    wait(2700ms)
    expect tab.texts(css("[aria-current] strong")) == [name]
    expect becomes_true(200ms, () => tab.texts(css("[aria-current] strong")) != [name])
  }
}

// Tuva and Ragna can hardly miss at these heights, and Ola has no chance.
test "a tour's show has its three dancers, and then waits for the player to go on" {
  tab = open_tour(night([], [(ragna, 75), (ola, 92), (tuva, 80)]))
  start_show(tab)
  outcomes: List<Text> = ["Hit, +8", "Miss", "Hit, +3"]
  for i, (name, height) in [("Tuva", 80), ("Ola", 92), ("Ragna", 75)] {
    wait(1300ms)
    expect tab.texts(css(".outcome")) == outcomes[..i]
    expect tab.texts(css(".reading, [aria-current] strong")) == ["{height} in", name]
    wait(1500ms)
  }

  wait(1m)
  expect tab.texts(css(".outcome")) == outcomes and tab.texts(css(".total strong")) == ["11 points"]
  expect tab.is_visible("The show, night 1 of 3")
  expect tab.has_text(css(".overnight"), "Eivind and Torleiv will be fresh.")
  tab.click("Go on to night 2")
  expect tab.texts(css(".night")) == ["Night 2 of 3"] and tab.texts(css(".plan")) == ["Sits out"; 5]
  expect tab.texts(css("[aria-selected=true] strong")) == ["Eivind"]
}

test "skipping a tour's show, even twice over or by a reload, leaves its hits and misses up" {
  tab = open_tour(up_to_show([mixed_tour[0], night([], [(eivind, 120), (tuva, 80), (ola, 100)])]))
  start_show(tab)
  if each(true, false) { tab.double_click("Skip to the hits and misses") } else { tab.reload() }
  for key in ["k", "s"] { tab.press(key) }
  expect tab.texts(css(".outcome")) == ["Miss", "Hit, +8", "Miss"]
  expect tab.is_visible("Go on to night 3")
}

test "a tab that's watching the show follows another that goes on to the next night" {
  tab = open_tour(night([], [(tuva, 80), (torleiv, 80), (ola, 80)]))
  other = open_tab("/?tour=1")
  tab.set_frame_rate(4)
  start_show(tab)
  wait(4s)
  other.click("Go on to night 2")
  for pause in [0s, 20s] {
    wait(pause)
    expect tab.texts(css(".night")) == ["Night 2 of 3"]
      and tab.count(css(".program, .verdict")) == 0
  }
}

test "the show waits for a yes, and after a no the practice goes on" {
  tab = open_troupe()
  choose_for_everyone(tab)
  tab.click(css("#start"))
  expect tab.is_visible("Start the show?")
  tab.press("s")
  match each(0, 1, 2) {
    0 => tab.click("Not yet")
    1 => tab.press("escape")
    else => tab.press("enter")  // As when the key that asked is pressed twice.
  }

  kick_at(tab, 95)
  choose(tab, 93)
  tab.reload()
  expect tab.count(css(".used")) == 1 and tab.count(css(".plan.set", text: "Show: 93 in")) == 1
}

test "the question goes when another tab takes a dancer out or starts the show" {
  tab = open_tour(night([], [(eivind, 80), (torleiv, 80), (ola, 80)]))
  other = open_tab("/?tour=1")
  tab.click(css("#start"))
  expect tab.count(css("dialog")) == 1
  if each(true, false) { other.click("Take Eivind out") } else { start_show(other) }
  expect tab.count(css("dialog")) == 0
}

test "the question goes when Back leads to another troupe, though its show could start too" {
  tab = open_troupe()
  choose_for_everyone(tab)
  tab.visit("/?troupe=2")
  for _ in 0..5 { choose(tab, 90) }
  tab.click("Your evenings")
  tab.click(css(".history a", text: "Troupe 1"))
  tab.click(css("#start"))
  expect tab.is_visible("Start the show?")
  tab.back()
  expect tab.texts(css(".troupe-number")) == ["Troupe 2"] and tab.count(css("dialog")) == 0
  tab.click("Your evenings")
  expect tab.texts(css(".history a, .history b"))
    == ["Troupe 2", "In practice", "Troupe 1", "In practice"]
}
