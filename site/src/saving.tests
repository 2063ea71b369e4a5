import test_tabs { TabStorageArea, css, open_blank_tab, wait }
import ./helpers {
  call_up, choose, choose_for_everyone, kick_at, open_troupe, plant, play_moves, play_whole_evening,
  start_show, title_of,
}
import ./rules/game_helpers { mixed_tour, up_to_show }

with test_tabs

test "an evening survives a reload, and is taken up where it was left" {
  tab = open_troupe()
  choose(tab, 88)
  kick_at(tab, 96)
  tab.reload()
  expect tab.texts(css(".plan"))[0] == "Show: 88 in"
  expect tab.texts(css("[aria-selected=true] strong, .mark.hit, .reading"))
    == ["Tuva", "96 in", "96"]
}

// test/crash.py shows that this area does outlast one.
test "all that the page saves is in the one area of storage that outlasts a crash" {
  tab = open_troupe()
  play_whole_evening(tab)
  tab.click("Try another troupe")
  for label in ["Ask the coach", "Raise the hat"] { tab.click(label) }
  kick_at(tab, 90)
  for area in TabStorageArea.all { expect tab.stored_keys(area).is_empty() == (area != :unsent) }
}

test "evenings that an earlier build kept in local storage are carried over" {
  tab = open_blank_tab()
  plant(tab, `{"entries":[{"troupe":1,"moves":[{"choose":[0,88]}]}]}`, area: :local)
  tab.visit("/")
  expect title_of(tab) == "Troupe 1" and tab.texts(css(".plan.set")) == ["Show: 88 in"]
  tab.visit("/?troupe=2")
  choose(tab, 95)
  tab.reload()
  expect tab.texts(css(".plan.set")) == ["Show: 95 in"]
  tab.visit("/?troupe=1")
  expect tab.texts(css(".plan.set")) == ["Show: 88 in"]
}

test "a reload during the show goes to the results, and can't undo it" {
  tab = open_troupe()
  choose_for_everyone(tab)
  start_show(tab)
  tab.reload()
  expect tab.texts(css(".luck h2")) == ["The show won 84 points"] and tab.count(css("#kick")) == 0
}

test "two tabs that kick at once share one dancer's stamina" {
  (first, second) = (open_troupe(), open_troupe())
  for tab in [first, second] { call_up(tab, "Ola") }
  for _ in 0..7 { kick_at(first, 80) }
  for tab in [first, second] { tab.click(css("#kick")) }
  wait(3s)
  for tab in [first, second] {
    expect tab.count(css(".mark")) == 8 and tab.count(css(".verdict")) == 0
  }
}

test "the game goes on when nothing can be saved, or what was saved can't be read" {
  tab = open_troupe()
  if each(true, false) {
    tab.set_storage_full(true)
  } else {
    area: TabStorageArea = each(:unsent, :local)
    plant(tab, `{"entries":[{"troupe":1,"moves":[{"kick":[9,500]}]}]}`, area: area)
    tab.reload()
  }

  play_whole_evening(tab)
  expect tab.texts(css(".percent")) == ["73%"]
}

test "a tour is saved move by move beside its troupe's evening, and is resumed and finished" {
  set_time_limit(120s)
  tab = open_troupe()
  play_whole_evening(tab)
  tab.visit("/?tour=1")
  (moves, played) = (up_to_show(mixed_tour), mixed_tour[0].size + 3)
  play_moves(tab, moves[..played])
  tab.visit("/")
  expect tab.texts(css(".troupe-number, .night-sign > *"))
    == ["Tour 1", "Night 2 of 3", "7 kicks left"]
  tab.click("Your evenings")
  expect tab.texts(css(".history a, .history b")) == ["Tour 1", "Night 2", "Troupe 1", "73%"]
  tab.click("Close")
  play_moves(tab, moves[played..] + [:perform])
  expect tab.texts(css(".percent, .score li b")) == ["91%", "180.80", "2.96", "2.49", "12.20"]
  tab.visit("/?troupe=1")
  expect tab.texts(css(".percent")) == ["73%"]
}
