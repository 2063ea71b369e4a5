// test/refused_clipboard.py has a challenge that can't be copied.
import test_tabs { css, open_tab }
import ../helpers { open_tour_results, open_troupe, play_whole_evening }
import ../rules/game_helpers { mixed_tour }

with test_tabs

test "a friend who follows the challenge meets the same dancers, with nothing given away" {
  tab = open_troupe()
  play_whole_evening(tab)
  tab.click("Challenge a friend")
  challenge = tab.copied() else ""
  expect challenge.starts_with("I scored 73%") and challenge.ends_with("/?troupe=1")
  friend = open_tab("/?troupe=1", browser: "friend")
  expect friend.texts(css("[role=tab] strong")) == tab.texts(css("article h3"))
  expect friend.count(css(".truth, .used")) == 0
}

test "a friend who follows the challenge begins the same tour" {
  tab = open_tour_results(mixed_tour)
  tab.click("Challenge a friend")
  challenge = tab.copied() else ""
  expect challenge.starts_with("I scored 91% at How High the Hat. Try the same tour: ")
  expect challenge.ends_with("/?tour=1")
  expect open_tab("/?tour=1", browser: "friend").texts(css(".night")) == ["Night 1 of 3"]
}

test "a new tour is offered after any results" {
  is_after_tour = each(true, false)
  tab = if is_after_tour { open_tour_results(mixed_tour) } else { open_troupe() }
  if not is_after_tour { play_whole_evening(tab) }
  tab.click(css(".score button", text: "New tour"))
  expect tab.address().starts_with("/?tour=") and tab.address() != "/?tour=1"
  expect tab.texts(css(".night")) == ["Night 1 of 3"]
}
