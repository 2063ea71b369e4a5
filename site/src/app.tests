import test_tabs { BrowserTab, css, wait }
import ./helpers { choose_for_everyone, open_tour, open_troupe, start_show }
import ./rules/game_helpers { mixed_tour, up_to_show }

with test_tabs

test "a dancer can be tried and given a height from the keyboard" {
  tab = open_troupe()
  for key in ["n", "up", "up", "down", "k"] { tab.press(key) }
  wait(2s)
  expect tab.texts(css(".slate h2, .mark")) == ["Tuva of Røros", "91"]
  tab.press("c")
  expect tab.is_checked("Ask the coach")
  tab.press("s")
  expect tab.texts(css(".plan"))[1] == "Show: 91 in"
}

test "a key that's held down goes on raising the hat, but chooses only once" {
  tab = open_troupe()
  for key in ["up", "s"] {
    tab.key_down(key)
    for _ in 0..3 { tab.key_repeat(key) }
    tab.key_up(key)
  }

  expect tab.texts(css(".plan.set")) == ["Show: 94 in"]
}

test "an arrow key moves the hat by one inch, even when the slider has the focus" {
  tab = open_troupe()
  tab.press_in("Height of the hat in inches", "up")
  expect tab.texts(css(".reading")) == ["91 in"]
    and tab.value("Height of the hat in inches") == "91"
}

test "the keys do nothing behind the rules, or during the show" {
  tab = open_troupe()
  tab.click("How to play")
  expect tab.texts(css("figcaption small"))
    == [99, 88, 73].map(percent => { "hits {percent}% at 4 inches under their reach" })
  tab.press("s")
  tab.click("Back to the barn")
  expect tab.count(css(".plan.set")) == 0
  choose_for_everyone(tab)
  start_show(tab)
  for key in ["up", "n", "k"] { tab.press(key) }
  expect tab.texts(css(".reading, [aria-current] strong")) == ["90 in", "Eivind"]
}

test "every screen fits a small phone" {
  set_time_limit(120s)
  tab = open_troupe()
  tab.resize(340, 640)
  tab.click("Ask the coach")
  expect not tab.overflows_horizontally(css("html"))
  choose_for_everyone(tab)
  start_show(tab)
  expect not tab.overflows_horizontally(css("html"))
  tab.click("Skip to the true odds")
  expect not tab.overflows_horizontally(css("html"))
}

// `subject` is what the player has come to that screen to see.
fn expect_in_sight_after(tab: BrowserTab, window_height: Int, subject: Str, change_screen: fn()) {
  tab.scroll_by(css("main"), 0.0, 5000.0)
  expect tab.bounding_box(css("h1")).y < 0.0
  change_screen()
  box = tab.bounding_box(css(subject))
  expect 0.0 <= box.y and box.y + box.height <= F64(window_height)
}

test "each screen opens with its subject in sight, however far the last one was scrolled" {
  set_time_limit(120s)
  (width, height) = each((375, 553), (844, 390), (1280, 480))
  (tab, other) = (open_troupe(), open_troupe())
  for it in [tab, other] {
    it.resize(width, height)
    it.set_frame_rate(4)
  }

  choose_for_everyone(tab)
  expect_in_sight_after(other, height, ".percent", () => {
    expect_in_sight_after(tab, height, ".hat", () => start_show(tab))
  })

  is_skipped = each(true, false)
  expect_in_sight_after(tab, height, ".percent", () => {
    if is_skipped { tab.click("Skip to the true odds") } else { wait(20s) }
  })

  expect_in_sight_after(tab, height, ".dancer-tabs", () => tab.click("Try another troupe"))
}

test "no run of clicks, keys and reloads breaks the page" {
  set_time_limit(120s)
  tab = open_troupe()
  tab.set_frame_rate(4)
  if each(false, true) { choose_for_everyone(tab) }
  tab.run_random_steps(80)
}

test "no run of clicks, keys and reloads breaks a tour" {
  set_time_limit(120s)
  tab = open_tour(up_to_show(mixed_tour[..each(1, 3)]))
  tab.set_frame_rate(4)
  tab.run_random_steps(60)
}

test "sound is off until it's asked for, and can be turned off in the middle of the tune" {
  tab = open_troupe()
  tab.set_frame_rate(4)
  expect tab.attribute("Sound", "aria-pressed") == "false"
  tab.click("Sound")
  expect tab.attribute("Sound", "aria-pressed") == "true"
  choose_for_everyone(tab)
  start_show(tab)
  wait(4s)
  tab.click("Sound")
  expect tab.attribute("Sound", "aria-pressed") == "false"
  wait(20s)
  expect tab.texts(css(".luck h2")) == ["The show won 84 points"]
}

test "on a laptop the masthead is one row, and the stage's buttons are in sight" {
  set_time_limit(120s)
  tab = open_troupe()
  tab.visit(each("/?troupe=88888", "/?tour=88888"))
  for (width, height) in [(1024, 768), (1280, 720), (1280, 800), (1920, 950)] {
    tab.resize(width, height)
    (title, kick) = (tab.bounding_box(css("h1")), tab.bounding_box(css("#kick")))
    expect tab.bounding_box(css("nav")).y < title.y + title.height
    expect kick.y + kick.height <= F64(height)
  }
}
