import test_tabs { BrowserTab, css }
import ./helpers { choose, open_troupe, start_show }

with test_tabs

fn says_unsaved(tab: BrowserTab, part: Str = ".page") -> Bool {
  tab.has_text(css(part), "Some of your play is unsaved.")
}

test "the page goes on saying that play is unsaved, on every screen and in the list" {
  tab = open_troupe()
  choose(tab, 90)
  tab.set_storage_full(true)
  expect not says_unsaved(tab)
  for _ in 0..4 {
    choose(tab, 90)
    if tab.is_visible("Dismiss") { tab.click("Dismiss") }
    expect says_unsaved(tab)
  }

  start_show(tab)
  expect tab.is_visible("The show") and says_unsaved(tab)
  tab.click("Skip to the true odds")
  expect tab.texts(css(".percent")) == ["67%"] and says_unsaved(tab)
  tab.click("Your evenings")
  expect says_unsaved(tab, part: "dialog")
}

test "the warning goes once there's room and a move has saved everything" {
  tab = open_troupe()
  choose(tab, 90)
  tab.set_storage_full(true)
  for _ in 0..3 { choose(tab, 90) }
  tab.set_storage_full(false)
  expect says_unsaved(tab)
  choose(tab, 90)
  expect not says_unsaved(tab)
  tab.reload()
  expect tab.count(css(".plan.set")) == 5
}
