import random
import test_tabs { BrowserTab, css }
import ./helpers { call_up, choose, open_tour, open_troupe, saved_text_in, start_show }
import ./rules/saved_text { read_diary }

with test_tabs

fn says_unsaved(tab: BrowserTab, part: Str = ".page") -> Bool {
  tab.has_text(css(part), "Some of your play is unsaved.")
}

test "the page goes on saying that play is unsaved, on every screen and in the list" {
  tab = open_troupe()
  choose(tab, 90)
  tab.set_storage_full(true)
  expect not says_unsaved(tab)
  for _ in 0..4 {
    choose(tab, 90)
    if tab.is_visible("Dismiss") { tab.click("Dismiss") }
    expect says_unsaved(tab)
  }

  start_show(tab)
  expect tab.is_visible("The show") and says_unsaved(tab)
  tab.click("Skip to the true odds")
  expect tab.texts(css(".percent")) == ["67%"] and says_unsaved(tab)
  tab.click("Your evenings")
  expect says_unsaved(tab, part: "dialog")
}

test "the warning goes once there's room and a move has saved everything" {
  tab = open_troupe()
  choose(tab, 90)
  tab.set_storage_full(true)
  for _ in 0..3 { choose(tab, 90) }
  tab.set_storage_full(false)
  expect says_unsaved(tab)
  choose(tab, 90)
  expect not says_unsaved(tab)
  tab.reload()
  expect tab.count(css(".plan.set")) == 5
}

test "with storage full, a refused move brings no warning, and doesn't end one" {
  tab = open_tour([:choose(0, 90), :choose(1, 90), :choose(2, 90)])
  tab.set_storage_full(true)
  has_moved = each(false, true)
  if has_moved { choose(tab, 95) }
  call_up(tab, "Ola")
  choose(tab, 90)
  expect tab.count(css(".toast")) == 1 and says_unsaved(tab) == has_moved
}

fn count_saved_moves(tab: BrowserTab) -> Int {
  diary = read_diary(saved_text_in(tab) else return 0) else panic("only the page has written it")
  diary.entries.sum(entry => entry.moves.size)
}

// Makes the move that leads towards the results, or one that's refused. Returns whether it counted.
fn move_on(tab: BrowserTab) -> Bool {
  if tab.count(css("#choose")) == 0 {
    if tab.count(css(".program")) == 0 { return false }
    is_move = tab.has_text(css(".program button"), "Go on")
    tab.click(css(".program button"))
    return is_move
  }

  is_refused = tab.has_text(css("#choose"), "Three are already in")
  if is_refused or tab.is_disabled(css("#start")) { choose(tab, 90) } else { start_show(tab) }
  not is_refused
}

test "the page says that play is unsaved if and only if storage lacks one of its moves" {
  set_time_limit(120s)
  var dice = random.new(each(0..6)), moves = 2
  (tab, other) = (open_tour([:choose(0, 90), :choose(1, 90)]), open_troupe())
  for _ in 0..25 {
    is_full = dice.below(2) == 0
    tab.set_storage_full(is_full)
    match dice.below(12) {
      0 => tab.click("New troupe")
      1 => tab.click(css("nav [aria-label='New tour']"))
      2 | 3 => tab.press("n")
      4 => if tab.count("Dismiss") == 1 { tab.click("Dismiss") }
      5 if not is_full => {
        choose(other, 90)
        moves += 1
      }
      else => if move_on(tab) { moves += 1 }
    }

    is_unsaved = count_saved_moves(tab) != moves
    expect says_unsaved(tab) == is_unsaved
    tab.click("Your evenings")
    expect says_unsaved(tab, part: "dialog") == is_unsaved
    tab.click("Close")
  }
}
