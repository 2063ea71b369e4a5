// What the page makes of saved play that's damaged, or isn't as the page would have written it.
import json
import test_tabs { TabStorageArea, css, open_tab, wait }
import ./helpers {
  call_up, choose, choose_for_everyone, diary_key, kick_at, listed, open_troupe, open_with_saved,
  plant, play_whole_evening, saved_text_in, start_show, title_of, unread_key,
}
import ./rules/odds { Height }

with test_tabs

const one_of_three_damaged = `{"entries":[{"troupe":1,"moves":[{"choose":[0,88]}]},{"troupe":2,"moves":[{"kick":[9,500]}]},{"troupe":3,"moves":[{"choose":[0,95]}]}]}`

test "a damaged evening is left out and set aside, and the others are kept" {
  area: TabStorageArea = each(:unsent, :local)
  tab = open_with_saved(one_of_three_damaged, area: area)
  expect listed(tab) == (["Troupe 3", "Troupe 1"], true)
  expect tab.texts(css(".plan"))[0] == "Show: 88 in"
  tab.visit("/?troupe=2")
  expect tab.count(css(".used, .plan.set")) == 0
  kick_at(tab, 90)
  expect listed(tab) == (["Troupe 2", "Troupe 3", "Troupe 1"], false)
  tab.reload()
  expect listed(tab) == (["Troupe 2", "Troupe 3", "Troupe 1"], false)

  // What an earlier build saved is never written over, so it needs no copy.
  key = if area == :unsent { unread_key } else { diary_key }
  expect tab.stored(area, key) == one_of_three_damaged
}

test "a damaged tour is left out like any evening, and one that's saved twice is listed once" {
  tab = open_with_saved(
    `{"entries":[{"tour":1,"moves":[{"choose":[0,88]}]},{"tour":2,"moves":[{"take_out":9}]},{"troupe":1,"moves":[{"choose":[0,95]}]},{"tour":1,"moves":[]}]}`
  )
  expect listed(tab) == (["Troupe 1", "Tour 1"], true)
  expect tab.texts(css(".plan.set")) == ["Show: 95 in"]
  tab.visit("/?tour=1")
  expect tab.texts(css(".plan.set")) == ["Show: 88 in"]
}

test "the list says so when nothing could be read, until an evening is saved" {
  cut_short = `{"entries":[{"troupe":1,"mov`
  tab = open_with_saved(cut_short)
  expect listed(tab) == ([], true)
  play_whole_evening(tab)
  tab.reload()
  expect listed(tab) == (["Troupe 1"], false) and tab.texts(css(".percent")) == ["73%"]
  expect tab.stored(:unsent, unread_key) == cut_short
  expect listed(open_tab("/", browser: "new")) == ([], false)
}

test "a troupe that's saved twice is listed once, by its first copy" {
  tab = open_with_saved(
    `{"entries":[{"troupe":1,"moves":[{"choose":[0,88]}]},{"troupe":3,"moves":[{"choose":[0,95]}]},{"troupe":1,"moves":[{"choose":[0,100]}]}]}`,
    area: each(:unsent, :local),
  )
  expect listed(tab) == (["Troupe 3", "Troupe 1"], false)
  expect tab.texts(css(".plan"))[0] == "Show: 88 in"
  tab.visit("/")
  expect title_of(tab) == "Troupe 3"
}

test "a saved move that isn't allowed is passed over, and isn't damage" {
  tab = open_with_saved(
    `{"entries":[{"troupe":1,"moves":["perform","go_on",{"choose":[0,88]},{"take_out":0}]}]}`
  )
  expect tab.texts(css(".plan")) == ["Show: 88 in", "Not set", "Not set", "Not set", "Not set"]
  expect listed(tab) == (["Troupe 1"], false)
  tab.click("Your evenings")
  expect tab.texts(css(".history b")) == ["In practice"]
}

type Damage = bad_height | bad_move | no_moves | not_an_object | cut_short | stray_quote

data SavedCopy { troupe: Int, height: Height, damage: Damage? } where 1 <= troupe <= 4

fn SavedCopy.text(self) -> Text {
  good = json.fill(`{"troupe":?,"moves":[{"choose":[0,?]},{"kick":[1,90]}]}`, @troupe, @height)
  match @damage else return good {
    :bad_height => good.replace("[1,90]", "[1,500]")
    :bad_move => good.replace("kick", "bow")
    :no_moves => good.replace("moves", "")
    :not_an_object => "null"
    :cut_short => good.first_bytes(good.size - 6)
    :stray_quote => good.replace("kick", `ki"ck`)
  }
}

test "each troupe comes back from its first readable copy, and nothing from a damaged one" (
  copies: List<SavedCopy>,
) {
  set_time_limit(5m)
  text = `{"entries":[` + copies.map(it => it.text()).join(",") + "]}"
  var heights = Map<Int, Height>()
  for it in copies {
    if it.damage is none and not heights.has(it.troupe) { heights[it.troupe] = it.height }
  }

  tab = open_with_saved(text)
  newest_first = heights.keys().reversed().map(troupe => "Troupe {troupe}")
  expect listed(tab) == (newest_first, copies.any(it => it.damage is not none))
  expect tab.texts(css(".plan.set"))
    == if heights.get(1) is some(height) { ["Show: {height} in"] } else { [] }
  expect tab.count(css(".used")) == if heights.has(1) { 1 } else { 0 }
}

test "wherever the text is cut off or has a wrong byte, every evening that's untouched is listed" {
  set_time_limit(120s)
  evenings = [1, 2, 3].map(troupe => SavedCopy { troupe, height: 88, damage: none }.text())
  text = `{"entries":[` + evenings.join(",") + "]}"
  wrong_byte: Str? = each(none, "", "x", `"`, `\`, `{`, `}`, "[", "]", ",")
  tab = open_troupe()
  tab.click("Your evenings")
  for at in 0..text.size {
    damaged = text[..at] + (wrong_byte.map(it => it + text[at + 1..]) else "")
    plant(tab, damaged)
    untouched = [3, 2, 1].filter(it => damaged.contains(evenings[it - 1])).map(it => "Troupe {it}")
    expect tab.texts(css(".history a")) == untouched
    expect tab.has_text(css("dialog"), "couldn't be read") == (damaged != text)
  }
}

test "a move keeps the readable evenings of a text that was damaged while the tab was open" {
  tab = open_troupe()
  if each(false, true) { choose(tab, 75) }
  plant(tab, one_of_three_damaged, is_heard: each(false, true))
  call_up(tab, "Tuva")
  choose(tab, 100)
  expect tab.stored(:unsent, unread_key) == one_of_three_damaged
  tab.reload()
  expect listed(tab) == (["Troupe 1", "Troupe 3"], false)
  expect tab.texts(css(".plan.set")) == ["Show: 88 in", "Show: 100 in"]
}

test "an open tab keeps its evenings when the whole text is spoiled, and saves them again" {
  tab = open_troupe()
  choose(tab, 88)
  plant(tab, "hat")
  expect listed(tab) == (["Troupe 1"], true)
  choose(tab, 100)
  tab.reload()
  expect listed(tab) == (["Troupe 1"], false)
  expect tab.texts(css(".plan.set")) == ["Show: 88 in", "Show: 100 in"]
}

test "two tabs that both read a damaged text keep each other's moves" {
  first = open_with_saved(one_of_three_damaged)
  second = open_tab("/?troupe=2")
  for tab in [first, second] { tab.click(css("#kick")) }
  wait(3s)
  for tab in [first, second] {
    (troupes, says_so) = listed(tab)
    expect troupes.sorted() == ["Troupe 1", "Troupe 2", "Troupe 3"] and not says_so
    expect tab.count(css(".used")) == 1
  }
}

test "the show goes on when another evening is damaged in the middle of it" {
  tab = open_troupe()
  tab.set_frame_rate(4)
  choose_for_everyone(tab)
  start_show(tab)
  text = saved_text_in(tab) else panic("the moves were saved")
  plant(tab, text.replace(`"entries":[`, `"entries":[{"trou,`))
  wait(1s)
  expect tab.is_visible("The show") and listed(tab) == (["Troupe 1"], true)
}

test "with storage full, the readable evenings are kept and the damaged text isn't lost" {
  tab = open_with_saved(one_of_three_damaged)
  tab.set_storage_full(true)
  for height in [90, 91] { kick_at(tab, height) }
  expect listed(tab).0 == ["Troupe 1", "Troupe 3"] and tab.texts(css(".mark")) == ["90", "91"]
  expect saved_text_in(tab) == one_of_three_damaged
}

test "an earlier build's evenings stand in only when none of the newer ones can be read" {
  tab = open_with_saved(`{"entries":[{"troupe":2,"moves":[{"choose":[0,80]}]}]}`, area: :local)
  plant(tab, one_of_three_damaged)
  expect listed(tab) == (["Troupe 3", "Troupe 1"], true)
  plant(tab, "hat")
  tab.reload()
  expect listed(tab) == (["Troupe 2"], true)
}

test "a full diary of the longest evenings loses only the one that's damaged" {
  set_time_limit(120s)
  moves = List.filled_by(55, i => json.fill(`{"kick":[?,90]}`, i % 5)).join(",")
  evenings = List.filled_by(100, i => `{"troupe":` + "{i + 1}" + `,"moves":[` + moves + "]}")
  text = (`{"entries":[` + evenings.join(",") + "]}").replace(`"troupe":50,`, `"troupe:50,`)
  (troupes, says_so) = listed(open_with_saved(text))
  expect says_so and troupes.size == 99 and not troupes.has("Troupe 50")
}
