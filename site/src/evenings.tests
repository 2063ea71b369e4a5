import json
import test_tabs { BrowserTab, TabStorageArea, css, open_blank_tab, open_tab, wait }
import ./helpers {
  call_up, choose, choose_for_everyone, diary_key, diary_text, kick_at, open_tour, open_troupe,
  open_with_saved, plant, play_moves, play_whole_evening, saved_text_in, start_show, unread_key,
}
import ./rules/diary { Entry }
import ./rules/game_helpers { mixed_tour, through_show, up_to_show }
import ./rules/odds { Height }

with test_tabs

fn troupe_of(tab: BrowserTab) -> Text { tab.texts(css(".troupe-number")).join("") }

test "an evening survives a reload, and is taken up where it was left" {
  tab = open_troupe()
  choose(tab, 88)
  kick_at(tab, 96)
  tab.reload()
  expect tab.texts(css(".plan"))[0] == "Show: 88 in"
  expect tab.texts(css("[aria-selected=true] strong, .mark.hit, .reading"))
    == ["Tuva", "96 in", "96"]
}

// test/crash.py shows that this area does outlast one.
test "all that the page saves is in the one area of storage that outlasts a crash" {
  tab = open_troupe()
  play_whole_evening(tab)
  tab.click("Try another troupe")
  for label in ["Ask the coach", "Raise the hat"] { tab.click(label) }
  kick_at(tab, 90)
  for area in TabStorageArea.all { expect tab.stored_keys(area).is_empty() == (area != :unsent) }
}

test "evenings that an earlier build kept in local storage are carried over" {
  tab = open_blank_tab()
  plant(tab, `{"entries":[{"troupe":1,"moves":[{"choose":[0,88]}]}]}`, area: :local)
  tab.visit("/")
  expect troupe_of(tab) == "Troupe 1" and tab.texts(css(".plan.set")) == ["Show: 88 in"]
  tab.visit("/?troupe=2")
  choose(tab, 95)
  tab.reload()
  expect tab.texts(css(".plan.set")) == ["Show: 95 in"]
  tab.visit("/?troupe=1")
  expect tab.texts(css(".plan.set")) == ["Show: 88 in"]
}

test "a reload during the show goes to the results, and can't undo it" {
  tab = open_troupe()
  choose_for_everyone(tab)
  start_show(tab)
  tab.reload()
  expect tab.texts(css(".luck h2")) == ["The show won 84 points"] and tab.count(css("#kick")) == 0
}

test "an address with no troupe resumes an unfinished evening, but not a finished one" {
  set_time_limit(120s)
  tab = open_troupe()
  kick_at(tab, 90)
  tab.visit(each("/", "/?troupe=0", "/?troupe=hat", "/?troupe=100000"))
  expect troupe_of(tab) == "Troupe 1" and tab.address() == "/?troupe=1"
  play_whole_evening(tab)
  tab.visit("/")
  expect troupe_of(tab) != "Troupe 1" and tab.is_visible(css("#kick"))
  expect tab.address() == "/?troupe={troupe_of(tab).replace("Troupe ", "")}"
}

test "a new troupe stops whatever was being danced, and Back returns to the old one" {
  tab = open_troupe()
  kick_at(tab, 100)
  choose_for_everyone(tab)
  if each(true, false) { tab.click(css("#kick")) } else { start_show(tab) }
  wait(300ms)
  tab.click("New troupe")
  wait(5s)
  expect troupe_of(tab) != "Troupe 1" and tab.count(css(".used, .plan.set")) == 0
  expect tab.texts(css(".reading")) == ["90 in"]
  tab.back()
  expect troupe_of(tab) == "Troupe 1" and tab.count(css(".used, .kick")) == 1
}

test "two tabs that kick at once share one dancer's stamina" {
  (first, second) = (open_troupe(), open_troupe())
  for tab in [first, second] { call_up(tab, "Ola") }
  for _ in 0..7 { kick_at(first, 80) }
  for tab in [first, second] { tab.click(css("#kick")) }
  wait(3s)
  for tab in [first, second] {
    expect tab.count(css(".mark")) == 8 and tab.count(css(".verdict")) == 0
  }
}

test "the game goes on when nothing can be saved, or what was saved can't be read" {
  tab = open_troupe()
  if each(true, false) {
    tab.set_storage_full(true)
  } else {
    area: TabStorageArea = each(:unsent, :local)
    plant(tab, `{"entries":[{"troupe":1,"moves":[{"kick":[9,500]}]}]}`, area: area)
    tab.reload()
  }

  play_whole_evening(tab)
  expect tab.texts(css(".percent")) == ["73%"]
}

test "the list of evenings has each score, newest first, and leads back to them" {
  tab = open_troupe()
  tab.click("Your evenings")
  expect tab.has_text(css("dialog"), "There are none yet.")
  tab.click("Close")
  play_whole_evening(tab)
  tab.click("Try another troupe")
  kick_at(tab, 90)
  tab.click("Your evenings")
  expect tab.texts(css(".history a, .history b"))
    == [troupe_of(tab), "In practice", "Troupe 1", "73%"]
  tab.click(css(".history a", text: "Troupe 1"))
  expect tab.texts(css(".percent")) == ["73%"] and tab.count(css("dialog")) == 0
}

test "a friend who follows the challenge meets the same dancers, with nothing given away" {
  tab = open_troupe()
  play_whole_evening(tab)
  tab.click("Challenge a friend")
  challenge = tab.copied() else ""
  expect challenge.starts_with("I scored 73%") and challenge.ends_with("/?troupe=1")
  friend = open_tab("/?troupe=1", browser: "friend")
  expect friend.texts(css("[role=tab] strong")) == tab.texts(css("article h3"))
  expect friend.count(css(".truth, .used")) == 0
}

// Returns the troupes in "Your evenings", and whether it says that some play couldn't be read.
fn listed(tab: BrowserTab) -> (List<Text>, Bool) {
  tab.click("Your evenings")
  troupes = tab.texts(css(".history a"))
  says_so = tab.has_text(css("dialog"), "Some saved play couldn't be read")
  expect tab.has_text(css("dialog"), "There are none yet") == (troupes.is_empty() and not says_so)
  tab.click("Close")
  (troupes, says_so)
}

const one_of_three_damaged = `{"entries":[{"troupe":1,"moves":[{"choose":[0,88]}]},{"troupe":2,"moves":[{"kick":[9,500]}]},{"troupe":3,"moves":[{"choose":[0,95]}]}]}`

test "a damaged evening is left out and set aside, and the others are kept" {
  area: TabStorageArea = each(:unsent, :local)
  tab = open_with_saved(one_of_three_damaged, area: area)
  expect listed(tab) == (["Troupe 3", "Troupe 1"], true)
  expect tab.texts(css(".plan"))[0] == "Show: 88 in"
  tab.visit("/?troupe=2")
  expect tab.count(css(".used, .plan.set")) == 0
  kick_at(tab, 90)
  expect listed(tab) == (["Troupe 2", "Troupe 3", "Troupe 1"], false)
  tab.reload()
  expect listed(tab) == (["Troupe 2", "Troupe 3", "Troupe 1"], false)

  // What an earlier build saved is never written over, so it needs no copy.
  key = if area == :unsent { unread_key } else { diary_key }
  expect tab.stored(area, key) == one_of_three_damaged
}

test "the list says so when nothing could be read, until an evening is saved" {
  cut_short = `{"entries":[{"troupe":1,"mov`
  tab = open_with_saved(cut_short)
  expect listed(tab) == ([], true)
  play_whole_evening(tab)
  tab.reload()
  expect listed(tab) == (["Troupe 1"], false) and tab.texts(css(".percent")) == ["73%"]
  expect tab.stored(:unsent, unread_key) == cut_short
  expect listed(open_tab("/", browser: "new")) == ([], false)
}

test "a troupe that's saved twice is listed once, by its first copy" {
  tab = open_with_saved(
    `{"entries":[{"troupe":1,"moves":[{"choose":[0,88]}]},{"troupe":3,"moves":[{"choose":[0,95]}]},{"troupe":1,"moves":[{"choose":[0,100]}]}]}`,
    area: each(:unsent, :local),
  )
  expect listed(tab) == (["Troupe 3", "Troupe 1"], false)
  expect tab.texts(css(".plan"))[0] == "Show: 88 in"
  tab.visit("/")
  expect troupe_of(tab) == "Troupe 3"
}

type Damage = bad_height | bad_move | no_moves | not_an_object | cut_short | stray_quote

data SavedCopy { troupe: Int, height: Height, damage: Damage? } where 1 <= troupe <= 4

fn SavedCopy.text(self) -> Text {
  good = json.fill(`{"troupe":?,"moves":[{"choose":[0,?]},{"kick":[1,90]}]}`, @troupe, @height)
  match @damage else return good {
    :bad_height => good.replace("[1,90]", "[1,500]")
    :bad_move => good.replace("kick", "bow")
    :no_moves => good.replace("moves", "")
    :not_an_object => "null"
    :cut_short => good.first_bytes(good.size - 6)
    :stray_quote => good.replace("kick", `ki"ck`)
  }
}

test "each troupe comes back from its first readable copy, and nothing from a damaged one" (
  copies: List<SavedCopy>,
) {
  set_time_limit(5m)
  text = `{"entries":[` + copies.map(it => it.text()).join(",") + "]}"
  var heights = Map<Int, Height>()
  for it in copies {
    if it.damage is none and not heights.has(it.troupe) { heights[it.troupe] = it.height }
  }

  tab = open_with_saved(text)
  newest_first = heights.keys().reversed().map(troupe => "Troupe {troupe}")
  expect listed(tab) == (newest_first, copies.any(it => it.damage is not none))
  expect tab.texts(css(".plan.set"))
    == if heights.get(1) is some(height) { ["Show: {height} in"] } else { [] }
  expect tab.count(css(".used")) == if heights.has(1) { 1 } else { 0 }
}

test "wherever the text is cut off or has a wrong byte, every evening that's untouched is listed" {
  set_time_limit(120s)
  evenings = [1, 2, 3].map(troupe => SavedCopy { troupe, height: 88, damage: none }.text())
  text = `{"entries":[` + evenings.join(",") + "]}"
  wrong_byte: Str? = each(none, "", "x", `"`, `\`, `{`, `}`, "[", "]", ",")
  tab = open_troupe()
  tab.click("Your evenings")
  for at in 0..text.size {
    damaged = text[..at] + (wrong_byte.map(it => it + text[at + 1..]) else "")
    plant(tab, damaged)
    untouched = [3, 2, 1].filter(it => damaged.contains(evenings[it - 1])).map(it => "Troupe {it}")
    expect tab.texts(css(".history a")) == untouched
    expect tab.has_text(css("dialog"), "couldn't be read") == (damaged != text)
  }
}

test "a move keeps the readable evenings of a text that was damaged while the tab was open" {
  tab = open_troupe()
  if each(false, true) { choose(tab, 75) }
  plant(tab, one_of_three_damaged, is_heard: each(false, true))
  call_up(tab, "Tuva")
  choose(tab, 100)
  expect tab.stored(:unsent, unread_key) == one_of_three_damaged
  tab.reload()
  expect listed(tab) == (["Troupe 1", "Troupe 3"], false)
  expect tab.texts(css(".plan.set")) == ["Show: 88 in", "Show: 100 in"]
}

test "two tabs that both read a damaged text keep each other's moves" {
  first = open_with_saved(one_of_three_damaged)
  second = open_tab("/?troupe=2")
  for tab in [first, second] { tab.click(css("#kick")) }
  wait(3s)
  for tab in [first, second] {
    (troupes, says_so) = listed(tab)
    expect troupes.sorted() == ["Troupe 1", "Troupe 2", "Troupe 3"] and not says_so
    expect tab.count(css(".used")) == 1
  }
}

test "the show goes on when another evening is damaged in the middle of it" {
  tab = open_troupe()
  tab.set_frame_rate(4)
  choose_for_everyone(tab)
  start_show(tab)
  text = saved_text_in(tab) else panic("the moves were saved")
  plant(tab, text.replace(`"entries":[`, `"entries":[{"trou,`))
  wait(1s)
  expect tab.is_visible("The show") and listed(tab) == (["Troupe 1"], true)
}

test "with storage full, the readable evenings are kept and the damaged text isn't lost" {
  tab = open_with_saved(one_of_three_damaged)
  tab.set_storage_full(true)
  for height in [90, 91] { kick_at(tab, height) }
  expect listed(tab).0 == ["Troupe 1", "Troupe 3"] and tab.texts(css(".mark")) == ["90", "91"]
  expect saved_text_in(tab) == one_of_three_damaged
}

test "an earlier build's evenings stand in only when none of the newer ones can be read" {
  tab = open_with_saved(`{"entries":[{"troupe":2,"moves":[{"choose":[0,80]}]}]}`, area: :local)
  plant(tab, one_of_three_damaged)
  expect listed(tab) == (["Troupe 3", "Troupe 1"], true)
  plant(tab, "hat")
  tab.reload()
  expect listed(tab) == (["Troupe 2"], true)
}

test "a full diary of the longest evenings loses only the one that's damaged" {
  set_time_limit(120s)
  moves = List.filled_by(55, i => json.fill(`{"kick":[?,90]}`, i % 5)).join(",")
  evenings = List.filled_by(100, i => `{"troupe":` + "{i + 1}" + `,"moves":[` + moves + "]}")
  text = (`{"entries":[` + evenings.join(",") + "]}").replace(`"troupe":50,`, `"troupe:50,`)
  (troupes, says_so) = listed(open_with_saved(text))
  expect says_so and troupes.size == 99 and not troupes.has("Troupe 50")
}

type FixedDraw = lowest | highest

FixedDraw is Random {
  fn below(self, n: Int) -> Int {
    if self == :lowest { 0 } else { max(n - 1, 0) }
  }

  fn bytes(self, n: Int) -> List<u8> { List.filled(n, u8(@below(256))) }
}

test "a new troupe isn't a saved one, even when a saved one's number is drawn"
    with Random = FixedDraw.highest {
  var played = Diary {}
  expect pick_new_troupe(played) == 99_999
  for troupe in [99_999, 1, 2] { expect played.play(:troupe(troupe), :kick(0, 90)) }
  expect pick_new_troupe(played) == 3
}

test "an open tab keeps its evenings when the whole text is spoiled, and saves them again" {
  tab = open_troupe()
  choose(tab, 88)
  plant(tab, "hat")
  expect listed(tab) == (["Troupe 1"], true)
  choose(tab, 100)
  tab.reload()
  expect listed(tab) == (["Troupe 1"], false)
  expect tab.texts(css(".plan.set")) == ["Show: 88 in", "Show: 100 in"]
}

test "an address with no number resumes a tour between its nights, but not a finished one" {
  nights = each(1, 2, 3)
  tab = open_tour(through_show(mixed_tour[..nights]))
  tab.visit(each("/", "/?tour=0", "/?tour=hat", "/?tour=100000"))
  if nights < 3 {
    expect troupe_of(tab) == "Tour 1" and tab.address() == "/?tour=1"
  } else {
    expect troupe_of(tab).starts_with("Troupe ") and troupe_of(tab) != "Troupe 1"
  }

  tab.click("Your evenings")
  expect tab.texts(css(".history a, .history b"))
    == ["Tour 1", ["Night 1", "Night 2", "91%"][nights - 1]]
  tab.click(css(".history a"))
  expect troupe_of(tab) == "Tour 1" and tab.address() == "/?tour=1"
}

test "a damaged tour is left out like any evening, and one that's saved twice is listed once" {
  tab = open_with_saved(
    `{"entries":[{"tour":1,"moves":[{"choose":[0,88]}]},{"tour":2,"moves":[{"take_out":9}]},{"troupe":1,"moves":[{"choose":[0,95]}]},{"tour":1,"moves":[]}]}`
  )
  expect listed(tab) == (["Troupe 1", "Tour 1"], true)
  expect tab.texts(css(".plan.set")) == ["Show: 95 in"]
  tab.visit("/?tour=1")
  expect tab.texts(css(".plan.set")) == ["Show: 88 in"]
}

test "a tour is saved move by move beside its troupe's evening, and is resumed and finished" {
  set_time_limit(120s)
  tab = open_troupe()
  play_whole_evening(tab)
  tab.visit("/?tour=1")
  (moves, played) = (up_to_show(mixed_tour), mixed_tour[0].size + 3)
  play_moves(tab, moves[..played])
  tab.visit("/")
  expect tab.texts(css(".troupe-number, .night-sign > *"))
    == ["Tour 1", "Night 2 of 3", "7 kicks left"]
  tab.click("Your evenings")
  expect tab.texts(css(".history a, .history b")) == ["Tour 1", "Night 2", "Troupe 1", "73%"]
  tab.click("Close")
  play_moves(tab, moves[played..] + [:perform])
  expect tab.texts(css(".percent, .score li b")) == ["91%", "180.80", "2.96", "2.49", "12.20"]
  tab.visit("/?troupe=1")
  expect tab.texts(css(".percent")) == ["73%"]
}

test "a new tour or troupe passes over a number that's saved as either"
    with Random = FixedDraw.lowest {
  var played = Diary {}
  expect pick_new_troupe(played) == 1
  saved_as: List<Booking> = each([:tour(1)], [:troupe(1)], [:troupe(1), :tour(1)])
  for it in saved_as { expect played.play(it, :kick(0, 90)) }
  expect pick_new_troupe(played) == 2
}

test "a full diary of finished tours is listed with every score" {
  set_time_limit(120s)
  moves = through_show(mixed_tour)
  entries = List.filled_by(100, i => Entry { booking: :tour(i + 1), moves })
  tab = open_with_saved(diary_text(entries))
  tab.click("Your evenings")
  expect tab.count(css(".history a")) == 100 and tab.texts(css(".history b")).last() == "91%"
}

test "an address that names a troupe and a tour opens the troupe, if there is such a troupe" {
  (address, title) = each(
    ("/?troupe=2&tour=1", "Troupe 2"),
    ("/?tour=1&troupe=2", "Troupe 2"),
    ("/?troupe=0&tour=1", "Tour 1"),
  )
  expect troupe_of(open_tab(address)) == title
}

test "a saved move that isn't allowed is passed over, and isn't damage" {
  tab = open_with_saved(
    `{"entries":[{"troupe":1,"moves":["perform","go_on",{"choose":[0,88]},{"take_out":0}]}]}`
  )
  expect tab.texts(css(".plan")) == ["Show: 88 in", "Not set", "Not set", "Not set", "Not set"]
  expect listed(tab) == (["Troupe 1"], false)
  tab.click("Your evenings")
  expect tab.texts(css(".history b")) == ["In practice"]
}
