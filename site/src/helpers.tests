// Steps that the page tests share.
import json
import test_tabs { BrowserTab, TabStorageArea, css, open_tab, wait }
import ./rules/diary { Diary, Entry }
import ./rules/game { Move }
import ./rules/game_helpers { mixed_evening, mixed_heights, through_show }

// Troupe 1 is Eivind (reach 92, uneven), Tuva (109, uneven), Torleiv (110, erratic), Ola (84,
// steady) and Ragna (98, erratic).
pub fn open_troupe() -> BrowserTab { open_tab("/?troupe=1") }

// They're written out again here, since a page that used other keys would lose all saved play.
pub const diary_key = "how-high-the-hat"
pub const unread_key = "{diary_key}.unread"

pub fn diary_text(entries: [Entry]) -> Text { json.encode(Diary { entries }) }

pub fn tour_text(moves: [Move]) -> Text { diary_text([Entry { booking: :tour(1), moves }]) }

// Saves this text as another tab would, or erases what's saved. Earlier builds saved in `:local`.
pub fn plant(tab: BrowserTab, text: Str?, area: TabStorageArea = :unsent, is_heard: Bool = true) {
  tab.store(area, diary_key, text, is_heard: is_heard)
}

pub fn saved_text_in(tab: BrowserTab) -> Text? { tab.stored(:unsent, diary_key) }

pub fn open_with_saved(
  text: Str,
  address: Str = "/?troupe=1",
  area: TabStorageArea = :unsent,
) -> BrowserTab {
  tab = open_tab(address)
  plant(tab, text, area: area)
  tab.reload()
  tab
}

// Tour 1 has the same dancers as troupe 1. It's opened as it stands after these moves.
pub fn open_tour(moves: [Move] = []) -> BrowserTab {
  if moves.is_empty() { return open_tab("/?tour=1") }
  open_with_saved(tour_text(moves), address: "/?tour=1")
}

// Makes these moves with the page's own controls, and skips through each show.
pub fn play_moves(tab: BrowserTab, moves: [Move]) {
  for move in moves {
    if move is :kick(place, _) | :choose(place, _) | :take_out(place) {
      tab.click(css("[role=tab]:nth-child({place + 1})"))
    }

    match move {
      :kick(_, height) => kick_at(tab, height)
      :choose(_, height) => choose(tab, height)
      :take_out(_) => tab.click(css("#take-out"))
      :perform => {
        start_show(tab)
        tab.click(css(".program button"))
      }
      :go_on => tab.click(css(".program button"))
    }
  }
}

pub fn open_tour_results(nights: [List<Move>]) -> BrowserTab { open_tour(through_show(nights)) }

pub fn call_up(tab: BrowserTab, name: Str) { tab.click(css("[role=tab] strong", text: name)) }

pub fn set_hat(tab: BrowserTab, height: Int) { tab.type("Height of the hat in inches", "{height}") }

// It's the result that matters here, so few frames are drawn.
pub fn kick_at(tab: BrowserTab, height: Int) {
  tab.set_frame_rate(4)
  set_hat(tab, height)
  tab.click(css("#kick"))
  wait(3s)
}

pub fn choose(tab: BrowserTab, height: Int) {
  set_hat(tab, height)
  tab.click(css("#choose"))
}

pub fn start_show(tab: BrowserTab) {
  tab.click(css("#start"))
  tab.click("Yes, start")
}

pub fn number(tab: BrowserTab, selector: Str, attribute: Str) -> F64 {
  tab.attribute(css(selector), attribute)?.to_float() else panic("{attribute} isn't a number")
}

pub fn choose_for_everyone(tab: BrowserTab) {
  call_up(tab, "Eivind")
  for height in mixed_heights { choose(tab, height) }
}

pub fn play_whole_evening(tab: BrowserTab) { play_moves(tab, mixed_evening) }

pub fn title_of(tab: BrowserTab) -> Text { tab.texts(css(".troupe-number")).join("") }

// Returns the games in "Your evenings", and whether it says that some play couldn't be read.
pub fn listed(tab: BrowserTab) -> (List<Text>, Bool) {
  tab.click("Your evenings")
  titles = tab.texts(css(".history a"))
  says_so = tab.has_text(css("dialog"), "Some saved play couldn't be read")
  expect tab.has_text(css("dialog"), "There are none yet") == (titles.is_empty() and not says_so)
  tab.click("Close")
  (titles, says_so)
}
