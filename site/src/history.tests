import test_tabs { BrowserTab, css, open_tab, wait }
import ./helpers {
  choose, diary_text, kick_at, open_tour, open_troupe, open_with_saved, plant, play_moves,
  play_whole_evening, saved_text_in, start_show, title_of,
}
import ./rules/game { Move }
import ./rules/game_helpers {
  mixed_evening, mixed_games, mixed_tour, night, through_show, torleiv, tuva, up_to_show,
  whole_evening,
}
import ./rules/odds { Height }
import ./rules/troupe { all_places }

with test_tabs

const of_mixed_evening = "Of 5 show kicks, you set 3 too high, 1 too low and 1 just right. "
  + "On average, you set the hat 3.0 inches too high."

const of_mixed_tour = "Of 9 show kicks, you set 4 too high, 3 too low and 2 just right. "
  + "On average, you set the hat 0.1 inches too high."

const of_both = "Of 14 show kicks, you set 7 too high, 4 too low and 3 just right. "
  + "On average, you set the hat 1.1 inches too high."

fn summary(tab: BrowserTab) -> Text? {
  tab.click("Your evenings")
  shown = tab.texts(css(".habit")).first()
  tab.click("Close")
  shown
}

test "there's no summary until the show is started" {
  tab = open_troupe()
  expect summary(tab) is none
  play_moves(tab, mixed_evening.filter(move => move != :perform))
  expect summary(tab) is none
  start_show(tab)
  expect summary(tab) == of_mixed_evening
  tab.click("Skip to the true odds")
  expect summary(tab) == of_mixed_evening
}

test "a tour's kicks are counted only once its third show is over" {
  set_time_limit(120s)
  tab = open_tour()
  for move in up_to_show(mixed_tour) {
    play_moves(tab, [move])
    expect summary(tab) is none
  }

  start_show(tab)
  tab.click("Your evenings")
  wait(6s)
  expect tab.count(css(".outcome")) == 2 and tab.count(css(".habit")) == 0
  wait(6s)
  expect tab.texts(css(".habit")) == [of_mixed_tour]
}

test "while a tour's third show is on, the summary is of the other evenings" {
  entries = [
    Entry { booking: :troupe(1), moves: mixed_evening },
    Entry { booking: :tour(1), moves: up_to_show(mixed_tour) },
  ]
  tab = open_with_saved(diary_text(entries), address: "/?tour=1")
  start_show(tab)
  expect summary(tab) == of_mixed_evening
  tab.click("Skip to the true odds")
  expect summary(tab) == of_both
}

test "the summary is the same after a reload, in a second tab, and after more practice" {
  set_time_limit(120s)
  (tab, watching) = (open_troupe(), open_tab("/?troupe=3"))
  watching.click("Your evenings")
  play_whole_evening(tab)
  expect watching.texts(css(".habit")) == [of_mixed_evening]
  tab.visit("/?tour=1")
  play_moves(tab, through_show(mixed_tour))
  expect summary(tab) == of_both and watching.texts(css(".habit")) == [of_both]
  tab.reload()
  expect summary(tab) == of_both and summary(open_tab("/")) == of_both
  tab.visit("/?troupe=2")
  play_moves(tab, night([(0, 3)], [(0, 90), (1, 100)]))
  expect tab.count(css(".used")) == 3 and summary(tab) == of_both
}

fn summary_after(moves: [Move]) -> Text? {
  summary(open_with_saved(diary_text([Entry { booking: :troupe(1), moves }])))
}

test "all three counts are given, and an average of 0.0 is right on the mark" {
  expect summary_after(whole_evening([88, 103, each(101, 102), 82, 92], practice: [(torleiv, 4)]))
    == "Of 5 show kicks, you set 0 too high, 0 too low and 5 just right. "
      + "On average, you're right on the mark."
  expect summary_after(whole_evening([90, 101, 102, 82, 92]))
    == "Of 5 show kicks, you set 1 too high, 1 too low and 3 just right. "
      + "On average, you're right on the mark."
}

test "a whole inch keeps its decimal" {
  expect summary_after(whole_evening([88, 103, 102, 82, 92], practice: [(tuva, 8)]))
    == "Of 5 show kicks, you set 1 too high, 0 too low and 4 just right. "
      + "On average, you set the hat 1.0 inches too high."
}

test "a damaged evening no longer counts, and the warning is still shown" {
  entries = [1, 2, 3, 4].map(it => Entry { booking: :troupe(it), moves: whole_evening([90; 5]) })
  tab = open_with_saved(diary_text(entries))
  expect summary(tab)
    == "Of 20 show kicks, you set 9 too high, 10 too low and 1 just right. "
      + "On average, you set the hat 1.1 inches too low."
  text = saved_text_in(tab) else panic("the evenings were saved")
  plant(tab, text.replace(`"troupe":4,`, `"troupe:4,`))
  if each(false, true) { tab.reload() }
  expect summary(tab)
    == "Of 15 show kicks, you set 7 too high, 7 too low and 1 just right. "
      + "On average, you set the hat 0.7 inches too low."
  tab.click("Your evenings")
  expect tab.is_visible("Some saved play couldn't be read, and has been left out.")
}

test "an evening that's dropped by the limit of 100 no longer counts" {
  begun = List.filled_by(98, i => Entry { booking: :troupe(i + 2), moves: [:kick(0, 90)] })
  tab = open_with_saved(diary_text(mixed_games + begun))
  expect summary(tab) == of_both
  tab.visit("/?troupe=500")
  choose(tab, 90)
  expect summary(tab) == of_mixed_tour
}

// Reads a card's remark, such as "You set it 2 inches too high. The chance was…".
fn inches_off_in(remark: Str) -> Int {
  if remark.starts_with("You couldn't have set it better.") { return 0 }
  inches = remark.words().list()[3].to_int() else panic("the remark gives no distance")
  if remark.contains("too low") { -inches } else { inches }
}

test "the summary is what comes of adding up the cards in the results" {
  set_time_limit(120s)
  number = each(1..=12)
  heights: List<Height> = all_places().map(place => 72 + (11 * number + 17 * place) % 49)
  moves = whole_evening(heights, practice: [(number % 5, 8)])
  text = diary_text([Entry { booking: :troupe(number), moves }])
  tab = open_with_saved(text, address: "/?troupe={number}")
  gaps = tab.texts(css(".remark")).map(remark => inches_off_in(remark))
  (high, low) = (gaps.count(gap => gap > 0), gaps.count(gap => gap < 0))
  average = (F64(gaps.sum()) / 5.0).abs().to_fixed(1)
  expect summary(tab)
    == "Of 5 show kicks, you set {high} too high, {low} too low and {5 - high - low} just right. "
      + if gaps.sum() == 0 {
        "On average, you're right on the mark."
      } else {
        "On average, you set the hat {average} inches too {if gaps.sum() > 0 { "high" } else { "low" }}."
      }
}

test "the list of evenings has each score, newest first, and leads back to them" {
  tab = open_troupe()
  tab.click("Your evenings")
  expect tab.has_text(css("dialog"), "There are none yet.")
  tab.click("Close")
  play_whole_evening(tab)
  tab.click("Try another troupe")
  kick_at(tab, 90)
  tab.click("Your evenings")
  expect tab.texts(css(".history a, .history b"))
    == [title_of(tab), "In practice", "Troupe 1", "73%"]
  tab.click(css(".history a", text: "Troupe 1"))
  expect tab.texts(css(".percent")) == ["73%"] and tab.count(css("dialog")) == 0
}

test "a full diary of finished tours is listed with every score" {
  set_time_limit(120s)
  moves = through_show(mixed_tour)
  entries = List.filled_by(100, i => Entry { booking: :tour(i + 1), moves })
  tab = open_with_saved(diary_text(entries))
  tab.click("Your evenings")
  expect tab.count(css(".history a")) == 100 and tab.texts(css(".history b")).last() == "91%"
}

test "the score waits for the end of the third show, even in the list of evenings" {
  tab = open_tour(up_to_show(mixed_tour))
  start_show(tab)
  for listed in ["Night 3", "91%"] {
    tab.click("Your evenings")
    expect tab.texts(css(".history b")) == [listed]
    tab.click("Close")
    if listed == "Night 3" { tab.click("Skip to the true odds") }
  }

  expect tab.texts(css(".percent")) == ["91%"]
}
