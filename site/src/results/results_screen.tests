// The figures here were worked out by a separate program, from the rules in README.md.
import test_tabs { BoundingBox, BrowserTab, css }
import ../helpers { choose, kick_at, open_troupe, play_whole_evening, start_show }

with test_tabs

fn open_results() -> BrowserTab {
  tab = open_troupe()
  play_whole_evening(tab)
  tab
}

test "the score goes by the true odds, and accounts for every point that was lost" {
  tab = open_results()
  expect tab.texts(css(".percent")) == ["73%"]
    and tab.texts(css(".score h2")) == ["New to the barn"]
  expect tab.texts(css(".summary b")) == ["69.76", "95.53"]
  expect tab.texts(css(".score li"))
    == ["Earned 69.76", "Lost to your heights 25.15", "Lost to tiring 0.62"]
  expect tab.attribute(css(".bar .misjudged"), "style")?.contains("width: 26.3") == true
  expect tab.is_visible("The coach, who saw the same kicks, beat you by 3.88 points.")
}

test "each card tells the truth about its dancer" {
  tab = open_results()
  expect tab.texts(css(".truth")) == [
    "Uneven. Reach 92 in",
    "Uneven. Reach 109 in, tired to 108¼",
    "Erratic. Reach 110 in",
    "Steady. Reach 84 in",
    "Erratic. Reach 98 in",
  ]
  expect tab.texts(css("#tuva .choices li")) == ["You 110", "Coach 100", "Best 103"]
  expect tab.texts(css(".remark"))[..4] == [
    "You set it 2 inches too high. The chance was 73%, and it landed.",
    "You set it 7 inches too high. The chance was 29%, and it missed.",
    "You set it 2 inches too low. The chance was 92%, and it landed.",
    "You couldn't have set it better. The chance was 92%, and it landed.",
  ]
}

fn points_of(tab: BrowserTab, selector: Str) -> List<Text> {
  (tab.attribute(css(selector), "points") else "").split(' ').list().map(point => Text(point))
}

// A height h is at x = 38 + 6.5 (h - 72). A chance of c% is at y = 126 - c, and a worth of w at
// y = 232 - 60 w / 29.45, which is the most that Tuva is worth when she's fresh.
test "the curves and their marks are drawn from the dancer's true odds" {
  tab = open_results()
  expect points_of(tab, "#tuva .tonight .chance")[105 - 72] == "252.5,42"
  expect points_of(tab, "#tuva .fresh .chance")[105 - 72] == "252.5,38"
  expect points_of(tab, "#tuva .tonight .worth")[110 - 72] == "285,209.55"
  expect points_of(tab, "#tuva .fresh .worth")[110 - 72] == "285,202.58"
  expect tab.attribute(css("#tuva .chosen :first-child"), "d") == "M285 26 V126"
  expect tab.attribute(css("#tuva .chosen :last-child"), "d") == "M285 172 V232"
  expect tab.texts(css("#tuva .level")) == ["0%", "50%", "100%", "29.45", "0"]
  expect tab.count(css("#ola .fresh")) == 0
  for (mark, position) in [
    (".on-chance:has(.player)", "285 97"),
    (".on-worth:has(.player)", "285 209.55"),
    (".on-worth:has(.coach)", "220 176.1"),
    (".on-chance:has(.best)", "239.5 33"),
    (".on-worth:has(.best)", "239.5 173.26"),
  ] {
    expect tab.attribute(css("#tuva {mark}"), "transform") == "translate({position})"
  }

  expect tab.count(css("#tuva .kick")) == 4
  expect tab.count(css("#tuva .kick.hit[transform='translate(246 18)'] .landed")) == 1
  expect tab.count(css("#tuva .kick[transform='translate(298 133)'] .missed")) == 1
}

test "pointing at a curve reads it off" {
  tab = open_results()
  chart = css("#tuva > svg")
  tab.point_at(chart, 254.0, 50.0)
  expect tab.texts(css(".readout")) == ["105 in: 84% of 33 is 27.72"]
  tab.point_at(chart, 10.0, 50.0)
  expect tab.count(css(".readout")) == 0
}

test "a curve can be read off with only a keyboard, starting at the player's height" {
  tab = open_results()
  tab.focus("Challenge a friend")
  for _ in 0..2 { tab.press("tab") }
  expect tab.texts(css("#tuva .readout")) == ["110 in: 29% of 38 is 11.02"]
  for _ in 0..5 { tab.press("left") }
  expect tab.texts(css(".readout")) == ["105 in: 84% of 33 is 27.72"]
}

test "the keys and a finger read off all that a mouse does, on every curve" {
  set_time_limit(120s)
  tab = open_results()
  name = each("eivind", "tuva", "torleiv", "ola", "ragna")
  (chart, readout) = (css("#{name} > svg"), css("#{name} .readout"))
  by_mouse = List.filled_by(49, inches => {
    tab.point_at(chart, 38.0 + 6.5 * F64(inches), 50.0)
    tab.texts(readout)[0]
  })

  // A tap lands in the middle of the drawing, which is at 94 inches.
  tab.hover(css("h1"))
  tab.tap(chart)
  expect tab.texts(readout) == [by_mouse[94 - 72]]

  tab.press_in(chart, "home")
  for expected in by_mouse {
    expect tab.texts(css(".readout")) == [expected]
    expect tab.attribute(chart, "aria-valuetext") == expected
    tab.press("right")
  }

  expect tab.texts(readout) == [by_mouse[120 - 72]]
  for (key, height) in [("home", 72), ("left", 72), ("up", 73), ("end", 120), ("down", 119)] {
    tab.press(key)
    expect tab.texts(readout) == [by_mouse[height - 72]]
  }
}

test "the table has each dancer's share of the score" {
  tab = open_results()
  expect tab.texts(css("thead th")) == [
    "Dancer", "Practice kicks", "Height (in)", "Points for a hit", "True odds (%)", "Earned",
    "Lost to height", "Lost to tiring", "Perfect",
  ]
  expect tab.texts(css("tbody tr:nth-child(2) > *"))
    == ["Tuva", "4", "110", "38", "29", "11.02", "17.81", "0.62", "29.45"]
  expect tab.texts(css("tbody tr > :nth-child(6)")) == ["13.14", "11.02", "25.76", "9.20", "10.64"]
}

// The totals run from x = 14 for 0 to x = 446 for 122. The likeliest is 56, with a chance of
// 0.2927, and its stick reaches from y = 112 up to 22. Tonight's 84 had a chance of 0.1769.
test "the show's luck is told apart from the score" {
  tab = open_results()
  expect tab.texts(css(".luck h2")) == ["The show won 84 points"]
  expect tab.texts(css(".fortune")) == ["Luck gave you 14.24 more than your heights are worth."]
  expect tab.texts(css(".rank")) == ["It would go better on 22 of 100 nights."]
  expect tab.count(css(".luck .outcome")) == 16
  expect tab.attribute(css("[data-points='56']"), "transform") == "translate(212.3 22)"
  expect tab.attribute(css(".luck .tonight"), "transform") == "translate(311.4 57.6)"
  expect tab.attribute(css(".average"), "transform") == "translate(261 112)"
}

test "the luck chart marks what the heights are worth with one triangle" {
  tab = open_results()
  expect tab.count(css(".average path")) == 1 and tab.texts(css(".average text")) == ["worth 69.76"]
}

test "a hat at either end of its range scores next to nothing" {
  height = each(72, 120)
  tab = open_troupe()
  for _ in 0..5 { choose(tab, height) }
  start_show(tab)
  tab.click("Skip to the true odds")
  expect tab.texts(css(".luck h2")) == ["The show won 0 points"]

  // At 120 inches, only Torleiv has any chance. It's 8% of 48 points.
  expect tab.texts(css(".percent, .fortune, .rank"))
    == if height == 72 {
      ["0%", "That's just what your heights are worth.", "It couldn't have gone better."]
    } else {
      [
        "4%",
        "Luck took 3.84 from what your heights are worth.",
        "It would go better on 8 of 100 nights.",
      ]
    }
}

test "a long shot that lands would hardly ever go better, and still scores little" {
  tab = open_troupe()
  for height in [101, 72, 72, 72, 103] { choose(tab, height) }
  start_show(tab)
  tab.click("Skip to the true odds")
  expect tab.texts(css(".percent, .summary b")) == ["7%", "7.11", "95.53"]
  expect tab.texts(css(".luck h2, .fortune, .rank")) == [
    "The show won 31 points",
    "Luck gave you 23.89 more than your heights are worth.",
    "It would hardly ever go better.",
  ]
}

test "on every curve, the player's mark is the largest, and leaves the others showing" {
  tab = open_results()
  (players, others) =
    (tab.bounding_boxes(css(".player")), tab.bounding_boxes(css("svg :is(.coach, .best)")))
  expect players.size == 15 and players.all(player => others.all(it => player.width > it.width))
  expect tab.count(css("g:has(> :is(.coach, .best)) ~ g > .player")) == 0
}

// Eivind misses all along the words "points, on average", and Tuva twice.
test "no practice miss comes near any words on the curves" {
  set_time_limit(120s)
  tab = open_troupe()
  for height in 102..=120 by 3 { kick_at(tab, height) }
  play_whole_evening(tab)
  for (name, misses) in [("eivind", 7), ("tuva", 2)] {
    boxes = tab.bounding_boxes(css("#{name} .missed"))
    words = tab.bounding_boxes(css("#{name} > svg text"))
    expect boxes.size == misses
    for miss in boxes {
      // A miss has its own height clear, above and below.
      room = BoundingBox { ..miss, y: miss.y - miss.height, height: 3.0 * miss.height }
      expect not words.any(word => word.overlaps(room))
    }
  }
}

test "no line crosses a curve's caption, at the player's height or at one that's read off" {
  set_time_limit(120s)
  tab = open_results()
  chart = css("#tuva > svg")
  tab.press_in(chart, "end")
  for _ in 72..=120 {
    captions = tab.bounding_boxes(css("#tuva .title"))
    lines = tab.bounding_boxes(css("#tuva > svg :is(path, polyline)"))
    expect captions.size == 2 and tab.count(css("#tuva .readout")) == 1
    for line in lines {
      // An upright line has no width of its own.
      stroke = BoundingBox { ..line, x: line.x - 0.5, width: line.width + 1.0 }
      expect not captions.any(caption => caption.overlaps(stroke))
    }

    tab.press("left")
  }
}
