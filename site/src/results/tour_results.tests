import test_tabs { css }
import ../helpers { open_tour_results }
import ../rules/tours { eivind, flawless_tour, mixed_tour, night, ola, ragna, torleiv, tuva }

with test_tabs

test "each dancer has a curve for each night that they danced, as tired as they were" {
  tab = open_tour_results(mixed_tour)
  expect tab.texts(css("article :is(h3, .truth)")) == [
    "Eivind, night 1", "Uneven. Reach 92 in",
    "Eivind, night 3", "Uneven. Reach 92 in",
    "Tuva, night 1", "Uneven. Reach 109 in, tired to 108¼",
    "Tuva, night 2", "Uneven. Reach 109 in, tired to 104½",
    "Torleiv, night 1", "Erratic. Reach 110 in",
    "Torleiv, night 2", "Erratic. Reach 110 in, tired to 107",
    "Torleiv, night 3", "Erratic. Reach 110 in, tired to 103¼",
    "Ragna, night 2", "Erratic. Reach 98 in",
    "Ragna, night 3", "Erratic. Reach 98 in, tired to 95",
    "Ola", "Steady. Reach 84 in",
  ]

  // 100 inches is at x = 220, and her 90% there at y = 36. It's worth 25.20 of her fresh 29.45.
  expect tab.attribute(css("#night-2-tuva .on-chance:has(.player)"), "transform")
    == "translate(220 36)"
  expect tab.attribute(css("#night-2-tuva .on-worth:has(.player)"), "transform")
    == "translate(220 180.66)"
  expect tab.attribute(css("#night-2-tuva .tonight .chance"), "points")?.contains(" 220,36 ")
    == true
  expect tab.attribute(css("#night-2-tuva .fresh .chance"), "points")?.contains(" 220,27 ") == true

  // A curve has the kicks that came before its show.
  expect (tab.count(css("#night-1-tuva .kick")), tab.count(css("#night-2-tuva .kick"))) == (4, 6)
}

test "in the perfect tour every height is the best one" {
  tab = open_tour_results(flawless_tour)
  expect tab.texts(css(".choices li:nth-child(3) b"))
    == ["88", "103", "101", "98", "102", "100", "98", "92", "92"]
  expect tab.texts(css(".remark")).count(it => it.starts_with("You couldn't have set it better."))
    == 9
}

test "one who never danced has their fresh curve, however tired they ended" {
  tab = open_tour_results(flawless_tour[..2] + [night([(ola, 8)], []) + flawless_tour[2]])
  expect tab.texts(css("#ola :is(.truth, .choices li, .remark)"))
    == ["Steady. Reach 84 in", "Best 82", "Ola never danced, so this is the fresh curve."]
  expect tab.attribute(css("#ola .tonight .chance"), "points")?.contains(" 116,76 ") == true
  expect tab.count(css("#ola :is(.fresh, .player, .coach, .chosen)")) == 0
  tab.focus(css("#ola > svg"))
  expect tab.texts(css(".readout")) == ["82 in: 92% of 10 is 9.20"]
}

test "the coach's height is the one from before that show" {
  tab = open_tour_results([
    night([], [(eivind, 104), (ola, 92), (ragna, 120)]),
    night([], [(eivind, 90), (tuva, 90), (torleiv, 90)]) + [:kick(ola, 88)],
    night([], [(ola, 80), (tuva, 90), (torleiv, 90)]),
  ])
  for (card, height) in [
    ("night-1-eivind", 92), ("night-1-ola", 92), ("night-1-ragna", 92), ("night-2-eivind", 87),
    ("night-3-ola", 82),
  ] {
    expect tab.texts(css("#{card} .choices li"))[1] == "Coach {height}"
  }
}
