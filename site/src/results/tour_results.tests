import test_tabs { css }
import ../helpers { open_tour_results }
import ../rules/game_helpers {
  eivind, flawless_tour, mixed_tour, night, ola, ragna, torleiv, tuva, worn_out_tour,
}

with test_tabs

test "each dancer has a curve for each night that they danced, as tired as they were" {
  tab = open_tour_results(mixed_tour)
  expect tab.texts(css("article :is(h3, .truth)")) == [
    "Eivind, night 1", "Uneven. Reach 92 in",
    "Eivind, night 3", "Uneven. Reach 92 in",
    "Tuva, night 1", "Uneven. Reach 109 in, tired to 108¼",
    "Tuva, night 2", "Uneven. Reach 109 in, tired to 104½",
    "Torleiv, night 1", "Erratic. Reach 110 in",
    "Torleiv, night 2", "Erratic. Reach 110 in, tired to 107",
    "Torleiv, night 3", "Erratic. Reach 110 in, tired to 103¼",
    "Ragna, night 2", "Erratic. Reach 98 in",
    "Ragna, night 3", "Erratic. Reach 98 in, tired to 95",
    "Ola", "Steady. Reach 84 in",
  ]

  // 100 inches is at x = 220, and her 90% there at y = 36. It's worth 25.20 of her fresh 29.45.
  expect tab.attribute(css("#night-2-tuva .on-chance:has(.player)"), "transform")
    == "translate(220 36)"
  expect tab.attribute(css("#night-2-tuva .on-worth:has(.player)"), "transform")
    == "translate(220 180.66)"
  expect tab.attribute(css("#night-2-tuva .tonight .chance"), "points")?.contains(" 220,36 ")
    == true
  expect tab.attribute(css("#night-2-tuva .fresh .chance"), "points")?.contains(" 220,27 ") == true

  // A curve has the kicks that came before its show.
  expect (tab.count(css("#night-1-tuva .kick")), tab.count(css("#night-2-tuva .kick"))) == (4, 6)
}

test "in the perfect tour every height is the best one" {
  tab = open_tour_results(flawless_tour)
  expect tab.texts(css(".choices li:nth-child(3) b"))
    == ["88", "103", "101", "98", "102", "100", "98", "92", "92"]
  expect tab.texts(css(".remark")).count(it => it.starts_with("You couldn't have set it better."))
    == 9
}

test "one who never danced has their fresh curve, however tired they ended" {
  tab = open_tour_results(flawless_tour[..2] + [night([(ola, 8)], []) + flawless_tour[2]])
  expect tab.texts(css("#ola :is(.truth, .choices li, .remark)"))
    == ["Steady. Reach 84 in", "Best 82", "Ola never danced, so this is the fresh curve."]
  expect tab.attribute(css("#ola .tonight .chance"), "points")?.contains(" 116,76 ") == true
  expect tab.count(css("#ola :is(.fresh, .player, .coach, .chosen)")) == 0
  tab.focus(css("#ola > svg"))
  expect tab.texts(css(".readout")) == ["82 in: 92% of 10 is 9.20"]
}

test "the coach's height is the one from before that show" {
  tab = open_tour_results([
    night([], [(eivind, 104), (ola, 92), (ragna, 120)]),
    night([], [(eivind, 90), (tuva, 90), (torleiv, 90)]) + [:kick(ola, 88)],
    night([], [(ola, 80), (tuva, 90), (torleiv, 90)]),
  ])
  for (card, height) in [
    ("night-1-eivind", 92), ("night-1-ola", 92), ("night-1-ragna", 92), ("night-2-eivind", 87),
    ("night-3-ola", 82),
  ] {
    expect tab.texts(css("#{card} .choices li"))[1] == "Coach {height}"
  }
}

test "the score is a share of the perfect tour, and the rest is split three ways" {
  (nights, percent, earned, heights, practice, lineups) = each(
    (flawless_tour, "100%", "198.45", "0.00", "0.00", "0.00"),
    (mixed_tour, "91%", "180.80", "2.96", "2.49", "12.20"),
    (worn_out_tour, "88%", "175.54", "3.81", "14.36", "4.74"),
  )
  tab = open_tour_results(nights)
  expect tab.texts(css(".percent, .summary b")) == [percent, earned, "198.45"]
  expect tab.texts(css(".score li")) == [
    "Earned {earned}",
    "Lost to your heights {heights}",
    "Lost to practice {practice}",
    "Lost to line-ups {lineups}",
  ]
}

test "a perfect tour's line-ups are beside the player's" {
  tab = open_tour_results(mixed_tour)
  expect tab.texts(css(".lineups tbody tr > *")) == [
    "Night 1", "Eivind, Tuva and Torleiv", "Tuva, Torleiv and Ragna",
    "Night 2", "Tuva, Torleiv and Ragna", "Eivind, Tuva and Torleiv",
    "Night 3", "Eivind, Torleiv and Ragna", "Tuva, Torleiv and Ragna",
  ]
}

test "the table has the nine kicks in order, with the reach lost and the true odds" {
  tab = open_tour_results(mixed_tour)
  cells = ".figures:not(.lineups) tbody tr"
  expect tab.texts(css("{cells} > :nth-child(4)"))
    == ["0.00", "0.75", "0.00", "4.50", "3.00", "0.00", "0.00", "6.75", "3.00"]
  expect tab.texts(css("{cells} > :nth-child(7)"))
    == ["73", "89", "92", "90", "90", "73", "88", "86", "78"]
  expect tab.texts(css("{cells}:nth-child(4) > *"))[..8]
    == ["Tuva", "2", "1", "4.50", "100", "28", "90", "25.20"]
  expect open_tour_results(worn_out_tour).texts(css("{cells}:nth-child(3n + 1) > :nth-child(7)"))
    == ["95", "91", "95"]
}

test "a tour with no practice loses nothing to it, and its table has no column for Perfect" {
  tab = open_tour_results(List.filled(3, night([], [(eivind, 90), (tuva, 90), (torleiv, 90)])))
  expect tab.texts(css(".percent, .score li b")) == ["64%", "128.70", "57.45", "0.00", "12.30"]
  expect tab.texts(css(".figures:not(.lineups) thead th")) == [
    "Dancer", "Night", "Practice kicks", "Reach lost (in)", "Height (in)", "Points for a hit",
    "True odds (%)", "Earned", "Lost to height", "Lost to practice",
  ]
}

// Each night Ola and Ragna have no chance, and Tuva has 99% of 1, 2 and then 4 points.
test "the luck is that of all nine kicks" {
  tab = open_tour_results([73, 74, 76].map(it => night([], [(tuva, it), (ola, 120), (ragna, 120)])))
  expect tab.texts(css(".luck h2")) == ["The three shows won 7 points"]
  expect tab.texts(css(".fortune")) == ["Luck gave you 0.07 more than your heights are worth."]
  expect tab.count(css(".luck .outcome")) == 8
  expect tab.texts(css(".luck [data-points='7'] text")) == ["this tour"]
}
