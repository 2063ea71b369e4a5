import test_tabs { css }
import ./helpers { open_troupe }
import ./rules/practice { fatigue_after }
import ./rules/score { best_height }

test "the help says that a hat under the reach usually pays, and the odds agree" with test_tabs {
  // For each talent at each stage of tiring, how many quarters of an inch under it's best to go.
  var margins = List<Int>()
  for reach in shortest_reach..=longest_reach {
    for temperament in Temperament.all {
      for kicks in 2..=2 + tiring_kicks {
        fatigue = fatigue_after(2, kicks)
        margins.push(4 * reach - fatigue - 4 * best_height(Talent { reach, temperament }, fatigue))
      }
    }
  }

  expect margins.size == 693 and margins.count(margin => margin <= 0) == 17
  expect best_height(Talent { reach: 80, temperament: :erratic }, 0) == 80

  tab = open_troupe()
  tab.click("How to play")
  expect tab.has_text(css("dialog"), "So it usually pays to set the hat a little under the reach")
}

test "the help explains a tour" with test_tabs {
  tab = open_troupe()
  tab.click("How to play")
  expect tab.texts(css("dialog h3")).has("On tour")
  expect tab.texts(css("dialog p b"))[2..]
    == ["8 practice kicks a night", "Exactly three dance", "3 inches of reach", "perfect tour"]
}

test "the help mentions the summary, and that a tour's kicks wait" with test_tabs {
  tab = open_troupe()
  tab.click("How to play")
  expect tab.has_text(css("dialog"), "“Your evenings” begins with a summary")
  expect tab.has_text(css("dialog"), "A tour's kicks count only once its third show is over")
}
