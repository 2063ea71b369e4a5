import test_tabs { css }
import ../helpers { call_up, kick_at, number, open_tour, open_troupe }
import ../rules/game { Move }
import ../rules/game_helpers { eivind, night, ola, ragna, torleiv, tuva, up_to_show, worn_out_tour }

with test_tabs

const without_tuva = night([], [(eivind, 90), (ola, 80), (ragna, 90)])

test "a dancer who sits a show out is fresh, and her kicks are still on the slate" {
  tab = open_tour(up_to_show([List.filled(8, Move.kick(tuva, 72)) + without_tuva, []]))
  call_up(tab, "Tuva")
  expect tab.texts(css("#kick small, .condition")) == ["2 free kicks left", "Fresh"]
  expect tab.texts(css(".tally h3")) == ["Night 1"]
  expect tab.texts(css(".tally b")) == ["hit 72"; 8] and tab.count(css(".earlier.hit")) == 8
  expect tab.texts(css(".tally small"))
    == ["fresh"; 3].map(it => Text(it))
      + ["¼", "¾", "1½", "2½", "3¾"].map(inches => "{inches} in lost")
  expect tab.count(css(".mark, .in-show, .hint")) == 0
}

test "the slate has each kick under its night, with the reach lost then, and marks the show's" {
  first = List.filled(3, Move.kick(tuva, 72)) + night([], [(tuva, 120), (ola, 80), (ragna, 90)])
  second = night([], [(tuva, 84), (torleiv, 80), (ragna, 90)]) + [:kick(tuva, 120)]
  tab = open_tour(up_to_show([first, second, []]))
  call_up(tab, "Tuva")
  expect tab.texts(css(".reading")) == ["84 in"]
  kick_at(tab, 72)
  expect tab.texts(css(".tally :is(h3, b, small)")) == [
    "Night 1", "hit 72", "fresh", "hit 72", "fresh", "hit 72", "fresh", "Show: missed 120",
    "¼ in lost",
    "Night 2", "missed 120", "3¼ in lost", "Show: hit 84", "3¾ in lost",
    "Night 3", "hit 72", "6¾ in lost",
  ]
  expect tab.texts(css("main > [role=status]")) == ["Tuva hit at 72 inches on kick 5."]

  // Each earlier night is 44 wide from x = 34, and her last four kicks share the rest, up to 392.
  expect tab.attribute(css(".earlier:not(.hit):has(.in-show)"), "transform")
    == "translate(72.5 24) scale(0.6)"
  expect tab.attribute(css(".earlier.hit:has(.in-show)"), "transform")
    == "translate(111 180) scale(0.6)"
  expect tab.attribute(css(".mark"), "transform") == "translate(155.75 232)"
  expect tab.texts(css(".cost")) == ["-¾", "-1", "-1¼", "-1½"]
  expect number(tab, ".next circle", "cx") == 223.25
}

test "a dancer who came worn out has no columns left" {
  tab = open_tour(up_to_show(worn_out_tour))
  call_up(tab, "Tuva")
  expect tab.count(css(".cost, .next circle")) == 0 and tab.count(css(".earlier")) == 10
  expect tab.texts(css(".slate .heading")) == ["too worn out to practice"]
}

test "a single evening's slate has no nights" {
  tab = open_troupe()
  kick_at(tab, 90)
  expect tab.count(css(".tally, .earlier")) == 0
}
