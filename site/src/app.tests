import test_tabs { css, open_tab, wait }

with test_tabs

test "the buttons and the slider move the hat, and stop at the ends of its range" {
  tab = open_tab("/")
  tab.click("Raise the hat")
  expect tab.texts(css(".height > *")) == ["91 in", "7 ft 7 in · 19 points"]
  expect tab.attribute(css(".hat"), "transform") == "translate(124 -91) rotate(0)"
  expect tab.texts(css(".reading")) == ["91 in"]
  tab.type("Height of the hat in inches", "120")
  tab.click("Raise the hat")
  expect tab.texts(css(".height > *")) == ["120 in", "10 ft · 48 points"]
  tab.type("Height of the hat in inches", "73")
  for _ in 0..2 { tab.click("Lower the hat") }
  expect tab.texts(css(".height > *")) == ["72 in", "6 ft · 0 points"]
}

test "the hat follows a drag, and stays where it's let go" {
  tab = open_tab("/")
  grip = css(".grip")
  inch = tab.bounding_box(grip).height / 64.0
  tab.point_at(grip, 20.0, 28.0 * inch)
  expect tab.texts(css(".reading")) == ["90 in"]
  tab.pointer_down()
  expect tab.texts(css(".reading")) == ["100 in"]
  tab.point_at(grip, 20.0, 80.0 * inch)
  expect tab.texts(css(".reading")) == ["72 in"]
  tab.point_at(grip, 20.0, 17.2 * inch)
  tab.pointer_up()

  // The brim is drawn where the pointer is.
  hat = tab.bounding_box(css(".hat"))
  expect (hat.y + hat.height).is_near(tab.bounding_box(grip).y + 17.0 * inch, 1.0)
  tab.point_at(grip, 20.0, 40.0 * inch)
  expect tab.texts(css(".reading")) == ["111 in"]
}

test "a kick at a low hat knocks it off, and one at a high hat leaves it" {
  tab = open_tab("/")
  tab.type("Height of the hat in inches", "72")
  tab.click(css("#kick"))
  wait(500ms)
  expect tab.count(css(".verdict")) == 0
  wait(1100ms)
  expect tab.texts(css(".verdict")) == ["Hit!"]
  expect tab.attribute(css(".hat"), "transform") != "translate(124 -72) rotate(0)"
  wait(1s)
  tab.type("Height of the hat in inches", "120")
  tab.click(css("#kick"))
  wait(1600ms)
  expect tab.texts(css(".verdict")) == ["Miss"]
  expect tab.attribute(css(".hat"), "transform") == "translate(124 -120) rotate(0)"
}
