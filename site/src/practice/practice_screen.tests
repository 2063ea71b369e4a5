import test_tabs { css, role, wait }
import ../helpers { call_up, choose, kick_at, open_troupe, set_hat }

with test_tabs

test "the buttons and the slider move the hat, and stop at the ends of its range" {
  tab = open_troupe()
  tab.click("Raise the hat")
  expect tab.texts(css(".height > *")) == ["91 in", "7 ft 7 in"]
  expect tab.attribute(css(".hat"), "transform") == "translate(124 -91) rotate(0)"
  expect tab.texts(css(".reading")) == ["91 in"]
  set_hat(tab, 120)
  tab.click("Raise the hat")
  expect tab.texts(css(".height > *")) == ["120 in", "10 ft"]
  set_hat(tab, 73)
  for _ in 0..2 { tab.click("Lower the hat") }
  expect tab.texts(css(".height > *")) == ["72 in", "6 ft"]
}

test "the hat follows a drag, and stays where it's let go" {
  tab = open_troupe()
  grip = css(".grip")
  inch = tab.bounding_box(grip).height / 64.0
  tab.point_at(grip, 20.0, 28.0 * inch)
  expect tab.texts(css(".reading")) == ["90 in"]
  tab.pointer_down()
  expect tab.texts(css(".reading")) == ["100 in"]
  tab.point_at(grip, 20.0, 80.0 * inch)
  expect tab.texts(css(".reading")) == ["72 in"]
  tab.point_at(grip, 20.0, 17.2 * inch)
  tab.pointer_up()

  // The brim is drawn where the pointer is.
  hat = tab.bounding_box(css(".hat"))
  expect (hat.y + hat.height).is_near(tab.bounding_box(grip).y + 17.0 * inch, 1.0)
  tab.point_at(grip, 20.0, 40.0 * inch)
  expect tab.texts(css(".reading")) == ["111 in"]
}

test "a kick at a low hat knocks it off, and one at a high hat leaves it" {
  tab = open_troupe()
  set_hat(tab, 72)
  tab.click(css("#kick"))
  wait(500ms)
  expect tab.count(css(".verdict")) == 0
  wait(1100ms)
  expect tab.texts(css(".verdict")) == ["Hit!"]
  expect tab.attribute(css(".hat"), "transform") != "translate(124 -72) rotate(0)"
  wait(1s)
  set_hat(tab, 120)
  tab.click(css("#kick"))
  wait(1600ms)
  expect tab.texts(css(".verdict")) == ["Miss"]
  expect tab.attribute(css(".hat"), "transform") == "translate(124 -120) rotate(0)"
}

test "the slate marks each kick at its height, in its own column" {
  tab = open_troupe()
  call_up(tab, "Tuva")
  for height in [72, 96, 120] { kick_at(tab, height) }
  expect tab.texts(css(".mark.hit")) == ["72", "96"]
  expect tab.texts(css(".mark:not(.hit)")) == ["120"]

  // Tuva has eight columns, 44.75 wide from x = 34, and the heights run from y = 232 up to 24.
  expect tab.attribute(css(".mark", text: "96"), "transform") == "translate(101.125 128)"
  expect tab.attribute(css(".mark", text: "120"), "transform") == "translate(145.875 24)"
  expect tab.attribute(css(".mark", text: "72"), "transform") == "translate(56.375 232)"
  expect tab.attribute(css(".next"), "transform") == "translate(0 24)"
  expect tab.attribute(css(".next circle"), "cx") == "190.625"
  expect tab.count(css("[aria-selected=true] .pips i:not(.tiring)")) == 2
  expect tab.texts(css("main > [role=status]")) == ["Tuva missed at 120 inches on kick 3."]
  expect tab.count(css("[aria-selected=true] .used")) == 3
  call_up(tab, "Ola")
  expect tab.count(css(".mark")) == 0 and tab.count(css("[aria-selected=true] .used")) == 0
}

test "each kick costs what the button and the slate said, until the dancer is worn out" {
  tab = open_troupe()
  call_up(tab, "Tuva")
  expect tab.count(css(".sweat")) == 0
  expect tab.texts(css(".cost")) == ["-¼", "-½", "-¾", "-1", "-1¼", "-1½"]
  for (price, condition) in [
    ("2 free kicks left", "Fresh"),
    ("1 free kick left", "Fresh"),
    ("Costs ¼ in of reach", "Tiring: ¼ in of reach lost"),
    ("Costs ½ in of reach", "Tiring: ¾ in of reach lost"),
    ("Costs ¾ in of reach", "Tiring: 1½ in of reach lost"),
    ("Costs 1 in of reach", "Tiring: 2½ in of reach lost"),
    ("Costs 1¼ in of reach", "Tiring: 3¾ in of reach lost"),
    ("Costs 1½ in of reach", "Worn out: 5¼ in of reach lost"),
  ] {
    expect tab.texts(css("#kick small")) == [price]
    kick_at(tab, 100)
    expect tab.texts(css(".condition")) == [condition]
  }

  expect tab.count(css(".sweat")) == 3
  expect tab.texts(css("#kick strong")) == ["Worn out"] and tab.is_disabled(css("#kick"))
  tab.press_in(css("#kick"), "enter")
  wait(2s)
  expect tab.count(css(".mark")) == 8
}

test "a kick counts once, for the dancer and the height that it began with" {
  tab = open_troupe()
  set_hat(tab, 75)
  tab.click(css("#kick"))
  tab.press_in(css("#kick"), "enter")
  set_hat(tab, 110)
  call_up(tab, "Ola")
  wait(1s)
  expect tab.attribute(css(".stage > svg"), "aria-label")
    == "Eivind in a barn, under a hat that's 75 inches up"
  wait(3s)
  expect tab.count(css(".mark")) == 0
  call_up(tab, "Eivind")
  expect tab.texts(css(".mark")) == ["75"] and tab.texts(css(".reading")) == ["75 in"]
}

test "the stage shows how this kick went, whatever came before it and whoever is called up" {
  tab = open_troupe()
  kick_at(tab, 120)
  for (height, verdict) in [(120, "Miss"), (72, "Hit!")] {
    call_up(tab, "Tuva")
    set_hat(tab, height)
    tab.click(css("#kick"))
    call_up(tab, "Eivind")
    wait(1500ms)
    expect tab.texts(css(".verdict")) == [verdict]
    wait(2s)
  }
}

test "choosing a height calls up the next dancer who has none, and can be changed" {
  tab = open_troupe()
  call_up(tab, "Ragna")
  set_hat(tab, 101)
  expect tab.texts(css("#choose > *")) == ["Use 101 in for the show", "A hit wins 29 points"]
  choose(tab, 101)
  choose(tab, 88)
  expect tab.texts(css("[aria-selected=true] strong")) == ["Tuva"]
  call_up(tab, "Ragna")
  expect tab.texts(css(".reading")) == ["101 in"] and tab.texts(css(".show-line")) == ["show 101"]
  choose(tab, 96)
  expect tab.texts(css("[aria-selected=true] strong")) == ["Tuva"]
  call_up(tab, "Ragna")
  expect tab.attribute(css(".show-line"), "transform") == "translate(0 128)"
  expect tab.texts(css(".plan")) == ["Show: 88 in", "Not set", "Not set", "Not set", "Show: 96 in"]
}

test "with less motion, a still picture shows the shoe at the brim or six inches under it" {
  tab = open_troupe()
  tab.set_reduced_motion(true)
  for (height, verdict, inches_short) in [(80, "Hit!", 0.0), (115, "Miss", 6.0)] {
    set_hat(tab, height)
    tab.click(css("#kick"))
    wait(500ms)
    expect tab.texts(css(".verdict")) == [verdict]
    inch = tab.bounding_box(css(".stage")).width / 220.0
    (hat, shoe) = (tab.bounding_box(css(".hat")), tab.bounding_box(css(".dancer .near .shoe")))
    expect ((shoe.y - hat.y - hat.height) / inch).is_near(inches_short, 1.0)
    wait(1s)
    expect tab.count(css(".verdict")) == 0
  }
}

// The smoke test of `stet test --browser` skips some of these tabs, since it looks for them by name
// and meets another random troupe on the way. This shows that nothing covers them.
test "every dancer's tab can be pressed, in a window of any width" {
  set_time_limit(120s)
  tab = open_troupe()
  tab.resize(each(340, 900, 1280), 640)
  for name in ["Ragna", "Ola", "Torleiv", "Tuva", "Eivind"] {
    // This step runs in Chromium, and fails if anything else is at that point.
    target = role(:tab, "{name} Not set")
    box = tab.bounding_box(target)
    tab.point_at(target, box.width / 2.0, box.height / 2.0)
    tab.click(target)
    expect tab.texts(css("[aria-selected=true] strong")) == [name]
    expect tab.has_text(css(".slate h2"), name)
  }
}

// What comes later in a drawing is painted over what came before.
test "nothing on the stage is drawn over the hat's label, at any height" {
  set_time_limit(120s)
  tab = open_troupe()
  for height in 72..=120 {
    set_hat(tab, height)
    label = tab.bounding_box(css(".reading text"))
    over = tab.bounding_boxes(css(".stage > svg > :is(.reading, :has(.reading)) ~ *"))
    expect not over.any(box => box.overlaps(label))
  }
}
