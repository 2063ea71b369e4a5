import test_tabs { css, wait }
import ../helpers { call_up, kick_at, number, open_troupe, set_hat }

with test_tabs

test "the coach says the same of dancers who have kicked the same, whatever their talents" {
  tab = open_troupe()
  expect tab.count(css(".opinion")) == 0
  tab.click("Ask the coach")
  for name in ["Tuva", "Ola"] {
    call_up(tab, name)
    kick_at(tab, 120)
    set_hat(tab, 90)
    expect tab.texts(css(".opinion")) == [
      "{name}'s reach, when fresh, is probably 83 to 109 in. At 90 in, I put the chance now at 67%.",
    ]
    expect tab.texts(css(".suggestions button"))
      == ["Hat to 96 for practice", "Hat to 92 for the show"]
  }
}

test "the coach's buttons move the hat, and the advice follows each kick until it's to stop" {
  tab = open_troupe()
  tab.click("Ask the coach")
  call_up(tab, "Ola")
  for height in [96, 89, 85] {
    tab.click("Hat to {height} for practice")
    expect tab.has_text(css(".opinion"), "One more kick is worth the tiring.") == (height == 85)
    tab.click(css("#kick"))
    wait(2s)
  }

  expect tab.texts(css(".mark")) == ["96", "89", "85"]
  expect tab.texts(css(".opinion b")) == ["80 to 86 in", "25%", "I'd stop practicing."]
  expect tab.texts(css(".suggestions button")) == ["Hat to 80 for the show"]
  expect tab.count(css("rect.likely")) == 7

  // The coach's belief is 0.1783 in a reach of 80, which is the most, and 0.1211 in 84.
  expect number(tab, "[data-reach='80']", "height").is_near(45.0, 0.01)
  expect number(tab, "[data-reach='84']", "height").is_near(30.89, 0.01)
}

test "the steps of the game are shown once, until the coach is asked" {
  tab = open_troupe()
  (width, height) = each((1280, 800), (390, 800), (844, 390))
  tab.resize(width, height)
  expect tab.texts(css("ol b")) == ["Try heights.", "Know when to stop.", "Set the show."]
  tab.click("Ask the coach")
  expect tab.count(css("ol b")) == 0
}
