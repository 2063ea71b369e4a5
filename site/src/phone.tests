// What fits in the window together, on a phone that's held either way.
import test_tabs { css, wait }
import ./helpers { call_up, choose, choose_for_everyone, diary_text, plant, set_hat, start_show }
import ./phone_helpers { Phone, open_phone, open_phone_on_tour, windows }
import ./rules/game_helpers { mixed_games, mixed_tour, through_show, up_to_show, worn_out_tour }

with test_tabs

test "held sideways, a phone shows the stage and its controls, and stays still for a kick" {
  set_time_limit(120s)
  phone = open_phone(each((844, 390), (667, 375)))
  tab = phone.tab
  phone.scroll_to_stage()
  stage = tab.bounding_box(css(".stage"))
  for height in [72, 120] {
    set_hat(tab, height)
    tab.click(css("#kick"))
    for _ in 0..12 {
      phone.expect_in_sight(".stage, .hat, .dancer, .picker, #kick, #choose")
      expect tab.bounding_box(css(".stage")) == stage
      wait(250ms)
    }
  }

  expect tab.texts(css(".mark")) == ["72", "120"]
}

test "held sideways, a phone opens the show with the whole stage in sight" {
  set_time_limit(120s)
  phone = open_phone(each((844, 390), (667, 375)))
  choose_for_everyone(phone.tab)
  start_show(phone.tab)
  expect phone.tab.is_visible("The show")
  phone.expect_in_sight(".stage")
}

// A stage that fitted by shrinking to a stamp would be no use.
fn Phone.expect_stage_in_sight(self) {
  @expect_in_sight(".stage")
  stage = @tab.bounding_box(css(".stage"))
  expect stage.width >= 0.75 * F64(@width) or stage.height >= 0.6 * F64(@height)
}

// The button that starts the show floats over the page, once everyone has a height.
fn Phone.expect_clear_of_start(self, selector: Str) {
  start = @tab.bounding_box(css("#start"))
  expect not @tab.bounding_boxes(css(selector)).any(box => box.overlaps(start))
}

test "every window has room for the stage and its controls together, with nothing over them" {
  set_time_limit(120s)
  var phone = open_phone(windows[0])
  choose_for_everyone(phone.tab)
  set_hat(phone.tab, 120)  // This gives the buttons their longest words.
  for size in windows {
    phone.resize(size)
    phone.scroll_to_stage()
    phone.expect_stage_in_sight()
    phone.expect_in_sight(".picker > *, #kick, #choose")
    phone.expect_clear_of_start(".stage, .picker > *, #kick, #choose")
    expect not phone.tab.overflows_horizontally(css(".controls, .controls button"))
  }
}

test "every window has the show's whole stage in sight at the top of the page" {
  set_time_limit(120s)
  var phone = open_phone(windows[0])
  phone.tab.visit("/?troupe=88888")  // A long number takes more of the masthead.
  for _ in 0..5 { choose(phone.tab, 90) }
  start_show(phone.tab)
  for size in windows {
    phone.resize(size)
    expect phone.tab.is_visible("The show") and phone.tab.bounding_box(css("h1")).y > 0.0
    phone.expect_stage_in_sight()
  }
}

test "on an upright phone, a suggestion can be taken, kicked and watched with no scrolling" {
  phone = open_phone((390, 800))
  tab = phone.tab
  tab.click("Ask the coach")
  phone.scroll_to_stage()
  stage = tab.bounding_box(css(".stage"))
  for label in ["Hat to 96 for practice", css("#kick")] {
    phone.expect_in_sight(".stage, .suggestions button, #kick")
    tab.click(label)
  }

  wait(3s)
  expect tab.texts(css(".mark")) == ["96"] and tab.bounding_box(css(".stage")) == stage
}

test "every upright window has the suggestions with the stage, and a tall one the slate" {
  set_time_limit(120s)
  var phone = open_phone((390, 800))
  phone.scroll_to_stage()
  phone.expect_in_sight(".stage, .slate")
  phone.tab.click("Ask the coach")
  for (width, height) in windows {
    if width > height { continue }
    phone.resize((width, height))
    phone.scroll_to_stage()
    phone.expect_in_sight(".stage, .suggestions button, #kick")
  }
}

const tour_controls = ".stage, .picker > *, #kick, #choose, .kicks-left"

test "on a tour's third night, a phone has the stage, its controls and the kicks left in sight" {
  set_time_limit(120s)
  phone = open_phone_on_tour(each((844, 390), (390, 800)), up_to_show(mixed_tour))
  tab = phone.tab
  phone.scroll_to_stage()
  stage = tab.bounding_box(css(".stage"))
  expect tab.texts(css(".kicks-left")) == ["2 kicks left"]
  phone.expect_in_sight(tour_controls)
  tab.click(css("#kick"))
  wait(3s)
  phone.expect_in_sight(tour_controls)
  expect tab.texts(css(".kicks-left")) == ["1 kick left"]
    and tab.bounding_box(css(".stage")) == stage
}

test "every window has room for a tour's stage and controls, with nothing over them" {
  set_time_limit(3m)

  // Tuva has lost as much reach as anyone can, and a fourth dancer has the longest words.
  var phone = open_phone_on_tour(windows[0], up_to_show(worn_out_tour))
  call_up(phone.tab, "Eivind")
  set_hat(phone.tab, 120)
  for size in windows {
    phone.resize(size)
    phone.scroll_to_stage()
    phone.expect_stage_in_sight()
    phone.expect_in_sight(tour_controls)
    phone.expect_clear_of_start(tour_controls)
    expect not phone.tab.overflows_horizontally(css(".controls button, [role=tab], .about, .slate"))
    sign = phone.tab.bounding_box(css(".night-sign"))
    expect not sign.overlaps(phone.tab.bounding_box(css(".grip")))
  }
}

test "every window has a tour's show in sight, and nothing overflows in its results" {
  set_time_limit(3m)
  nights = each(2, 3)
  var phone = open_phone_on_tour(windows[0], through_show(mixed_tour[..nights]))
  for size in windows {
    phone.resize(size)
    if nights == 2 { phone.expect_stage_in_sight() }
    expect not phone.tab.overflows_horizontally(css("html, main .panel, .figures > *"))
  }
}

test "every window has the whole summary in sight, and nothing overflows around it" {
  set_time_limit(3m)
  var phone = open_phone(windows[0])
  plant(phone.tab, diary_text(mixed_games))
  phone.tab.click("Your evenings")
  wait(1s)
  for size in windows {
    phone.resize(size)
    phone.expect_in_sight("dialog")
    phone.expect_in_sight(".habit")
    expect phone.tab.bounding_box(css(".habit")).y < phone.tab.bounding_box(css(".history")).y
    expect not phone.tab.overflows_horizontally(css("dialog, .habit"))
  }
}

test "every window has word of unsaved play in sight with the stage, and over no control" {
  set_time_limit(3m)
  var phone = open_phone_on_tour(windows[0], [:choose(0, 90), :choose(1, 90)])
  phone.tab.set_storage_full(true)
  choose(phone.tab, 90)
  for size in windows {
    phone.resize(size)
    phone.scroll_to_stage()
    phone.expect_in_sight("{tour_controls}, .unsaved-sign")
    controls = phone.tab.bounding_boxes(css("button, input, .grip, .night-sign"))
    for warning in phone.tab.bounding_boxes(css(".alert, .unsaved-sign")) {
      expect not controls.any(box => box.overlaps(warning))
    }
  }

  expect phone.tab.count("Dismiss") == 0
}
