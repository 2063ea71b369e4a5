// What fits in the window together, on a phone that's held either way.
import test_tabs { BoundingBox, BrowserTab, css, open_blank_tab, wait }
import ./helpers { choose_for_everyone, set_hat }

with test_tabs

data Phone { tab: BrowserTab, width: Int, height: Int }

fn open_phone(size: (Int, Int)) -> Phone {
  (width, height) = size
  tab = open_blank_tab()
  tab.add_touch_screen()
  tab.resize(width, height)
  tab.visit("/?troupe=1")
  tab.set_frame_rate(4)
  Phone { tab, width, height }
}

fn Phone.scroll_to_stage(self) {
  @tab.scroll_by(css("main"), 0.0, @tab.bounding_box(css(".stage")).y - 2.0)
}

fn Phone.expect_in_sight(self, selector: Str) {
  for box in @tab.bounding_boxes(css(selector)) {
    expect 0.0 <= box.x and box.x + box.width <= F64(@width)
    expect 0.0 <= box.y and box.y + box.height <= F64(@height)
  }

  expect not @tab.overflows_horizontally(css("html"))
}

test "held sideways, a phone shows the stage and its controls, and stays still for a kick" {
  set_time_limit(120s)
  phone = open_phone(each((844, 390), (667, 375)))
  tab = phone.tab
  phone.scroll_to_stage()
  stage = tab.bounding_box(css(".stage"))
  for height in [72, 120] {
    set_hat(tab, height)
    tab.click(css("#kick"))
    for _ in 0..9 {
      phone.expect_in_sight(".stage, .hat, .dancer, .picker, #kick, #choose")
      expect tab.bounding_box(css(".stage")) == stage
      wait(250ms)
    }
  }

  expect tab.texts(css(".mark")) == ["72", "120"]
}

test "held sideways, a phone opens the show with the whole stage in sight" {
  set_time_limit(120s)
  phone = open_phone(each((844, 390), (667, 375)))
  choose_for_everyone(phone.tab)
  phone.tab.click(css("#start"))
  expect phone.tab.is_visible("The show")
  phone.expect_in_sight(".stage")
}
