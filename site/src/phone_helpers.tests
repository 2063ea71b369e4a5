// A tab with a touch screen, and the windows that it's tried in.
import test_tabs { BrowserTab, css, open_blank_tab }
import ./helpers { plant, tour_text }
import ./rules/game { Move }

pub data Phone { tab: BrowserTab, width: Int, height: Int }

// Each screen is held both ways, with and without the room that a browser's bars take. The last
// three are small tablets, whose windows are neither narrow nor short.
pub const windows: List<(Int, Int)> = [
  (320, 568), (360, 640), (375, 667), (360, 800), (390, 844), (412, 915), (440, 956),
  (600, 960), (690, 829), (736, 884),
].flat_map(((short, long)) => [
  (short, long),
  (short, long - 120),
  (long, short),
  (long, short - 50),
])

pub fn open_phone(size: (Int, Int)) -> Phone {
  (width, height) = size
  tab = open_blank_tab()
  tab.add_touch_screen()
  tab.resize(width, height)
  tab.visit("/?troupe=1")
  tab.set_frame_rate(4)
  Phone { tab, width, height }
}

pub fn open_phone_on_tour(size: (Int, Int), moves: [Move]) -> Phone {
  phone = open_phone(size)
  plant(phone.tab, tour_text(moves))
  phone.tab.visit("/?tour=1")
  phone
}

pub fn Phone.resize(edit self, size: (Int, Int)) {
  (@width, @height) = size
  @tab.resize(@width, @height)
}

pub fn Phone.scroll_to_stage(self) {
  @tab.scroll_by(css("main"), 0.0, @tab.bounding_box(css(".stage")).y - 2.0)
}

pub fn Phone.expect_in_sight(self, selector: Str) {
  for box in @tab.bounding_boxes(css(selector)) {
    expect 0.0 <= box.x and box.x + box.width <= F64(@width)
    expect 0.0 <= box.y and box.y + box.height <= F64(@height)
  }

  expect not @tab.overflows_horizontally(css("html"))
}
