// A stray tap does nothing that can't be undone. test/quick_clicks.py has longer runs of clicks.
import test_tabs { BoundingBox, css, wait }
import ./helpers { call_up, open_troupe }
import ./phone_helpers { Phone, open_phone, open_phone_on_tour, windows }

with test_tabs

test "a double click chooses for one dancer only" {
  tab = open_troupe()
  tab.double_click(css("#choose"))
  expect tab.count(css(".plan.set")) == 1
}

// Taps whatever is in the middle of this part of the window.
fn Phone.tap_spot(self, spot: BoundingBox) {
  // While a dialog is open, the rest of the window is its backdrop.
  layer = css(if @tab.count(css("dialog")) == 0 { "html" } else { "dialog" })
  corner = @tab.bounding_box(layer)
  (x, y) = (spot.x + spot.width / 2.0, spot.y + spot.height / 2.0)
  @tab.finger_down(layer, x - corner.x, y - corner.y)
  @tab.finger_up()
}

// Returns where it ends up, which is higher if the page can't scroll that far back.
fn Phone.scroll_to_foot(self, selector: Str) -> BoundingBox {
  box = @tab.bounding_box(css(selector))
  @tab.scroll_by(css("main"), 0.0, box.y + box.height + 10.0 - F64(@height))
  @tab.bounding_box(css(selector))
}

fn Phone.has_show_started(self) -> Bool { @tab.count(css(".program")) == 1 }

test "taps that go on after the last height is set don't start the show" {
  set_time_limit(120s)
  phone = open_phone(each((390, 664), (667, 375)))
  (address, taps, heights) = each(("/?tour=1", 5, 3), ("/?troupe=1", 7, 5))
  phone.tab.visit(address)
  spot = phone.scroll_to_foot("#choose")
  for _ in 0..taps {
    phone.tap_spot(spot)
    wait(700ms)
  }

  expect not phone.has_show_started()
  phone.tab.tap("Not yet")
  expect phone.tab.texts(css(".plan"))[..heights] == List.filled(heights, "90 in")
  for target in [css("#start"), "Yes, start"] {
    wait(700ms)
    phone.tab.tap(target)
  }

  expect phone.has_show_started()
}

test "a second tap on the × of a refusal doesn't start the show, or spend a kick" {
  phone = open_phone_on_tour((390, 664), [:choose(0, 90), :choose(1, 90), :choose(2, 90)])
  call_up(phone.tab, "Ola")
  phone.scroll_to_stage()
  phone.tab.tap(css("#choose"))
  wait(1s)
  spot = phone.tab.bounding_box("Dismiss")
  for _ in 0..2 {
    phone.tap_spot(spot)
    wait(600ms)
  }

  expect not phone.has_show_started()
  expect phone.tab.texts(css(".kicks-left")) == ["8 kicks left"]
}

// With the stage's buttons at the foot of the window, a tap that's meant for one asks the question.
test "in every window, the yes that starts the show comes up clear of any control or message" {
  set_time_limit(3m)
  var phone = open_phone_on_tour(windows[0], [:choose(0, 90), :choose(1, 90), :choose(2, 90)])
  call_up(phone.tab, "Ola")
  for size in windows {
    phone.resize(size)
    _ = phone.scroll_to_foot("#choose")
    phone.tab.press("s")
    wait(500ms)
    controls = phone.tab.bounding_boxes(css("button, input, label, .grip, .toast"))
    phone.tab.press_in(css("#start"), "enter")
    wait(500ms)
    phone.expect_in_sight("dialog")
    yes = phone.tab.bounding_box("Yes, start")
    expect not controls.any(box => box.overlaps(yes))
    for label in ["Dismiss", "Not yet"] { phone.tab.click(label) }
  }
}
