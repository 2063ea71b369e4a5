// How the page writes its numbers.

pub fn feet(height: Int) -> Text {
  if height % 12 == 0 { "{height / 12} ft" } else { "{height / 12} ft {height % 12} in" }
}

expect feet(72) == "6 ft" and feet(95) == "7 ft 11 in"
