// How the page writes its numbers.

pub fn feet(height: Int) -> Text {
  if height % 12 == 0 { "{height / 12} ft" } else { "{height / 12} ft {height % 12} in" }
}

expect feet(72) == "6 ft" and feet(95) == "7 ft 11 in"

// Writes a number of quarters as a mixed fraction.
pub fn quarters(count: Size) -> Text {
  fraction = ["", "¼", "½", "¾"][count % 4]
  if 0 < count < 4 { fraction } else { "{count / 4}{fraction}" }
}

expect [0, 1, 3, 4, 10].map(count => quarters(count)) == ["0", "¼", "¾", "1", "2½"]
