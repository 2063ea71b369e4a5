test "an evening is salvaged whatever comes before and after it" (
  before: Text,
  entry: Entry,
  after: Text,
) {
  expect entries_in(before + json.encode(entry) + after).has(entry)
}

test "an evening that was written by hand is salvaged, however it's spelled" {
  by_hand = `{ "note": "a } and a \" and a \\", "moves": [ "perform" ], "troupe": 7 }`
  damage = each(`{"trou`, `{"troupe":1,"moves":[{"kick":[0,9`, `\`, "}}", "Røros")
  expect read_diary(`{"entries":[` + damage + by_hand + "," + damage)
    == Diary { entries: [Entry { booking: :troupe(7), moves: [:perform] }], is_salvaged: true }
}

test "a diary with no evenings is whole, and a text that's no diary is not" {
  expect read_diary(each("\{}", `{"entries":[]}`)) == Diary {}
  expect read_diary(each("", "null", "[]", `{"entries":7}`)) is none
}

test "no wrong byte turns a tour into a single evening, or costs that troupe its own" {
  tour = `{"tour":1,"moves":[{"choose":[0,88]},{"take_out":0},"perform","go_on"]}`
  evening = Entry { booking: :troupe(1), moves: [:choose(0, 95)] }
  wrong_byte = each("", "x", `"`, `\`, `{`, `}`, "[", "]", ",")
  for at in 0..tour.size {
    damaged = tour[..at] + wrong_byte + tour[at + 1..]
    found = read_diary(`{"entries":[` + damaged + "," + json.encode(evening) + "]}")
      else panic("the evening can be read")
    expect found.entries.last() == evening and found.is_salvaged == (found.entries.size == 1)
    expect found.entries.size == 1 or found.entries[0].booking == :tour(1)
  }
}
