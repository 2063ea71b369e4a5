test "an evening is salvaged whatever comes before and after it" (
  before: Text,
  entry: Entry,
  after: Text,
) {
  expect entries_in(before + json.encode(entry) + after).has(entry)
}

test "an evening that was written by hand is salvaged, however it's spelled" {
  by_hand = `{ "note": "a } and a \" and a \\", "moves": [ "perform" ], "troupe": 7 }`
  damage = each(`{"trou`, `{"troupe":1,"moves":[{"kick":[0,9`, `\`, "}}", "Røros")
  expect read_diary(`{"entries":[` + damage + by_hand + "," + damage)
    == Diary { entries: [Entry { troupe: 7, moves: [:perform] }], is_salvaged: true }
}

test "a diary with no evenings is whole, and a text that's no diary is not" {
  expect read_diary(each("\{}", `{"entries":[]}`)) == Diary {}
  expect read_diary(each("", "null", "[]", `{"entries":7}`)) is none
}
