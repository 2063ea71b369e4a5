test "a saved diary brings back each evening as it was played" (moves: List<(Bool, Move)>) {
  var diary = Diary {}, evenings = [Evening(1), Evening(2)]
  for (is_second, move) in moves {
    i = if is_second { 1 } else { 0 }
    expect diary.play(i + 1, move) == evenings[i].play(move)
  }

  restored = json.decode<Diary>(json.encode(diary))
  for i, evening in evenings { expect restored.entry_for(i + 1).evening() == evening }
}

test "a full diary forgets the evening that was left longest ago" {
  var diary = Diary {}
  for troupe in 1..=100 { expect diary.play(troupe, :kick(0, 90)) }
  expect diary.play(1, :kick(0, 91)) and diary.entries.size == 100
  expect diary.play(101, :kick(0, 90)) and diary.entries.size == 100
  expect [1, 2, 3].map(troupe => diary.entry_for(troupe).moves.size) == [2, 0, 1]
}

test "a new troupe is one that hasn't been played" {
  var diary = Diary {}
  for troupe in [2, 99_999, 1] { expect diary.play(troupe, :kick(0, 90)) }
  expect diary.unplayed_troupe(99_999) == 3 and diary.unplayed_troupe(50) == 50
}

// This has each kind of move. The show is refused, since four dancers have no height.
test "the text that the page has saved is still read as the same moves" {
  diary = json.decode<Diary>(
    `{"entries":[{"troupe":7,"moves":[{"kick":[4,96]},{"choose":[0,88]},"perform"]}]}`
  )
  evenings = diary.entries.map(entry => entry.evening())
  expect diary.entries == [Entry { troupe: 7, moves: [:kick(4, 96), :choose(0, 88), :perform] }]
  expect evenings[0].dancers[0].show_height == 88 and not evenings[0].is_over
}
