import ./game_helpers { mixed_tour, through_show, tour_after }

test "a saved diary brings back each evening as it was played" (moves: List<(Bool, Move)>) {
  var diary = Diary {}, evenings = [Game(1), Game(2)]
  for (is_second, move) in moves {
    i = if is_second { 1 } else { 0 }
    expect (diary.play(:troupe(i + 1), move) is none) == evenings[i].play(move)
  }

  restored = json.decode<Diary>(json.encode(diary))
  for i, evening in evenings { expect restored.entry_for(:troupe(i + 1)).game() == evening }
}

test "a full diary forgets the evening that was left longest ago" {
  var diary = Diary {}
  for troupe in 1..=100 { expect diary.play(:troupe(troupe), :kick(0, 90)) is none }
  expect diary.play(:troupe(1), :kick(0, 91)) is none and diary.entries.size == 100
  expect diary.play(:troupe(101), :kick(0, 90)) is none and diary.entries.size == 100
  expect [1, 2, 3].map(troupe => diary.entry_for(:troupe(troupe)).moves.size) == [2, 0, 1]
}

test "a new troupe is one that hasn't been played" {
  var diary = Diary {}
  for troupe in [2, 99_999, 1] { expect diary.play(:troupe(troupe), :kick(0, 90)) is none }
  expect diary.unplayed_troupe(99_999) == 3 and diary.unplayed_troupe(50) == 50
}

// This has each kind of move. The show is refused, since four dancers have no height.
test "the text that the page has saved is still read as the same moves" {
  diary = json.decode<Diary>(
    `{"entries":[{"troupe":7,"moves":[{"kick":[4,96]},{"choose":[0,88]},"perform"]}]}`
  )
  evenings = diary.entries.map(entry => entry.game())
  expect diary.entries
    == [Entry { booking: :troupe(7), moves: [:kick(4, 96), :choose(0, 88), :perform] }]
  expect evenings[0].dancers[0].show_height == 88 and not evenings[0].has_show_begun
}

test "a tour and its troupe's single evening are saved apart, and each comes back" {
  var diary = Diary {}, played = List<Move>()
  expect diary.play(:troupe(1), :kick(0, 90)) is none
  for move in through_show(mixed_tour) {
    expect diary.unfinished() == some(if played.is_empty() { :troupe(1) } else { :tour(1) })
    expect diary.play(:tour(1), move) is none
    played.push(move)
    diary = json.decode<Diary>(json.encode(diary))
    expect diary.entry_for(:tour(1)).game() == tour_after(played)
  }

  expect diary.entry_for(:troupe(1)).moves == [:kick(0, 90)] and diary.unfinished() is none
}

test "tours and single evenings share the limit of 100, and a new number is neither's" {
  var diary = Diary {}
  for number in 1..=50 {
    expect diary.play(:tour(number), :kick(0, 90)) is none
      and diary.play(:troupe(number), :kick(0, 90)) is none
  }

  expect diary.play(:tour(51), :kick(0, 90)) is none and diary.entries.size == 100
  expect diary.entries[0].booking == :troupe(1) and diary.unplayed_troupe(1) == 52
}

test "a tour is saved under its own name, and a single evening as it always was" {
  text = `{"entries":[{"troupe":7,"moves":[{"kick":[4,96]}]},{"tour":7,"moves":[{"take_out":2},"go_on"]}]}`
  entries = [
    Entry { booking: :troupe(7), moves: [:kick(4, 96)] },
    Entry { booking: :tour(7), moves: [:take_out(2), :go_on] },
  ]
  expect json.encode(Diary { entries }) == text and json.decode<Diary>(text).entries == entries
}
