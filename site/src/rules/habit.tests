import ./game_helpers {
  evening_after, mixed_evening, mixed_tour, through_show, torleiv, tour_after, tuva, up_to_show,
  whole_evening,
}
import ./odds { Height }
import ./troupe { Place, TroupeNumber }

fn danced(heights: [Height], practice: [(Place, Int)] = [], number: TroupeNumber = 1) -> Game {
  evening_after(whole_evening(heights, practice: practice), number: number)
}

// Returns the kicks, those too high, too low and just right, and the average in tenths.
fn figures(games: [Game]) -> List<Int> {
  it = habit_over(games) else return []
  [it.kicks, it.too_high, it.too_low, it.just_right, it.average_tenths]
}

test "an evening's and a tour's show kicks are counted together, hit or miss" {
  evening = evening_after(mixed_evening)
  tour = tour_after(through_show(mixed_tour))
  expect inches_off(evening) == [2, 7, -2, 0, 8]
  expect figures([evening]) == [5, 3, 1, 1, 30]
  expect figures([tour]) == [9, 4, 3, 2, 1]
  expect figures([evening, Game(2), tour]) == [14, 7, 4, 3, 11]
}

test "there's nothing to count before an evening's show, or a tour's third" {
  expect habit_over([]) is none and habit_over([Game(1)]) is none
  moves = up_to_show(mixed_tour)
  for count in 0..=moves.size { expect habit_over([tour_after(moves[..count])]) is none }
}

test "a height that's worth as much as the best is just right" {
  evening = danced([88, 103, each(101, 102), 82, 92], practice: [(torleiv, 4)])
  expect figures([evening]) == [5, 0, 0, 5, 0]
}

test "too low cancels too high" {
  expect figures([danced([90, 101, 102, 82, 92])]) == [5, 1, 1, 3, 0]
}

test "a kick is measured from the best height for the dancer as tired as they were" {
  expect figures([danced([88, 103, 102, 82, 92], practice: [(tuva, 8)])]) == [5, 1, 0, 4, 10]
}

test "an average of 1.05 inches too low rounds away from zero" {
  evenings = [1, 2, 3, 4].map(number => danced([90; 5], number: number))
  expect evenings.sum(evening => inches_off(evening).sum()) == -21
  expect figures(evenings) == [20, 9, 10, 1, -11]
  expect figures(evenings[..3]) == [15, 7, 7, 1, -7]
}
