// The games that the tests of the rules and of the page share, as lists of moves. Troupe 1 and tour
// 1 are Eivind (5 free kicks), Tuva (2), Torleiv (3), Ola (2) and Ragna (4).
import ./diary { Entry }
import ./game { Game, Move }
import ./odds { Height }
import ./troupe { Place, TroupeNumber, all_places }

pub const eivind: Place = 0
pub const tuva: Place = 1
pub const torleiv: Place = 2
pub const ola: Place = 3
pub const ragna: Place = 4

// One night's moves: how many practice kicks each dancer takes, and then the show's heights.
pub fn night(practice: [(Place, Int)], heights: [(Place, Height)]) -> List<Move> {
  practice.flat_map(((place, count)) => List.filled(count, Move.kick(place, 90)))
    + heights.map(((place, height)) => Move.choose(place, height))
}

// A single evening's moves, with its show. The heights are in the troupe's order.
pub fn whole_evening(heights: [Height], practice: [(Place, Int)] = []) -> List<Move> {
  night(practice, all_places().map(place => (place, heights[place]))) + [:perform]
}

// Returns the moves that play out these nights, and stop before the last one's show.
pub fn up_to_show(nights: [List<Move>]) -> List<Move> {
  var moves = List<Move>()
  for i, tonight in nights {
    if i > 0 { moves.extend([:perform, :go_on]) }
    moves.extend(tonight)
  }

  moves
}

// The same, with the last one's show.
pub fn through_show(nights: [List<Move>]) -> List<Move> { up_to_show(nights) + [:perform] }

fn after(take game: Game, moves: [Move]) -> Game {
  for move in moves { expect game.play(move) }
  game
}

pub fn evening_after(moves: [Move], number: TroupeNumber = 1) -> Game { after(Game(number), moves) }

pub fn tour_after(moves: [Move]) -> Game { after(Game(1, is_tour: true), moves) }

// In troupe 1, the dice for the show are 33, 51, 42, 52 and 18, and a kick hits if its odds are
// more. These heights have odds of 73%, 38%, 92%, 92% and 38%, so only Tuva misses.
pub const mixed_heights: List<Height> = [90, 110, 100, 82, 100]

// Tuva hits twice and misses twice, which costs her ¾ of an inch. Nobody else practices.
pub const mixed_evening: List<Move> =
  [96, 104, 112, 108].map(height => Move.kick(tuva, height)) + whole_evening(mixed_heights)

pub const flawless_tour: List<List<Move>> = [
  night([], [(tuva, 103), (torleiv, 102), (ragna, 92)]),
  night([], [(eivind, 88), (tuva, 101), (torleiv, 100)]),
  night([], [(tuva, 98), (torleiv, 98), (ragna, 92)]),
]

pub const mixed_tour: List<List<Move>> = [
  night([(eivind, 2), (tuva, 4), (ola, 2)], [(eivind, 90), (tuva, 104), (torleiv, 100)]),
  night([(tuva, 1), (torleiv, 3), (ragna, 4)], [(tuva, 100), (torleiv, 98), (ragna, 94)]),
  night([(eivind, 4), (torleiv, 2)], [(eivind, 88), (torleiv, 96), (ragna, 90)]),
]

pub const worn_out_tour: List<List<Move>> = [
  night([(tuva, 8)], [(tuva, 98), (torleiv, 100), (ragna, 92)]),
  night([], [(tuva, 96), (torleiv, 100), (ragna, 92)]),
  night([], [(tuva, 92), (torleiv, 100), (ragna, 92)]),
]

pub const mixed_games: List<Entry> = [
  Entry { booking: :troupe(1), moves: mixed_evening },
  Entry { booking: :tour(1), moves: through_show(mixed_tour) },
]
