// The proof that a game tells nothing of its talents but hits and misses. Nothing here runs.
import ./game { Game, Move, after_move }
import ./troupe { Place }

// Two games that differ in nothing but the dancers' talents and luck.
spec fn look_alike(a: Game, b: Game) -> Bool {
  a.has_show_begun == b.has_show_begun and a.is_tour == b.is_tour and every place: Place {
    (one, other) = (a.dancers[place], b.dancers[place])
    one.person == other.person
      and one.practice == other.practice
      and one.show_height == other.show_height
  }
}

spec fn shows_go_alike(a: Game, b: Game) -> Bool {
  every place: Place {
    a.performance_at(place)?.kick == b.performance_at(place)?.kick
  }
}

// The game's answers before the last show are the same whatever the talents are, and all that a
// move adds to them is whether a kick hit.
pub proof fn practice_shows_only_hits_and_misses(a: Game, b: Game, move: Move, from: Place) {
  require look_alike(a, b) and not a.is_finished()
  claim a.allows(move) == b.allows(move) and a.refusal_of(move) == b.refusal_of(move)
  claim a.next_without_height(from) == b.next_without_height(from)
  claim a.performances() == b.performances() and a.truths() == b.truths()
  claim a.kicks_left() == b.kicks_left() and a.heights_to_set() == b.heights_to_set()

  spec next_a = after_move(a, move)
  spec next_b = after_move(b, move)
  claim look_alike(next_a, next_b)
    or (move is :kick(place, _)
      and next_a.dancers[place].practice.kicks.last()?.is_hit
        != next_b.dancers[place].practice.kicks.last()?.is_hit)
    or (move is :go_on and not shows_go_alike(a, b))

  prove if move is :go_on and a.has_show_begun and shows_go_alike(a, b) {
    every place: Place {
      next_a.dancers[place].practice == next_b.dancers[place].practice
    }
  }
}
