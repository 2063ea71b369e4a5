const talents: List<Talent> = [
  Talent { reach: 92, temperament: :uneven },
  Talent { reach: 109, temperament: :uneven },
  Talent { reach: 110, temperament: :erratic },
  Talent { reach: 84, temperament: :steady },
  Talent { reach: 98, temperament: :erratic },
]

test "in tour 1, it pays to rest the third best dancer on the second night" {
  (with_ragna, with_eivind) = (lineups[7], lineups[0])
  best = perfect_tour(talents, [lineups[9]; 3])
  expect best.plan == [with_ragna, with_eivind, with_ragna] and best.worth == 19845
}

test "of several perfect tours, the player's own is the one that's named" {
  alike = List.filled(5, talents[0])

  // In each of these, two dancers dance twice running, and nobody three times.
  for played in [[lineups[0], lineups[5], lineups[6]], [lineups[9], lineups[2], lineups[6]]] {
    expect perfect_tour(alike, played).plan == played
  }

  expect perfect_tour(alike, [lineups[0]; 3]).plan != [lineups[0]; 3]
}
