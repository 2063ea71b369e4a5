fn chances_around(reach: Reach, temperament: Temperament) -> List<Percent> {
  [-8, -2, 0, 2, 8].map(offset => Talent { reach, temperament }.chance(reach + offset, 0))
}

test "a steady dancer's chance falls off a cliff, and an erratic one's down a slope" {
  expect chances_around(96, :steady) == [99, 92, 50, 8, 0]
  expect chances_around(96, :uneven) == [98, 73, 50, 27, 2]
  expect chances_around(96, :erratic) == [88, 62, 50, 38, 12]
}

test "tiring by an inch is the same as raising the hat by one" (talent: Talent, height: Height) {
  higher = Height.of(height + 1) else return
  expect talent.chance(height, 4) == talent.chance(higher, 0)
}

test "a quarter of an inch makes a difference" {
  expect Talent { reach: 90, temperament: :steady }.chance(90, 1) == 42
  expect Talent { reach: 90, temperament: :erratic }.chance(90, 1) == 48
}

test "every chance is the one that README.md's formula gives" {
  for (temperament, s) in [(Temperament.steady, 5.0), (:uneven, 2.0), (:erratic, 1.0)] {
    for reach in 80..=112 {
      for height in 72..=120 {
        for fatigue in 0..=45 {
          d = F64(height) - (F64(reach) - F64(fatigue) / 4.0)
          stated = min((100.0 / (1.0 + (s * d / 4.0).exp())).round(), 99.0)
          expect F64(Talent { reach, temperament }.chance(height, fatigue)) == stated
        }
      }
    }
  }
}
