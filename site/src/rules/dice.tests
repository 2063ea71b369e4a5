import ./troupe { last_troupe }

test "every troupe has five different people" {
  for number in 1..=last_troupe {
    expect Set.of(draw(number).map(member => member.person)).size == 5
  }
}

// The coach starts from this, and so may the player.
test "a dancer's place and name say nothing about their talent" {
  troupes = List.filled_by(3000, i => draw(i + 1))
  members = troupes.flat_map(troupe => troupe)
  firsts = troupes.map(troupe => troupe[0])
  olas = members.filter(member => member.person == :ola)
  for group in [members, firsts, olas] {
    expect (F64(group.sum(member => member.talent.reach)) / F64(group.size)).is_near(96.0, 0.7)
    for temperament in Temperament.all {
      count = group.count(member => member.talent.temperament == temperament)
      expect (F64(count) / F64(group.size)).is_near(0.333, 0.03)
    }
  }
}
