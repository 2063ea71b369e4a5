// All that a troupe's number decides: who is in it, their talents, and every throw of the dice.
// By package.stet, only game.stet may ask.
import random
import ./odds { Talent, Temperament, longest_reach, shortest_reach }
import ./practice { Night, Practice }
import ./troupe { Person, TroupeNumber, troupe_size }

// `luck` is the seed of the dice that decide this dancer's kicks.
pub data Member { person: Person, talent: Talent, luck: u64 }

pub fn draw(number: TroupeNumber) -> List<Member> {
  claim result.size == troupe_size
  claim every temperament: Temperament {
    any member in result { member.talent.temperament == temperament }
  }

  var dice = random.new(number)
  people = dice.sample(Person.all, troupe_size)
  var members = List<Member>()
  for place in 0..troupe_size {
    // The first three have one temperament each, and the last two may have any.
    temperament = Temperament.all[if place < 3 { place } else { dice.below(3) }]
    talent = Talent { reach: dice.between(shortest_reach, longest_reach), temperament }
    members.push(Member { person: people[place], talent, luck: dice.next() })
  }

  dice.shuffle(edit members)
  members
}

// Each throw is fixed by the troupe's number, so loading the page again doesn't give a second try.
pub fn throw_of(luck: u64, number: Int) -> Int {
  claim 0 <= result < 100

  var dice = random.stream(luck, number)
  dice.below(100)
}

// Each night has a hundred throws to itself. The show takes the first and practice kicks take the
// rest in turn, so practice can't change the show's luck. These two return a throw's number.
pub fn show_throw(is_tour: Bool, night: Night) -> Int {
  if is_tour { 100 * night } else { 0 }
}

pub fn next_practice_throw(is_tour: Bool, practice: Practice) -> Int {
  spec for_show = show_throw(is_tour, practice.night())
  claim for_show < result < for_show + 100

  show_throw(is_tour, practice.night()) + practice.kicks.size + 1
}
