// The invented dancers, and how a troupe is drawn from them.
import random
import ./odds { Talent, Temperament, longest_reach, shortest_reach }
import ./practice { Stamina }

pub const troupe_size = 5

// A dancer's place in the troupe.
pub type Place = Int where 0 <= it < troupe_size

pub fn all_places() -> List<Place> { List.filled_by(troupe_size, place => place) }

// These spell out a count or a sum over the troupe, so that two can be compared place by place.
pub proof fn count_by_place<T: Exact>(xs: [T], f: fn(T) -> Bool) {
  require xs.size == troupe_size
  claim xs.count(f) == Int(f(xs[0])) + Int(f(xs[1])) + Int(f(xs[2])) + Int(f(xs[3])) + Int(f(xs[4]))

  prove identical(xs, [xs[0], xs[1], xs[2], xs[3], xs[4]])
}

pub proof fn sum_by_place<T: Exact>(xs: [T], f: fn(T) -> Int) {
  require xs.size == troupe_size
  claim xs.sum(f) == f(xs[0]) + f(xs[1]) + f(xs[2]) + f(xs[3]) + f(xs[4])
}

// The same number always brings the same troupe, with the same luck.
pub type TroupeNumber = Int where 1 <= it <= last_troupe
pub const last_troupe = 99_999

// What anyone can know about a dancer. Their talent is drawn afresh for each troupe.
pub table Person | first_name: Str | home: Str      | stamina: Stamina {
  ingrid         | "Ingrid"        | "Hallingdal"   | 4
  torleiv        | "Torleiv"       | "Setesdal"     | 3
  sunniva        | "Sunniva"       | "Voss"         | 5
  aslak          | "Aslak"         | "Telemark"     | 4
  gunvor         | "Gunvor"        | "Valdres"      | 3
  eivind         | "Eivind"        | "Numedal"      | 5
  ragna          | "Ragna"         | "Hardanger"    | 4
  ola            | "Ola"           | "Gudbrandsdal" | 2
  tuva           | "Tuva"          | "Røros"        | 2
  sindre         | "Sindre"        | "Sunnfjord"    | 3
}

// `luck` is the seed of the dice that decide this dancer's kicks.
pub data Member { person: Person, talent: Talent, luck: u64 }

pub fn draw(number: TroupeNumber) -> List<Member> {
  claim result.size == troupe_size
  claim every temperament: Temperament {
    any member in result { member.talent.temperament == temperament }
  }

  var dice = random.new(number)
  people = dice.sample(Person.all, troupe_size)
  var members = List<Member>()
  for place in 0..troupe_size {
    // The first three have one temperament each, and the last two may have any.
    temperament = Temperament.all[if place < 3 { place } else { dice.below(3) }]
    talent = Talent { reach: dice.between(shortest_reach, longest_reach), temperament }
    members.push(Member { person: people[place], talent, luck: dice.next() })
  }

  dice.shuffle(edit members)
  members
}
