// What anyone can know about a troupe: its number, its places, and the people who may be in it.
import ./practice { Stamina }

pub const troupe_size = 5

// A dancer's place in the troupe.
pub type Place = Int where 0 <= it < troupe_size

pub fn all_places() -> List<Place> { List.filled_by(troupe_size, place => place) }

// These spell out a count or a sum over the troupe, so that two can be compared place by place.
pub proof fn count_by_place<T: Exact>(xs: [T], f: fn(T) -> Bool) {
  require xs.size == troupe_size
  claim xs.count(f) == Int(f(xs[0])) + Int(f(xs[1])) + Int(f(xs[2])) + Int(f(xs[3])) + Int(f(xs[4]))
}

pub proof fn sum_by_place<T: Exact>(xs: [T], f: fn(T) -> Int) {
  require xs.size == troupe_size
  claim xs.sum(f) == f(xs[0]) + f(xs[1]) + f(xs[2]) + f(xs[3]) + f(xs[4])
}

// The same number always brings the same troupe, with the same luck.
pub type TroupeNumber = Int where 1 <= it <= last_troupe
pub const last_troupe = 99_999

// What anyone can know about a dancer. Their talent is drawn afresh for each troupe.
pub table Person | first_name: Str | home: Str      | stamina: Stamina {
  ingrid         | "Ingrid"        | "Hallingdal"   | 4
  torleiv        | "Torleiv"       | "Setesdal"     | 3
  sunniva        | "Sunniva"       | "Voss"         | 5
  aslak          | "Aslak"         | "Telemark"     | 4
  gunvor         | "Gunvor"        | "Valdres"      | 3
  eivind         | "Eivind"        | "Numedal"      | 5
  ragna          | "Ragna"         | "Hardanger"    | 4
  ola            | "Ola"           | "Gudbrandsdal" | 2
  tuva           | "Tuva"          | "Røros"        | 2
  sindre         | "Sindre"        | "Sunnfjord"    | 3
}
