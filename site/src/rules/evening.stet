// An evening with one troupe: the practice, the choice of heights, and the show.
import random
import ./odds { Height, Talent }
import ./practice { Kick, Practice }
import ./troupe { Member, Person, Place, TroupeNumber, troupe_size }

// The talent and the luck are private, so other files can't read them until the show gives them
// out.
pub type Dancer {
  pub readonly person: Person,
  pub readonly practice: Practice,
  pub readonly show_height: Height?,
  talent: Talent,
  luck: u64,
}
  claim @practice.stamina == @person.stamina

pub type Evening { pub readonly dancers: List<Dancer>, pub readonly is_over: Bool }
  claim @dancers.size == troupe_size
  claim if @is_over {
    every dancer in @dancers { dancer.show_height is not none }
  }

pub type Move = kick(place: Place, height: Height) | choose(place: Place, height: Height) | perform

// The whole truth about a dancer's part in the show.
pub data Performance {
  person: Person,
  talent: Talent,
  practice: Practice,
  height: Height,
  is_hit: Bool,
}

// Practice kicks take the throws of the dice from 1 on, so practice can't change the show's luck.
const show_throw = 0

fn Dancer.new(member: Member) -> Dancer {
  Member { person, talent, luck } = member
  Dancer { person, practice: Practice(person.stamina), show_height: none, talent, luck }
}

// Each throw is fixed by the troupe's number, so loading the page again doesn't give a second try.
fn throw_of(luck: u64, number: Int) -> Int {
  claim 0 <= result < 100

  var dice = random.stream(luck, number)
  dice.below(100)
}

// A chance of n% wins on just n of the hundred throws.
fn Dancer.hits(self, height: Height, throw: Int) -> Bool {
  spec true_odds = @talent.chance(height, @practice.fatigue())
  claim result == (throw_of(@luck, throw) < true_odds)
  claim if true_odds == 0 { not result }

  throw_of(@luck, throw) < @talent.chance(height, @practice.fatigue())
}

pub proof fn a_kick_that_hits_would_hit_a_lower_hat(
  dancer: Dancer,
  low: Height,
  high: Height,
  throw: Int,
) {
  claim if low <= high and dancer.hits(high, throw) { dancer.hits(low, throw) }

  odds.raising_the_hat_never_helps(dancer.talent, low, high, dancer.practice.fatigue())
}

pub fn Evening.new(number: TroupeNumber) -> Evening {
  claim not result.is_over
  claim every dancer in result.dancers {
    dancer.practice.kicks.is_empty() and dancer.show_height is none
  }

  claim every place, member in troupe.draw(number) {
    dancer = result.dancers[place]
    dancer.person == member.person and dancer.talent == member.talent and dancer.luck == member.luck
  }

  Evening { dancers: troupe.draw(number).map(member => Dancer(member)), is_over: false }
}

pub fn Evening.allows(self, move: Move) -> Bool {
  claim if @is_over { not result }
  claim if move is :kick(place, _) and not @is_over {
    result == (@dancers[place].practice.kick_count() < @dancers[place].practice.stamina + 6)
  }

  claim if move is :choose(_, _) and not @is_over { result }
  claim if move is :perform and not @is_over {
    result == (every dancer in @dancers { dancer.show_height is not none })
  }

  not @is_over and match move {
    :kick(place, _) => not @dancers[place].practice.is_worn_out()
    :choose(_, _) => true
    :perform => @dancers.all(dancer => dancer.show_height is not none)
  }
}

spec fn places_between(from: Place, to: Place) -> Int {
  if to > from { to - from - 1 } else { to - from - 1 + troupe_size }
}

// Looks along the troupe from the place after `from`, and then round from the start.
pub fn Evening.next_without_height(self, from: Place) -> Place? {
  claim never panics
  claim (result is none) == @dancers.all(dancer => dancer.show_height is not none)
  claim if result is some(place) { @dancers[place].show_height is none }
  claim if result is some(place) {
    every other: Place {
      @dancers[other].show_height is not none
        or places_between(from, place) <= places_between(from, other)
    }
  }

  for place in from + 1..troupe_size {
    if @dancers[place].show_height is none { return place }
  }

  for place in 0..=from {
    if @dancers[place].show_height is none { return place }
  }

  none
}

// Returns false, and changes nothing, if the move isn't allowed.
pub fn Evening.play(edit self, move: Move) -> Bool {
  claim result == old @allows(move)
  claim if not result { identical(self, old self) }
  claim if old @is_over { identical(self, old self) }
  claim @is_over == (old @is_over or (result and move is :perform))
  claim every place, before in old @dancers {
    after = @dancers[place]
    after.person == before.person
      and after.talent == before.talent
      and after.luck == before.luck
      and after.practice.fatigue() >= before.practice.fatigue()
  }

  claim if result and move is :kick(place, height) {
    before = old @dancers[place]
    is_hit = before.hits(height, before.practice.kicks.size + 1)
    @dancers[place].practice.kicks == before.practice.kicks + [Kick { height, is_hit }]
      and @dancers[place].show_height == before.show_height
  }

  claim if result and move is :choose(place, height) {
    @dancers[place] == Dancer { ..old @dancers[place], show_height: height }
  }

  claim if move is :kick(place, _) | :choose(place, _) {
    every other, dancer in old @dancers { other == place or @dancers[other] == dancer }
  }

  claim if move is :perform { @dancers == old @dancers }

  if not @allows(move) { return false }
  match move {
    :kick(place, height) => {
      edit dancer = @dancers[place]
      is_hit = dancer.hits(height, dancer.practice.kicks.size + 1)
      dancer.practice.record(Kick { height, is_hit })
    }
    :choose(place, height) => @dancers[place].show_height = height
    :perform => @is_over = true
  }

  true
}

pub spec fn after_move(evening: Evening, move: Move) -> Evening {
  var next = evening
  _ = next.play(move)
  next
}

// Two evenings that differ in nothing but the dancers' talents and luck.
spec fn look_alike(a: Evening, b: Evening) -> Bool {
  a.is_over == b.is_over and every place: Place {
    (one, other) = (a.dancers[place], b.dancers[place])
    one.person == other.person
      and one.practice == other.practice
      and one.show_height == other.show_height
  }
}

// The evening's answers before the show are the same whatever the talents are, and all that a move
// adds to them is whether a kick hit.
pub proof fn practice_shows_only_hits_and_misses(a: Evening, b: Evening, move: Move, from: Place) {
  require look_alike(a, b) and not a.is_over
  claim a.allows(move) == b.allows(move)
  claim a.next_without_height(from) == b.next_without_height(from)
  claim a.performances() == b.performances()

  spec next_a = after_move(a, move)
  spec next_b = after_move(b, move)
  claim look_alike(next_a, next_b)
    or (move is :kick(place, _)
      and next_a.dancers[place].practice.kicks.last()?.is_hit
        != next_b.dancers[place].practice.kicks.last()?.is_hit)
}

// This is the only way to get a dancer's talent from an evening. It's empty before the show.
pub fn Evening.performances(self) -> List<Performance> {
  claim result.size == if @is_over { troupe_size } else { 0 }
  claim every place, performance in result {
    dancer = @dancers[place]
    performance.person == dancer.person
      and performance.talent == dancer.talent
      and performance.practice == dancer.practice
      and dancer.show_height == performance.height
  }

  // The show's kick has the tired dancer's odds, and a throw that no practice kick takes.
  claim every place, performance in result {
    tired_odds = performance.talent.chance(performance.height, performance.practice.fatigue())
    performance.is_hit == (throw_of(@dancers[place].luck, 0) < tired_odds)
  }

  if not @is_over { return [] }
  @dancers.map(dancer => dancer.perform())
}

fn Dancer.perform(self) -> Performance {
  height = @show_height else panic("the show began before every height was chosen")
  is_hit = @hits(height, show_throw)
  Performance { person: @person, talent: @talent, practice: @practice, height, is_hit }
}

// Nobody can fish for a luckier show. With other practice, the same height lands whenever it would
// have landed for a dancer who was at least as tired.
pub proof fn practice_never_rethrows_the_show(rested: Evening, tired: Evening, place: Place) {
  spec a = rested.dancers[place]
  spec b = tired.dancers[place]

  require rested.is_over and tired.is_over
  require a.talent == b.talent and a.luck == b.luck and a.show_height == b.show_height
  require a.practice.fatigue() <= b.practice.fatigue()

  claim if tired.performances()[place].is_hit { rested.performances()[place].is_hit }

  height = tired.performances()[place].height
  odds.tiring_never_helps(a.talent, height, a.practice.fatigue(), b.practice.fatigue())
}
