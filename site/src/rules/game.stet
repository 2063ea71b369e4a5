// A game with one troupe, which is a single evening or a tour of three nights. Each night has
// practice, the choice of heights, and a show. Only this file can read a dancer's talent or luck.
import ./dice { Member, throw_of }
import ./odds { Height, Talent }
import ./practice { Kick, Night, Practice, after_sleep, tour_nights }
import ./troupe { Person, Place, TroupeNumber, count_by_place, troupe_size }
import ./truth { DancerTruth, Performance, is_run_of, performances_in, shows_running }

// On tour, the troupe shares this many practice kicks a night, and this many of them dance.
pub const kicks_a_night = 8
pub const lineup_size = 3

// The last two are only for a tour.
pub type Move =
  | kick(place: Place, height: Height)
  | choose(place: Place, height: Height)
  | perform
  | take_out(place: Place)
  | go_on

// Why a move isn't allowed. Until the show begins it's out of turn to go on, and then all else is.
pub type Refusal =
  | out_of_turn
  | worn_out
  | out_of_kicks
  | lineup_is_full
  | heights_unset
  | not_in_lineup

// The talent and the luck are private, so other files can't read them until the last show gives
// them out.
pub type Dancer {
  pub readonly person: Person,
  pub readonly practice: Practice,
  pub readonly show_height: Height?,
  talent: Talent,
  luck: u64,
  earlier_shows: List<Performance?>,
}
  claim @practice.stamina == @person.stamina
  claim @practice.night() == @earlier_shows.size + 1
  claim is_run_of(@talent, @earlier_shows)
  claim @practice.shows_carried == shows_running(@earlier_shows, @earlier_shows.size)

// `has_show_begun` is about tonight's show, so on tour it turns false again with the next night.
pub type Game {
  pub readonly dancers: List<Dancer>,
  pub readonly is_tour: Bool,
  pub readonly night: Night,
  pub readonly has_show_begun: Bool,
}
  claim @dancers.size == troupe_size
  claim @is_tour or @night == 1
  claim every dancer in @dancers { dancer.practice.night() == @night }
  claim if @has_show_begun and not @is_tour {
    every dancer in @dancers { dancer.is_dancing() }
  }

  // No night of a tour has more than 8 practice kicks, and exactly three dance in its show.
  claim if @is_tour { @dancers.sum(dancer => dancer.practice.kicks.size) <= 8 }
  claim if @is_tour { @dancers.count(dancer => dancer.is_dancing()) <= 3 }
  claim if @is_tour and @has_show_begun { @dancers.count(dancer => dancer.is_dancing()) == 3 }
  claim every earlier in 1..@night { dancing_on(@dancers, earlier) == 3 }

spec fn danced_on(dancer: Dancer, night: Int) -> Bool {
  1 <= night <= dancer.earlier_shows.size and dancer.earlier_shows[night - 1] is not none
}

spec fn dancing_on(dancers: [Dancer], night: Int) -> Int {
  dancers.count(dancer => danced_on(dancer, night))
}

pub fn Game.new(number: TroupeNumber, is_tour: Bool = false) -> Game {
  claim not result.has_show_begun and result.is_tour == is_tour and result.night == 1
  claim every dancer in result.dancers {
    dancer.practice.kicks.is_empty() and not dancer.is_dancing()
  }

  claim every place, member in dice.draw(number) {
    dancer = result.dancers[place]
    dancer.person == member.person and dancer.talent == member.talent and dancer.luck == member.luck
  }

  dancers = dice.draw(number).map(member => Dancer(member))
  Game { dancers, is_tour, night: 1, has_show_begun: false }
}

fn Dancer.new(member: Member) -> Dancer {
  Member { person, talent, luck } = member
  practice = Practice(person.stamina)
  Dancer { person, practice, show_height: none, talent, luck, earlier_shows: [] }
}

// ---- The moves ----

// Returns none if the move is allowed.
pub fn Game.refusal_of(self, move: Move) -> Refusal? {
  // Nobody is told to take a dancer out unless that would make room.
  claim (result == :lineup_is_full)
    == (@is_tour
      and not @has_show_begun
      and @dancers.count(dancer => dancer.is_dancing()) == 3
      and move is :choose(place, _)
      and not @dancers[place].is_dancing())

  match move {
    :go_on => if @has_show_begun and not @is_finished() { none } else { :out_of_turn }
    _ if @has_show_begun => :out_of_turn
    :kick(place, _) if @dancers[place].practice.is_worn_out() => :worn_out
    :kick(_, _) if @is_out_of_kicks() => :out_of_kicks
    :choose(place, _) if not @dancers[place].is_dancing() and @heights_to_set() == 0 =>
      :lineup_is_full
    :perform if @heights_to_set() > 0 => :heights_unset
    :take_out(place) if not @is_tour or not @dancers[place].is_dancing() => :not_in_lineup
    else => none
  }
}

pub fn Game.allows(self, move: Move) -> Bool {
  spec dancing = @dancers.count(dancer => dancer.is_dancing())
  spec kicks_taken = @dancers.sum(dancer => dancer.practice.kicks.size)
  claim if @has_show_begun or move is :go_on {
    result == (move is :go_on and @has_show_begun and @is_tour and @night < 3)
  }

  claim if move is :kick(place, _) and not @has_show_begun {
    practice = @dancers[place].practice
    result == (practice.kick_count() < practice.stamina + 6 and (not @is_tour or kicks_taken < 8))
  }

  claim if move is :choose(place, _) and not @has_show_begun {
    result == (not @is_tour or @dancers[place].is_dancing() or dancing < 3)
  }

  claim if move is :take_out(place) and not @has_show_begun {
    result == (@is_tour and @dancers[place].is_dancing())
  }

  claim if move is :perform and not @has_show_begun {
    result
      == if @is_tour {
        dancing == 3
      } else {
        every dancer in @dancers { dancer.is_dancing() }
      }
  }

  @refusal_of(move) is none
}

// Returns false, and changes nothing, if the move isn't allowed.
pub fn Game.play(edit self, move: Move) -> Bool {
  claim result == old @allows(move)
  claim if not result { identical(self, old self) }
  spec goes_on = result and move is :go_on
  claim if old @has_show_begun and not goes_on { identical(self, old self) }
  claim @has_show_begun == (not goes_on and (old @has_show_begun or (result and move is :perform)))
  claim @is_tour == old @is_tour and @night == old @night + (if goes_on { 1 } else { 0 })
  claim every place, before in old @dancers {
    after = @dancers[place]
    after.person == before.person
      and after.talent == before.talent
      and after.luck == before.luck
      and (goes_on or after.practice.fatigue() >= before.practice.fatigue())
  }

  claim if result and move is :kick(place, height) {
    before = old @dancers[place]
    is_hit = before.hits(height, @show_throw() + before.practice.kicks.size + 1)
    @dancers[place].practice.kicks == before.practice.kicks + [Kick { height, is_hit }]
      and @dancers[place].practice.kicks_carried == before.practice.kicks_carried
      and @dancers[place].practice.shows_carried == before.practice.shows_carried
      and @dancers[place].practice.earlier_nights == before.practice.earlier_nights
      and @dancers[place].show_height == before.show_height
  }

  claim if result and move is :choose(place, height) {
    @dancers[place] == Dancer { ..old @dancers[place], show_height: height }
  }

  claim if result and move is :take_out(place) {
    @dancers[place] == Dancer { ..old @dancers[place], show_height: none }
  }

  claim if move is :kick(place, _) | :choose(place, _) | :take_out(place) {
    every other, dancer in old @dancers { other == place or @dancers[other] == dancer }
  }

  claim if move is :perform { @dancers == old @dancers }

  // A night starts with nobody in and no kicks taken. Those who danced have lost three more inches,
  // and the others are fresh.
  claim if goes_on {
    every place, before in old @dancers {
      after = @dancers[place]
      not after.is_dancing()
        and after.practice.kicks.is_empty()
        and if not before.is_dancing() {
          after.practice.fatigue() == 0
            and after.practice.kick_count() == 0
            and after.practice.shows_carried == 0
        } else {
          after.practice.fatigue() == before.practice.fatigue() + 12
            and after.practice.kick_count() == before.practice.kick_count()
            and after.practice.shows_carried == before.practice.shows_carried + 1
        }
    }
  }

  // The slate is given the kick that the audience saw.
  claim if goes_on {
    every place, before in old @dancers {
      @dancers[place].practice == after_sleep(before.practice, before.show_kick(old @show_throw()))
    }
  }

  // The show is remembered as it was danced, and no other move touches the earlier ones.
  claim every place, before in old @dancers {
    @dancers[place].earlier_shows
      == if goes_on {
        before.earlier_shows + [before.perform(old @show_throw())]
      } else {
        before.earlier_shows
      }
  }

  if not @allows(move) { return false }
  match move {
    :kick(place, height) => {
      throw = dice.next_practice_throw(@is_tour, @dancers[place].practice)
      is_hit = @dancers[place].hits(height, throw)
      @dancers[place].practice.record(Kick { height, is_hit })
    }
    :choose(place, height) => @dancers[place].show_height = height
    :perform => @has_show_begun = true
    :take_out(place) => @dancers[place].show_height = none
    :go_on => {
      throw = @show_throw()
      rested = @dancers.map(dancer => dancer.next_morning(throw))
      proof count_by_place(@dancers, dancer => dancer.is_dancing())
      prove every night in 1..=@night { dancing_on(rested, night) == 3 } by {
        count_by_place(rested, dancer => danced_on(dancer, night))
        count_by_place(@dancers, dancer => danced_on(dancer, night))
      }

      (@dancers, @night, @has_show_begun) = (rested, @night + 1, false)
    }
  }

  true
}

fn Dancer.next_morning(self, show_throw: Int) -> Dancer {
  require @practice.night() < tour_nights

  var practice = @practice
  practice.sleep(@show_kick(show_throw))
  earlier_shows = @earlier_shows + [@perform(show_throw)]
  Dancer { ..self, practice, show_height: none, earlier_shows }
}

// ---- How the game stands ----

// Giving a dancer a height puts them in tonight's show.
pub fn Dancer.is_dancing(self) -> Bool { @show_height is not none }

// Whether no move is left. A show is settled as it begins, so the page may still be playing it out.
pub fn Game.is_finished(self) -> Bool {
  claim result == (@has_show_begun and (not @is_tour or @night == 3))

  @has_show_begun and (not @is_tour or @night == tour_nights)
}

// Returns none unless the troupe shares its practice kicks.
pub fn Game.kicks_left(self) -> Int? {
  if @is_tour {
    kicks_a_night - @dancers.sum(dancer => dancer.practice.kicks.size)
  } else {
    none
  }
}

pub fn Game.is_out_of_kicks(self) -> Bool { @kicks_left() == 0 }

pub fn Game.heights_to_set(self) -> Int {
  needed = if @is_tour { lineup_size } else { troupe_size }
  needed - @dancers.count(dancer => dancer.is_dancing())
}

spec fn places_between(from: Place, to: Place) -> Int {
  if to > from { to - from - 1 } else { to - from - 1 + troupe_size }
}

// Looks along the troupe from the place after `from`, and then round from the start. Returns none
// once the show has all its dancers.
pub fn Game.next_without_height(self, from: Place) -> Place? {
  claim never panics
  claim (result is none)
    == if @is_tour {
      @dancers.count(dancer => dancer.is_dancing()) == 3
    } else {
      @dancers.all(dancer => dancer.is_dancing())
    }

  claim if result is some(place) { not @dancers[place].is_dancing() }
  claim if result is some(place) {
    every other: Place {
      @dancers[other].is_dancing() or places_between(from, place) <= places_between(from, other)
    }
  }

  if @heights_to_set() == 0 { return none }
  for place in from + 1..troupe_size {
    if not @dancers[place].is_dancing() { return place }
  }

  for place in 0..=from {
    if not @dancers[place].is_dancing() { return place }
  }

  none
}

// ---- How a kick goes ----

fn Game.show_throw(self) -> Int { dice.show_throw(@is_tour, @night) }

// A chance of n% wins on just n of the hundred throws.
fn Dancer.hits(self, height: Height, throw: Int) -> Bool {
  spec true_odds = @talent.chance(height, @practice.fatigue())
  claim result == (throw_of(@luck, throw) < true_odds)
  claim if true_odds == 0 { not result }

  throw_of(@luck, throw) < @talent.chance(height, @practice.fatigue())
}

// Returns none for a dancer who sits the show out.
fn Dancer.show_kick(self, throw: Int) -> Kick? {
  height = try @show_height
  Kick { height, is_hit: @hits(height, throw) }
}

fn Dancer.perform(self, show_throw: Int) -> Performance? {
  claim (result is none) == (not @is_dancing())
  claim if result is some(it) {
    it.talent == @talent
      and it.practice == @practice
      and @show_height == it.kick.height
      and it.kick.is_hit == @hits(it.kick.height, show_throw)
  }

  kick = try @show_kick(show_throw)
  Performance { person: @person, talent: @talent, practice: @practice, kick }
}

// ---- What's given out once a show has begun ----

// All that the audience sees of a kick in the show.
pub data Act { place: Place, kick: Kick }

// Returns tonight's show, in the troupe's order. It's empty until the show has begun.
pub fn Game.acts(self) -> List<Act> {
  claim result.size == if not @has_show_begun { 0 } else if @is_tour { 3 } else { 5 }
  claim every act in result {
    dancer = @dancers[act.place]
    dancer.show_height == act.kick.height
      and act.kick.is_hit == dancer.hits(act.kick.height, @show_throw())
  }

  if not @has_show_begun { return [] }
  var acts = List<Act>()
  for place, dancer in @dancers {
    invariant acts.size == @dancers[..place].count(it => it.is_dancing())

    if dancer.show_kick(@show_throw()) is some(kick) { acts.push(Act { place, kick }) }
  }

  acts
}

// This is the only way to get a dancer's talent. It's empty until the game is finished.
pub fn Game.truths(self) -> List<DancerTruth> {
  claim result.size
    == if @has_show_begun and (not @is_tour or @night == 3) { troupe_size } else { 0 }
  claim if @is_tour and not result.is_empty() {
    every night: Night { result.count(truth => truth.danced_on(night)) == 3 }
  }

  claim every place, truth in result {
    dancer = @dancers[place]
    truth.person == dancer.person
      and truth.talent == dancer.talent
      and truth.shows.size == @night
      and truth.shows == dancer.earlier_shows + [dancer.perform(@show_throw())]
  }

  if not @is_finished() { return [] }
  truths = @dancers.map(dancer => {
    shows = dancer.earlier_shows + [dancer.perform(@show_throw())]
    DancerTruth(dancer.person, dancer.talent, dancer.practice, shows)
  })

  proof count_by_place(@dancers, dancer => dancer.is_dancing())
  prove every night: Night {
    if @is_tour { truths.count(truth => truth.danced_on(night)) == 3 }
  } by {
    count_by_place(truths, truth => truth.danced_on(night))
    count_by_place(@dancers, dancer => danced_on(dancer, night))
  }

  truths
}

// Returns an evening's five show kicks or a tour's nine. It's empty until the game is finished.
pub fn Game.performances(self) -> List<Performance> {
  claim never panics
  claim terminates
  claim result == performances_in(@truths())
  claim if not @is_finished() { result.is_empty() }
  claim if @has_show_begun and not @is_tour { result.size == troupe_size }
  claim if not @is_tour {
    every place, performance in result {
      dancer = @dancers[place]
      performance.person == dancer.person
        and performance.talent == dancer.talent
        and performance.practice == dancer.practice
        and dancer.show_height == performance.kick.height
    }
  }

  // The show's kick has the tired dancer's odds, and a throw that no practice kick takes.
  claim if not @is_tour {
    every place, performance in result {
      Performance { talent, practice, kick, .. } = performance
      kick.is_hit
        == (throw_of(@dancers[place].luck, 0) < talent.chance(kick.height, practice.fatigue()))
    }
  }

  truths = @truths()
  if not @is_tour {
    proof truth.one_show_each_keeps_the_order(truths)
  }

  performances_in(truths)
}

// ---- For the proofs in other files. A spec function never runs, so these give nothing away ----

pub spec fn after_move(game: Game, move: Move) -> Game {
  var next = game
  _ = next.play(move)
  next
}

pub spec fn Dancer.hidden_talent(self) -> Talent { @talent }
pub spec fn Dancer.hidden_luck(self) -> u64 { @luck }
pub spec fn Dancer.hidden_shows(self) -> [Performance?] { @earlier_shows }
pub spec fn Dancer.would_hit(self, height: Height, throw: Int) -> Bool { @hits(height, throw) }

pub spec fn Game.performance_at(self, place: Place) -> Performance? {
  @dancers[place].perform(@show_throw())
}
