// The truth that a finished game gives out, which has one shape for an evening and a tour.
import ./odds { Talent }
import ./practice { Kick, Night, Practice, tour_nights }
import ./troupe { Person }

// One kick in a show, with the dancer as they were when they took it.
pub data Performance { person: Person, talent: Talent, practice: Practice, kick: Kick }

// One dancer's whole game. `shows` has an item for each night, which is none if they sat it out.
pub type DancerTruth {
  pub readonly person: Person,
  pub readonly talent: Talent,
  pub readonly practice: Practice,
  pub readonly shows: List<Performance?>,
}
  claim @shows.size <= tour_nights and is_run_of(@talent, @shows)

// How many shows a dancer has danced without a rest, after this many nights.
pub spec fn shows_running(shows: [Performance?], nights: Int) -> Int {
  if nights < 1 or shows[nights - 1] is none { return 0 }
  if nights < 2 or shows[nights - 2] is none { 1 } else { 2 }
}

// These shows are one dancer's, night by night, and each was paid for.
pub spec fn is_run_of(talent: Talent, shows: [Performance?]) -> Bool {
  every nights, show in shows {
    if show is some(it) {
      it.talent == talent
        and it.practice.night() == nights + 1
        and it.practice.shows_carried == shows_running(shows, nights)
    }
  }
}

pub fn DancerTruth.new(
  person: Person,
  talent: Talent,
  take practice: Practice,
  take shows: List<Performance?>,
) -> DancerTruth {
  proved require shows.size <= tour_nights and is_run_of(talent, shows)

  DancerTruth { person, talent, practice, shows }
}

pub fn DancerTruth.danced_on(self, night: Night) -> Bool { @shows.get(night - 1) is some(some(_)) }

pub fn DancerTruth.performances(self) -> List<Performance> { @shows.filter_map(show => show) }

// Returns the show kicks, with each dancer's together.
pub fn performances_in(truths: [DancerTruth]) -> List<Performance> {
  require truths.size <= 5
  claim never panics
  claim terminates
  claim result.size <= 3 * truths.size

  truths.flat_map(truth => truth.performances())
}

pub proof fn one_show_each_keeps_the_order(truths: [DancerTruth]) {
  require truths.size <= 5
  require every truth in truths { truth.shows.size == 1 and truth.danced_on(1) }
  claim performances_in(truths).size == truths.size
  claim every place, truth in truths { truth.shows[0] == performances_in(truths)[place] }

  if truths.size > 0 {
    last = truths.size - 1
    one_show_each_keeps_the_order(truths[..last])
  }
}
