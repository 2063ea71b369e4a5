// The practice screen shows the same for the same kicks, whatever the talents. Troupes 637 and 704
// have the same people in the same order, and each has another reach and temperament in the other.
import test_tabs { BrowserTab, becomes_true, css, open_tab, wait }
import ../helpers { call_up, choose, kick_at, play_moves, set_hat, start_show }
import ../rules/dice
import ../rules/game { Game, Move }
import ../rules/odds { Height }
import ../rules/troupe { Place, TroupeNumber }

const twins: List<TroupeNumber> = [637, 704]

test "the twin troupes differ in every talent, and in nothing that's public" {
  for place, one in dice.draw(twins[0]) {
    other = dice.draw(twins[1])[place]
    expect one.person == other.person and one.talent.temperament != other.talent.temperament
    expect (one.talent.reach - other.talent.reach).abs() >= 4
  }
}

// Returns heights that wear this dancer out, and go the same way in both troupes. They're by turns
// the highest that both hit and the lowest that both miss, so the two had very different odds.
fn trials_for(place: Place) -> List<Height> {
  var evenings = twins.map(number => Game(number)), trials = List<Height>()
  while evenings[0].allows(:kick(place, 72)) {
    hits = odds.all_heights().filter(height => evenings.all(it => would_hit(it, place, height)))
    misses =
      odds.all_heights().filter(height => not evenings.any(it => would_hit(it, place, height)))
    trial = if trials.size % 2 == 0 {
      hits.last() else misses[0]
    } else {
      misses.first() else hits[0]
    }

    for edit evening in evenings { expect evening.play(:kick(place, trial)) }
    trials.push(trial)
  }

  trials
}

fn would_hit(take game: Game, place: Place, height: Height) -> Bool {
  expect game.play(:kick(place, height))
  game.dancers[place].practice.kicks.last()?.is_hit == true
}

fn open_twins(kind: Str = "troupe") -> List<BrowserTab> {
  tabs = twins.map(number => open_tab("/?{kind}={number}", browser: "troupe {number}"))
  for tab in tabs {
    tab.set_frame_rate(4)
    tab.click("Ask the coach")
  }

  tabs
}

// The first two lines are the address and the masthead, which have the troupe's number.
fn words_on(tab: BrowserTab) -> List<Text> { tab.screen().lines()[2..].map(line => Text(line)) }

fn expect_alike(tabs: [BrowserTab]) {
  expect words_on(tabs[0]) == words_on(tabs[1])

  // The show's lamplight is a gradient, which has no place or size.
  shapes = css("main :not(#lamplight, #lamplight *)")
  expect tabs[0].bounding_boxes(shapes) == tabs[1].bounding_boxes(shapes)
}

test "every word and shape is the same for twins, before, during and after each kick"
    with test_tabs {
  set_time_limit(120s)
  place: Place = each(0..5)
  tabs = open_twins()
  for tab in tabs {
    call_up(tab, Game(twins[0]).dancers[place].person.first_name)
  }

  expect_alike(tabs)
  for trial in trials_for(place) {
    for tab in tabs {
      set_hat(tab, trial)
      tab.click(css("#kick"))
    }

    // The dancer is taking off, at the hat, and then back in place.
    for pause in [500ms, 500ms, 2s] {
      wait(pause)
      expect_alike(tabs)
    }
  }

  expect tabs[0].texts(css("#kick strong")) == ["Worn out"]
  expect tabs[0].count(css(".mark.hit")) >= 3 and tabs[0].count(css(".mark:not(.hit)")) >= 3
  for tab in tabs { choose(tab, 90) }
  expect_alike(tabs)
}

// Lists how each element from `path` down is painted.
fn paint_under(tab: BrowserTab, path: Str) -> List<Text> {
  var paint = ["class", "style", "fill", "stroke", "opacity"].filter_map(
    name => tab.attribute(css(path), name).map(value => "{path} {name}={value}")
  )
  for i in 1..=tab.count(css("{path} > *")) {
    paint.append(paint_under(tab, "{path} > :nth-child({i})"))
  }

  paint
}

test "twins are painted alike" with test_tabs {
  set_time_limit(120s)
  tabs = open_twins()
  for tab in tabs {
    for trial in trials_for(0)[..5] { kick_at(tab, trial) }
  }

  paint = paint_under(tabs[0], "main")
  expect paint.any(line => line.contains("class=sweat")) and paint == paint_under(tabs[1], "main")
}

// Returns the highest hat that both twins hit with these moves, or the lowest that both miss.
fn height_alike(tours: [Game], is_hit: Bool, goes: fn(Game, Height) -> Bool) -> Height {
  alike = odds.all_heights().filter(height => tours.all(tour => goes(tour, height) == is_hit))
  (if is_hit { alike.last() } else { alike.first() }) else panic("the twins never kick alike")
}

fn would_hit_in_show(take tour: Game, place: Place, height: Height) -> Bool {
  expect tour.play(:choose(place, height))
  for other in 0..5 {
    if other != place { _ = tour.play(:choose(other, 90)) }
  }

  expect tour.play(:perform)
  tour.acts().any(act => act.place == place and act.kick.is_hit)
}

// Returns a whole tour's moves, in which each kick goes the same way for both twins.
fn moves_alike() -> List<Move> {
  var tours = twins.map(number => Game(number, is_tour: true)), moves = List<Move>()
  for night in 1..=3 {
    for place in night - 1..night + 2 {
      is_hit = place % 2 == 0
      trial = height_alike(tours, not is_hit, (tour, height) => would_hit(tour, place, height))
      for edit tour in tours { expect tour.play(:kick(place, trial)) }
      show = height_alike(tours, is_hit, (tour, height) => would_hit_in_show(tour, place, height))
      for edit tour in tours { expect tour.play(:choose(place, show)) }
      moves.extend([:kick(place, trial), :choose(place, show)])
    }

    for edit tour in tours {
      expect tour.play(:perform) and tour.play(:go_on) == (night < 3)
    }

    if night < 3 { moves.extend([:perform, :go_on]) }
  }

  moves
}

test "every word and shape is the same for twins on tour, until the third show is over"
    with test_tabs {
  set_time_limit(3m)
  tabs = open_twins(kind: "tour")
  for move in moves_alike() {
    for tab in tabs { play_moves(tab, [move]) }
    expect_alike(tabs)
  }

  for tab in tabs { start_show(tab) }
  for _ in 0..3 {
    wait(2800ms)
    expect_alike(tabs)
  }

  expect tabs[0].count(css(".outcome.hit")) == 2 and tabs[0].count(css(".outcome")) == 3
  expect becomes_true(5s, () => tabs.all(tab => tab.count(css(".truth")) == 9))
  expect tabs[0].texts(css(".truth")) != tabs[1].texts(css(".truth"))
}
