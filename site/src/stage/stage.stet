// The whole scene. One unit is an inch, and a height of h inches is at y = -h.
import ../rules/odds { Fatigue, Height, highest_height, lowest_height }
import ../rules/troupe { Person }
import ./barn { Barn }
import ./festivity { Crowd, Fiddler, Nightfall }
import ./figure { Figure, looks_of }
import ./hat { Hat, Holder, Post, Reading }
import ./motion { Leap, contact_time, hat_x }
import ./pose { Pose }

const ceiling = 140.0
const view_height = 148.0

// A dancer who's standing still is at the start of a leap. `children` is laid over the scene.
pub view Stage(
  person: Person,
  fatigue: Fatigue,
  leap: Leap,
  onlookers: [Person],
  is_show: Bool,
  children: view(),
) {
  live height = leap.height
  live hat_pose = leap.hat()
  live verdict = if leap.time >= contact_time { leap.is_hit } else { none }

  <div class="stage">
    <svg
      viewBox="0 {-ceiling} 220 {view_height}"
      role="img"
      aria-label="{person.first_name} in a barn, under a hat that's {@height} inches up"
    >
      <Barn is_night={is_show}/>
      if is_show {
        <Nightfall/>
        <Fiddler time={leap.time}/>
      } else {
        <Bench onlookers={onlookers}/>
      }
      <Post height={@height}/>
      <Holder height={@height}/>
      <Reading height={@height}/>
      <ellipse class="shadow" cx={leap.dancer().x + 1.0} cy="0.4" rx="11" ry="1.6"/>
      <Figure class="dancer" looks={looks_of(person)} pose={leap.dancer()}>
        <Sweat fatigue={fatigue}/>
      </Figure>
      <Hat
        class="hat"
        transform="translate({@hat_pose.x} {-@hat_pose.height}) rotate({@hat_pose.turn})"
        opacity={@hat_pose.opacity}
      />
      if is_show { <Crowd is_cheering={@verdict == true}/> }
      if @verdict is some(is_hit) {
        <text class="verdict" class.hit={is_hit} x={hat_x - 24.0} y={-@height}>
          if is_hit { "Hit!" } else { "Miss" }
        </text>
      }
    </svg>
    children()
  </div>
}

// A dancer sheds one drop as soon as they tire, a second at an inch and a third at three inches.
view Sweat(fatigue: Fatigue) {
  for (from_fatigue, x, y, turn) in [(1, 8, -33, 220), (4, -8, -34, 140), (12, 1, -37, 185)]
      key from_fatigue {
    if fatigue >= from_fatigue {
      <path
        class="sweat"
        d="M0 -2 Q3 2 0 2.2 Q-3 2 0 -2Z"
        transform="translate({x} {y}) rotate({turn})"
      />
    }
  }
}

view Bench(onlookers: [Person]) {
  <g transform="translate(0 -5) scale(0.78)">
    <path class="bench" d="M0 -15 H78 V-12 H74 V0 H71 V-12 H7 V0 H4 V-12 H0Z"/>
    for i, person in onlookers key person {
      <Figure looks={looks_of(person)} pose={Pose { ..pose.seated, x: 66.0 - 19.0 * F64(i) }}/>
    }
  </g>
}

// The hat can be taken by its crown or from just below, even at the ends of its range.
const grip_top = F64(highest_height + 8)
const grip_span = grip_top - F64(lowest_height - 8)

// An unseen area over the hat's range, in which a press or a drag moves the hat.
pub view HatGrip(on.move: Height) {
  var is_held = false

  fn follow(event: PointerEvent) {
    inches = grip_top - grip_span * event.y / event.height
    on.move(inches.round().to_int_clamped(lowest_height, highest_height))
  }

  <div
    class="grip"
    style.top="{100.0 * (ceiling - grip_top) / view_height}%"
    style.height="{100.0 * grip_span / view_height}%"
    on.pointerdown={
      if event.button != 0 { return }
      @is_held = true
      follow(event)
    }
    on.pointermove={if @is_held { follow(event) }}
    on.pointerup={@is_held = false}
    on.pointercancel={@is_held = false}
  ></div>
}
