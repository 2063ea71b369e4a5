// The whole scene. One unit is an inch, and a height of h inches is at y = -h.
import ../rules/odds { Height, highest_height, lowest_height }
import ../rules/troupe { Person }
import ./barn { Barn }
import ./figure { Figure, looks_of }
import ./hat { Hat, Holder, Post, hat_x }
import ./pose { Pose }

const ceiling = 140.0
const view_height = 148.0

// `children` is laid over the scene.
pub view Stage(person: Person, height: Height, children: view()) {
  <div class="stage">
    <svg
      viewBox="0 {-ceiling} 220 {view_height}"
      role="img"
      aria-label="{person.first_name} in a barn, under a hat that's {height} inches up"
    >
      <Barn/>
      <Post height={height}/>
      <Holder height={height}/>
      <Hat class="hat" transform="translate({hat_x} {-height})"/>
      <Figure class="dancer" looks={looks_of(person)} pose={Pose { x: 78.0 }}/>
    </svg>
    children()
  </div>
}

// The hat can be taken by its crown or from just below, even at the ends of its range.
const grip_top = F64(highest_height + 8)
const grip_span = grip_top - F64(lowest_height - 8)

// An unseen area over the hat's range, in which a press or a drag moves the hat.
pub view HatGrip(on.move: Height) {
  var is_held = false

  fn follow(event: PointerEvent) {
    inches = grip_top - grip_span * event.y / event.height
    on.move(inches.round().to_int_clamped(lowest_height, highest_height))
  }

  <div
    class="grip"
    style.top="{100.0 * (ceiling - grip_top) / view_height}%"
    style.height="{100.0 * grip_span / view_height}%"
    on.pointerdown={
      if event.button != 0 { return }
      @is_held = true
      follow(event)
    }
    on.pointermove={if @is_held { follow(event) }}
    on.pointerup={@is_held = false}
    on.pointercancel={@is_held = false}
  ></div>
}
