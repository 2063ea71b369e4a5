// A person in a bunad, drawn from the side. One unit is an inch, and the floor is at y = 0.
// Everyone is the same size, so that a figure gives nothing away about its reach.
import ../rules/troupe { Person }
import ./pose { Limb, Pose, shin_length, shoulder_above_hip, thigh_length }

pub type Hairdo = cropped | bearded | braided

pub data Looks { vest: Literal, hair: Literal, skin: Literal, hairdo: Hairdo }

pub table looks_of(person: Person) -> Looks {
  :ingrid  => Looks { vest: "#b3262e", hair: "#e9c15c", skin: "#f6d0b1", hairdo: :braided }
  :torleiv => Looks { vest: "#2c6e4f", hair: "#b5562a", skin: "#f2c4a0", hairdo: :bearded }
  :sunniva => Looks { vest: "#27589c", hair: "#2a1c17", skin: "#b97c55", hairdo: :braided }
  :aslak   => Looks { vest: "#7b2d5e", hair: "#57371f", skin: "#eebd98", hairdo: :cropped }
  :gunvor  => Looks { vest: "#1f7a80", hair: "#d6d3cd", skin: "#f2c9ad", hairdo: :braided }
  :eivind  => Looks { vest: "#cf6a1d", hair: "#1f1713", skin: "#8d5a3b", hairdo: :cropped }
  :ragna   => Looks { vest: "#5b4a9e", hair: "#c2502a", skin: "#f8d8c0", hairdo: :braided }
  :ola     => Looks { vest: "#8a2c22", hair: "#e4e1da", skin: "#efbf9f", hairdo: :bearded }
  :tuva    => Looks { vest: "#5f8a2c", hair: "#4a2c1a", skin: "#dba57d", hairdo: :braided }
  :sindre  => Looks { vest: "#33475f", hair: "#e6c372", skin: "#f6d0b1", hairdo: :cropped }
}

// `children` is drawn over the body and under the near arm, as a skirt or a fiddle would be.
pub view Figure(looks: Looks, pose: Pose, children: view(), ...g) {
  <g transform="translate({pose.x} {-pose.hip_height}) rotate({pose.tilt})" ...>
    <g class="far">
      <Arm arm={pose.far_arm} looks={looks}/>
      <Leg leg={pose.far_leg}/>
    </g>
    <g class="near"><Leg leg={pose.near_leg}/></g>
    <Torso looks={looks}/>
    <g transform="translate(0.6 -26.5)"><Head looks={looks}/></g>
    children()
    <Arm arm={pose.near_arm} looks={looks}/>
  </g>
}

pub view Portrait(person: Person) {
  live looks = looks_of(person)

  <svg class="portrait" viewBox="-9.5 -35 20 20" aria-hidden="true">
    <Torso looks={@looks}/>
    <g transform="translate(0.6 -26.5)"><Head looks={@looks}/></g>
  </svg>
}

view Leg(leg: Limb) {
  <g transform="rotate({-leg.swing})">
    <g transform="translate(0 {thigh_length}) rotate({leg.bend})">
      <path class="linen" d="M-2.3 0 Q-3.2 5 -1.5 14 H1.5 Q2 6 2.3 0Z"/>
      <path class="garter" d="M-2.7 3.2 H2.4"/>
      <g transform="translate(0 {shin_length})">
        <path class="shoe" d="M-2 -1.6 H1.8 Q3 -0.4 5.4 0.2 Q6.8 0.8 6.2 2 H-2.2Z"/>
        <circle class="silver" cx="2.2" cy="-0.2" r="0.6"/>
      </g>
    </g>
    <path class="breeches" d="M-4 -1 Q0 -5 4 -1 L2.9 15 A2.9 2.9 0 0 1 -2.9 15Z"/>
  </g>
}

view Arm(arm: Limb, looks: Looks) {
  <g transform="translate(0 {-shoulder_above_hip}) rotate({-arm.swing})">
    <rect class="linen" x="-2.2" y="-2.2" width="4.4" height="13.4" rx="2.2"/>
    <g transform="translate(0 9.5) rotate({-arm.bend})">
      <circle cy="10" r="1.7" fill={looks.skin}/>
      <path class="linen" d="M-2 0 A2 2 0 0 1 2 0 Q2.7 5 1.4 8.6 H-1.4 Q-2.7 5 -2 0Z"/>
    </g>
  </g>
}

view Torso(looks: Looks) {
  <rect class="linen" x="-1.8" y="-23" width="4.6" height="5" rx="1"/>
  <path
    d="M-4.4 0 Q-4 -8 -5 -16 Q-4.6 -21 0 -21 Q5.6 -20.6 5.6 -14 Q5.2 -7 4.6 1Z"
    fill={looks.vest}
  />
  <path class="trim" d="M-4.3 -0.6 L4.6 0.4"/>
  for y in [-16, -13, -10, -7, -4] { <circle class="silver" cx="3.8" cy={y} r="0.6"/> }
}

view Head(looks: Looks) {
  if looks.hairdo == :braided {
    <path class="braid" d="M-4.4 0 Q-7.4 4 -6.6 11" stroke={looks.hair}/>
    <circle cx="-6.6" cy="10.6" r="1" fill="#b3262e"/>
  }
  <circle r="5.2" fill={looks.skin}/>
  <circle cx="5" cy="0.7" r="1" fill={looks.skin}/>
  <circle class="cheek" cx="1.7" cy="1.6" r="1.2"/>
  <path
    d="M4.6 -3 Q3 -6.6 -1.4 -5.8 Q-7 -4.4 -5.2 2.4 Q-4 4 -2.6 3.6 Q-1 1 -0.6 -2 Q2 -1.8 4.6 -3Z"
    fill={looks.hair}
  />
  if looks.hairdo == :bearded {
    <path
      d="M-2.6 0.6 Q0 3.4 2.4 2.4 Q4 1.6 5 2.4 Q5.4 7.4 2 7.2 Q-2.4 6 -2.6 0.6Z"
      fill={looks.hair}
    />
  }
  <circle class="eye" cx="2.9" cy="-0.5" r="0.55"/>
  <path class="smile" d="M2.6 2.9 Q3.4 3.4 4.2 2.9"/>
}
