// The hat, the player who holds it out on a stick, and the post that measures it.
import ../rules/odds { Height, highest_height, lowest_height }
import ./barn { Barrel, barrel_height }
import ./figure { Figure, Looks }
import ./motion { hat_x }
import ./pose { Pose, limb, shoulder_above_hip, standing_hip_height }

const post_x = 153.0
const holder_x = 196.0
const holder_looks = Looks { vest: "#b3262e", hair: "#8a5a2b", skin: "#f2c4a0", hairdo: :braided }

// The underside of the brim is at the origin.
pub view Hat(...g) {
  <g ...>
    <path class="felt" d="M-4.8 -1 L-4.2 -6.6 Q0 -8 4.2 -6.6 L4.8 -1Z"/>
    <path class="band" d="M-4.8 -1.2 L-4.6 -3.2 H4.6 L4.8 -1.2Z"/>
    <path class="felt" d="M-8.6 -1.8 Q0 -0.8 8.6 -1.8 Q8.4 0 5 0 H-5 Q-8.4 0 -8.6 -1.8Z"/>
  </g>
}

pub view Holder(height: Height) {
  // The arms and the stick point from the shoulder to the inside of the hat.
  shoulder = barrel_height + standing_hip_height + shoulder_above_hip
  (run, rise) = (holder_x - hat_x, F64(height) + 1.0 - shoulder)
  slope = rise.atan2(run).to_degrees()
  pose = Pose { near_arm: limb(50.0 + slope, 80.0), far_arm: limb(90.0 + slope, 0.0) }

  <Barrel x={holder_x}/>
  <g transform="translate({holder_x} {-barrel_height}) scale(-1 1)">
    <Figure looks={holder_looks} pose={pose}>
      <path class="skirt" d="M-4.6 -2 H4.8 Q9 12 10.4 25 Q0 27.4 -10.4 25 Q-9 12 -4.6 -2Z"/>
      <path class="hem" d="M-9.8 22.4 Q0 24.8 9.8 22.4"/>
      <path class="apron" d="M2.4 -1 H4.9 Q8.6 10 9.8 20 L4.6 21Z"/>
      <g transform="translate(0 {-shoulder_above_hip}) rotate({-slope})">
        <path class="stick" d="M7 0 H{run.hypot(rise)}"/>
      </g>
    </Figure>
  </g>
}

pub view Post(height: Height) {
  <g transform="translate({post_x} 0)">
    <rect class="post" y="-130" width="11" height="123"/>
    for inches in lowest_height..=highest_height {
      <path class="notch" d="M0 {-inches} h{if inches % 6 == 0 { 3.0 } else { 1.5 }}"/>
      if inches % 6 == 0 {
        <text class="numeral" x="10.2" y={-inches}>"{inches}"</text>
      }
    }
    <path class="guide" d="M{hat_x - post_x + 10.0} {-height} H0"/>
  </g>
}

// The label on the post. It's drawn after the holder, whose stick crosses it when the hat is low.
pub view Reading(height: Height) {
  <g class="reading" transform="translate({post_x} {-height})">
    <path class="tag" d="M-1 0 L2.6 -4 H20 V4 H2.6Z"/>
    <text x="11">"{height} in"</text>
  </g>
}
