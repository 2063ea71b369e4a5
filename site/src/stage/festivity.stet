// What the barn gains for the show: nightfall, lanterns, a fiddler and a crowd.
import math
import ./figure { Figure, Looks }
import ./pose { Pose, limb }

// Everything that's drawn before this is dimmed, apart from a pool of light round the hat.
pub view Nightfall() {
  <radialGradient id="lamplight" cx="0.54" cy="0.45" r="0.62">
    <stop offset="0" stop-color="#ffb347" stop-opacity="0.12"/>
    <stop offset="0.45" stop-color="#5a2410" stop-opacity="0.36"/>
    <stop offset="1" stop-color="#0d0a1f" stop-opacity="0.82"/>
  </radialGradient>
  <rect class="nightfall" y="-140" width="220" height="150" fill="url(#lamplight)"/>
  for (x, drop) in [(8, 9), (76, 14), (176, 12), (208, 7)] key x {
    <g transform="translate({x} {drop - 130})">
      <path class="cord" d="M0 {-drop} V0"/>
      <circle class="glow" cy="4" r="9"/>
      <rect class="lantern" x="-2.4" width="4.8" height="7.6" rx="1.2"/>
    </g>
  }
}

const fiddler_looks = Looks { vest: "#3d3550", hair: "#cfcac0", skin: "#efbf9f", hairdo: :bearded }

// He plays a Hardanger fiddle, and his bow goes to and fro as `time` passes.
pub view Fiddler(time: F64) {
  live stroke = (time * 8.0 * math.pi).sin()
  live body = Pose {
    x: 22.0,
    near_arm: limb(38.0 + 6.0 * @stroke, 62.0 + 14.0 * @stroke),
    far_arm: limb(58.0, 62.0),
  }

  <Figure looks={fiddler_looks} pose={@body}>
    <g transform="translate(3 -20.5) rotate(8)">
      <path class="fiddle" d="M0 0 Q1 -3.4 5 -2 Q9 -3 10.4 0 Q9 3 5 2 Q1 3.4 0 0Z"/>
      <path class="neck" d="M4 0 H18"/>
      <path class="bow" d="M{11.0 + 1.2 * @stroke} {8.0 - 3.0 * @stroke} l-6 -19"/>
    </g>
  </Figure>
}

pub view Crowd(is_cheering: Bool) {
  <g class="crowd" class.cheering={is_cheering}>
    for seat in 0..13 {
      <g transform="translate({4 + seat * 18 + seat * 7 % 5} {seat * 5 % 4 + 1})">
        <path class="arms" d="M-6 6 L-9.5 -10 M6 6 L9.5 -10"/>
        <circle cy="-3" r="4.4"/>
        <ellipse cy="8" rx="8.6" ry="7"/>
      </g>
    }
  </g>
}
