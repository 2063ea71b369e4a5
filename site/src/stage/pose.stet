// How a figure holds its body. Lengths are in inches, and angles are in degrees.

pub const thigh_length = 15.0
pub const shin_length = 15.0
pub const shoulder_above_hip = 18.0
pub const standing_hip_height = 32.0

// A limb hangs straight down at a swing of 0, and points straight ahead at 90.
pub data Limb { swing: F64 = 0.0, bend: F64 = 0.0 }

// The figure faces right, and kicks with its near leg. It leans forward when `tilt` is positive.
pub data Pose {
  x: F64 = 0.0,
  hip_height: F64 = standing_hip_height,
  tilt: F64 = 0.0,
  near_leg: Limb = Limb { swing: 9.0, bend: 5.0 },
  far_leg: Limb = Limb { swing: -7.0 },
  near_arm: Limb = Limb { swing: -32.0, bend: 75.0 },
  far_arm: Limb = Limb { swing: 18.0, bend: 25.0 },
}

pub fn limb(swing: F64, bend: F64) -> Limb { Limb { swing, bend } }

pub const seated = Pose {
  hip_height: 18.0,
  near_leg: limb(88.0, 82.0),
  far_leg: limb(84.0, 95.0),
  near_arm: limb(12.0, 55.0),
}

pub fn mix(from: F64, to: F64, share: F64) -> F64 { from + (to - from) * share }

fn Limb.toward(self, other: Limb, share: F64) -> Limb {
  limb(mix(@swing, other.swing, share), mix(@bend, other.bend, share))
}

pub fn Pose.toward(self, other: Pose, share: F64) -> Pose {
  Pose {
    x: mix(@x, other.x, share),
    hip_height: mix(@hip_height, other.hip_height, share),
    tilt: mix(@tilt, other.tilt, share),
    near_leg: @near_leg.toward(other.near_leg, share),
    far_leg: @far_leg.toward(other.far_leg, share),
    near_arm: @near_arm.toward(other.near_arm, share),
    far_arm: @far_arm.toward(other.far_arm, share),
  }
}
