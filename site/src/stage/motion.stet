// The hallingkast: a run, a backward somersault with one leg thrown at the hat, and a landing.
// Time goes from 0 to 1.
import ../rules/odds { Height }
import ./pose { Pose, limb, mix, shin_length, thigh_length }

pub const hat_x = 124.0
pub const waiting = Pose { x: 80.0 }

// A hit and a miss look the same up to the verdict, and the foot arrives just after it.
pub const verdict_time = 0.4
pub const contact_time = 0.46
const takeoff_time = 0.26
const landing_time = 0.66
const return_time = 0.88

// Every miss falls short by this much, so that it doesn't show how near the dancer was.
const shortfall = 6.0

// `is_hit` is none until the verdict.
pub data Leap { height: Height, is_hit: Bool? = none, time: F64 = 0.0 }

const stride = Pose {
  x: 92.0,
  hip_height: 30.0,
  tilt: 10.0,
  near_leg: limb(-22.0, 60.0),
  far_leg: limb(42.0, 30.0),
  near_arm: limb(50.0, 70.0),
  far_arm: limb(-45.0, 60.0),
}

const crouch = Pose {
  x: 105.0,
  hip_height: 21.0,
  tilt: 24.0,
  near_leg: limb(62.0, 98.0),
  far_leg: limb(80.0, 98.0),
  near_arm: limb(-50.0, 15.0),
  far_arm: limb(-65.0, 15.0),
}

const takeoff = Pose {
  x: 109.0,
  tilt: -12.0,
  near_leg: limb(50.0, 70.0),
  far_leg: limb(-14.0, 4.0),
  near_arm: limb(110.0, 20.0),
  far_arm: limb(135.0, 20.0),
}

const kick = Pose {
  x: 113.0,
  tilt: -68.0,
  near_leg: limb(88.0, 0.0),
  far_leg: limb(-18.0, 55.0),
  near_arm: limb(-70.0, 10.0),
  far_arm: limb(150.0, 10.0),
}

const tuck = Pose {
  x: 110.0,
  hip_height: 35.0,
  tilt: -205.0,
  near_leg: limb(105.0, 110.0),
  far_leg: limb(90.0, 120.0),
  near_arm: limb(35.0, 60.0),
  far_arm: limb(45.0, 60.0),
}

const landing = Pose {
  x: 105.0,
  hip_height: 29.0,
  tilt: -345.0,
  near_leg: limb(45.0, 50.0),
  far_leg: limb(35.0, 50.0),
  near_arm: limb(70.0, 10.0),
  far_arm: limb(90.0, 10.0),
}

const cheering = Pose { x: 102.0, near_arm: limb(-150.0, -15.0), far_arm: limb(145.0, 15.0) }

const sighing = Pose {
  x: 102.0,
  tilt: 12.0,
  near_leg: limb(22.0, 10.0),
  far_leg: limb(8.0, 4.0),
  near_arm: limb(12.0, 0.0),
  far_arm: limb(22.0, 0.0),
}

fn keyframes(is_hit: Bool) -> List<(F64, Pose)> {
  reaction = if is_hit { cheering } else { sighing }
  [
    (0.0, waiting),
    (0.1, stride),
    (0.2, crouch),
    (takeoff_time, takeoff),
    (contact_time, kick),
    (0.56, tuck),
    (landing_time, landing),
    (0.71, after_somersault(Pose { ..crouch, x: 103.0 })),
    (0.79, after_somersault(reaction)),
    (return_time, after_somersault(reaction)),
    (0.94, after_somersault(Pose { ..stride, tilt: 0.0 })),
    (1.0, after_somersault(waiting)),
  ]
}

fn after_somersault(upright: Pose) -> Pose { Pose { ..upright, tilt: upright.tilt - 360.0 } }

pub fn Leap.dancer(self) -> Pose {
  frames = keyframes(@is_hit == true)
  next = frames.find_where(((time, _)) => time > @time) else return waiting
  ((start, from), (end, to)) = (frames[next - 1], frames[next])
  grounded = from.toward(to, share_of(@time, start, end))
  Pose { ..grounded, hip_height: grounded.hip_height + @lift() }
}

// The jump is a parabola, whose top brings the toe to the brim of the hat.
fn Leap.lift(self) -> F64 {
  from_top = min((@time - contact_time).abs() / (contact_time - takeoff_time), 1.0)
  lost = if @is_hit == false {
    shortfall * share_of(@time, verdict_time, contact_time)
  } else {
    0.0
  }

  (F64(@height) - toe(kick).1 - lost) * (1.0 - from_top * from_top)
}

// Returns the x and the height of the kicking foot's tip.
fn toe(body: Pose) -> (F64, F64) {
  thigh = (body.near_leg.swing - body.tilt).to_radians()
  shin = thigh - body.near_leg.bend.to_radians()
  (knee_to_sole, foot_length) = (shin_length + 2.0, 6.5)
  (
    body.x + thigh_length * thigh.sin() + knee_to_sole * shin.sin() + foot_length * shin.cos(),
    body.hip_height
      - thigh_length * thigh.cos()
      - knee_to_sole * shin.cos()
      + foot_length * shin.sin(),
  )
}

pub data HatPose { x: F64 = hat_x, height: F64, turn: F64 = 0.0, opacity: F64 = 1.0 }

// A hat that's hit spins to the floor, and then fades back onto the stick.
pub fn Leap.hat(self) -> HatPose {
  height = F64(@height)
  if @is_hit != true or @time < contact_time { return HatPose { height } }
  if @time > return_time {
    return HatPose { height, opacity: share_of(@time, return_time, 1.0) }
  }

  fall = share_of(@time, contact_time, 0.82)
  HatPose {
    x: mix(hat_x, 150.0, fall),
    height: mix(height, -2.0, fall * fall) + 70.0 * fall * (1.0 - fall),
    turn: 720.0 * fall,
  }
}

// Returns how far `time` is from `start` to `end`, from 0 to 1.
fn share_of(time: F64, start: F64, end: F64) -> F64 {
  ((time - start) / (end - start)).clamp(0.0, 1.0)
}
