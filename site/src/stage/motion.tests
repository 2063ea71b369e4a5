import ../rules/odds

fn frames(height: Height, is_hit: Bool) -> List<Leap> {
  List.filled_by(201, i => Leap { height, is_hit, time: F64(i) / 200.0 })
}

test "a hit puts the toe on the brim, and every miss is six inches short" {
  for height in odds.all_heights() {
    (x, hit) = toe(Leap { height, is_hit: true, time: contact_time }.dancer())
    (_, miss) = toe(Leap { height, is_hit: false, time: contact_time }.dancer())
    expect x.is_near(hat_x, 8.0) and hit.is_near(F64(height), 1e-6)
    expect miss.is_near(F64(height - 6), 1e-6)
  }
}

test "a miss never touches the hat, which stays on the stick" (height: Height) {
  for leap in frames(height, false) {
    expect toe(leap.dancer()).1 < F64(height - 2)
    expect leap.hat() == HatPose { height: F64(height) }
  }
}

test "the picture doesn't jump when the verdict comes" (height: Height, is_hit: Bool) {
  undecided = Leap { height, time: verdict_time }
  expect Leap { ..undecided, is_hit }.dancer() == undecided.dancer()
  expect Leap { ..undecided, is_hit }.hat() == undecided.hat()
}

test "a leap ends as it began" (height: Height, is_hit: Bool) {
  (first, last) = (Leap { height }, Leap { height, is_hit, time: 1.0 })
  expect first.dancer() == waiting and last.dancer() == waiting and last.hat() == first.hat()
}
