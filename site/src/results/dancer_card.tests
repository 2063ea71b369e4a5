import ../rules/practice { Kick, Practice }
import ../rules/truth { Performance }

// 92% of 22 points and 88% of 23 are both 20.24.
test "a height that ties with the best isn't called too high" {
  tied = report.review(Performance {
    person: :ola,
    talent: Talent { reach: 99, temperament: :uneven },
    practice: Practice(2),
    kick: Kick { height: 95, is_hit: true },
  })

  expect tied.best.height == 94
  expect remark(tied) == "You couldn't have set it better. The chance was 88%, and it landed."
}
