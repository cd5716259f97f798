const ink = ColorPair { first: color.black, second: color.white }
const chalk = ColorPair { first: color.white, second: color.black }

// Deutans have checked `ink` once for each of these numbers of wrong answers.
fn checked(wrong_counts: [Int]) -> Checks {
  var checks = Checks()
  for wrong in wrong_counts {
    checks =
      checks.after(:deutan, ink, List.filled_by(12, i => Answer { rung: 0, is_right: i >= wrong }))
  }

  checks
}

test "one check decides nothing" {
  expect checked([]).verdict(:deutan, ink) is :undecided
  expect checked([each(0, 12)]).verdict(:deutan, ink) is :undecided
}

test "a group confirms colors if more than four in five of all its answers are right" {
  expect checked([2, 2]).verdict(:deutan, ink) is :confirms
  expect checked([0, 4]).verdict(:deutan, ink) is :confirms
  expect checked([2, 3]).verdict(:deutan, ink) is :rejects
  expect checked([2, 3, 0]).verdict(:deutan, ink) is :confirms
  expect checked([0, 0, 12]).verdict(:deutan, ink) is :rejects
  expect checked([12, 0, 0, 0, 0]).verdict(:deutan, ink) is :rejects  // exactly four in five
}

test "checks count only for their own group and colors" {
  checks = checked([1, 2])
  expect checks.tally(:deutan, ink) == CheckTally { checks: 2, right: 21, wrong: 3 }
  expect checks.tally(:protan, ink) == CheckTally {}
    and checks.tally(:deutan, chalk) == CheckTally {}
}

test "of equally wide rejections, the same one is named whichever came first" {
  (first, second) = each((ink, chalk), (chalk, ink))
  var checks = Checks()
  for colors in [first, second, chalk.separated_by(20)] {
    for _ in 0..2 {
      checks = checks.after(:deutan, colors, List.filled(12, Answer { rung: 0, is_right: false }))
    }
  }

  expect checks.widest_rejected(:deutan) == chalk and checks.widest_rejected(:protan) is none
}
