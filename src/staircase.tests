import random

fn answers_at(separation: Separation, right: Size = 0, wrong: Size = 0) -> List<Answer> {
  rung = ladder.find(separation) else panic("that isn't on the ladder")
  List.filled_by(right + wrong, i => Answer { rung, is_right: i < right })
}

fn estimate_from(answers: [Answer]) -> Separation? { Staircase().after(answers).estimate() }

fn next_separation(answers: [Answer]) -> Separation {
  separation_at(Staircase().after(answers).rung)
}

test "a right answer takes one step closer, and a wrong one four apart" {
  expect next_separation([]) == 20
  expect next_separation(answers_at(20, right: 1)) == 16
  expect next_separation(answers_at(20, wrong: 1)) == 50
  expect next_separation(answers_at(1, right: 1)) == 1
  expect next_separation(answers_at(each(50, 100), wrong: 1)) == 100
}

test "there's no estimate without a reliable separation" {
  expect estimate_from([]) is none
  expect estimate_from(answers_at(100, right: 12, wrong: 24)) is none
}

test "exactly four in five isn't reliable" {
  expect estimate_from(answers_at(10, right: 5) + answers_at(8, right: 4, wrong: 1)) == 10
  expect estimate_from(answers_at(10, right: 5) + answers_at(8, right: 5, wrong: 1)) == 8
}

test "neither a lucky guess nor a slip decides the estimate" {
  usual = answers_at(10, right: 9) + answers_at(8, right: 2, wrong: 4)
  expect estimate_from(usual + answers_at(6, right: 2)) == 10
  expect estimate_from(usual + answers_at(40, wrong: 1)) == 10
}

test "the estimate matches a plain search of every cut" (answers: List<Answer>) {
  scores = List.filled_by(18, cut => {
    answers.filter(answer => answer.rung >= cut).sum(answer => if answer.is_right { 1 } else { -4 })
  })

  best = scores.find_last_where(score => score > 0 and scores.all(other => other <= score))
  expect estimate_from(answers) == best.map(rung => ladder[rung])
  expect Staircase().after(answers).answer_count() == answers.size
}

test "a right answer never raises an estimate, nor a wrong one lowers it" (
  earlier: List<Answer>,
  answer: Answer,
) {
  before: Int = estimate_from(earlier) else 101
  after: Int = estimate_from(earlier + [answer]) else 101
  expect if answer.is_right { after <= before } else { after >= before }
}

// These eyes see any separation from `limit` up, and guess at anything closer.
test "36 answers find the limit of simulated eyes nine times in ten" {
  limit = each(1, 3, 8, 20, 50)
  var rng = random.new(limit), found = 0
  for _ in 0..1_000 {
    var staircase = Staircase()
    for _ in 0..36 {
      is_right = separation_at(staircase.rung) >= limit or rng.below(3) == 0
      staircase = staircase.after([Answer { rung: staircase.rung, is_right }])
    }

    if staircase.estimate() == limit { found += 1 }
  }

  expect found >= 900
}
