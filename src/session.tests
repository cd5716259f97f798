const red_and_green = ColorPair {
  first: Color { red: 221, green: 51, blue: 51 },
  second: Color { red: 51, green: 153, blue: 51 },
}

type Place = Int where 0 <= it < 16  // of a trial in its session

fn new_session() -> Session { Session("s", "p", :deutan, 10) }

fn Session.respond(edit self, is_right: Bool) {
  odd = @waiting[0].odd_position
  @choose(@next_number(), if is_right { odd } else { (odd + 1) % 3 })
}

test "a session has 16 trials, and a control in every four" {
  for _ in 0..100 {
    trials = draw_trials()
    expect trials.size == 16
    expect trials.chunks(4).all(block => block.count(trial => trial.is_control) == 1)
  }
}

test "a control may come at any place in a session" {
  sessions = List.filled_by(100, _ => draw_trials())
  for at in 0..16 { expect sessions.any(trials => trials[at].is_control) }
}

test "just one swatch is odd" (trial: Trial, pair: ColorPair, rung: Rung) {
  swatches = trial.swatches(pair.separated_by(staircase.separation_at(rung)))
  expect swatches.size == 3
  for position, swatch in swatches {
    expect swatches.count(other => other == swatch)
      == if position == trial.odd_position { 1 } else { 2 }
  }

  if trial.is_control {
    expect swatches.has(color.black) and swatches.has(color.white)
  }
}

test "one mistake fails a session only if it's on a control, and only at the end" {
  mistake_at = each(0..16)
  var session = new_session()
  is_control = session.waiting[mistake_at].is_control
  for at in 0..16 {
    expect session.status() is :open
    session.respond(at != mistake_at)
  }

  expect session.status() == if is_control { :failed } else { :passed }
  expect session.question(red_and_green) is none
}

test "a session fails just if it misses a trial whose swatches were black and white" (
  pair: ColorPair,
  rung: Rung,
  mistakes: [Place; 3],
) {
  expect_black_and_white_decides(Session("s", "p", :deutan, rung), pair, mistakes)
}

test "so does a check, even of black and white or the nearest colors to them" (
  mistakes: [Place; 3],
) {
  (first, second) = each(
    (red_and_green.first, red_and_green.second),
    (color.black, color.white),
    (color.white, color.black),
    (Color { ..color.black, blue: 1 }, color.white),
    (color.black, Color { ..color.white, blue: 254 }),
  )
  check = Session.new_check("s", "p", :deutan, ColorPair { first, second })
  expect_black_and_white_decides(check, red_and_green, mistakes)
}

fn expect_black_and_white_decides(take session: Session, pair: ColorPair, mistakes: [Place]) {
  var has_missed = false
  for at in 0..16 {
    expect session.status() is :open
    shown = session.question(pair)?.swatches else panic("the session is open")
    if mistakes.has(at) and shown.has(color.black) and shown.has(color.white) { has_missed = true }
    session.respond(not mistakes.has(at))
  }

  expect session.status() == if has_missed { :failed } else { :passed }
}

test "an older session keeps its status if it had ended, and else answers for every miss" {
  saved_after = each(15, 16)
  var session = Session("s", "p", :deutan, staircase.top_rung)
  for _ in 0..saved_after { session.respond(session.waiting[0].is_control) }
  session.is_strict = false
  if saved_after == 15 { session.respond(true) }
  expect session.status() == if saved_after == 16 { :passed } else { :failed }
}

test "answers step the separation, and controls don't" (outcomes: [Bool; 16]) {
  var session = new_session(), rung = 10, expected = List<Answer>()
  for is_right in outcomes {
    if not session.waiting[0].is_control {
      shown = red_and_green.separated_by(staircase.separation_at(rung))
      expect session.question(red_and_green) is some(question)
        and question.swatches.has(shown.first)
        and question.swatches.has(shown.second)
      expected.push(Answer { rung, is_right })
      rung = (rung + if is_right { -1 } else { 4 }).clamp(0, 17)
    }

    session.respond(is_right)
  }

  expect session.answers() == expected
}

test "a check shows its own colors twelve times, whatever the answers" (outcomes: [Bool; 16]) {
  colors = red_and_green.separated_by(40)
  var check = Session.new_check("s", "p", :deutan, colors), expected = List<Bool>()
  for is_right in outcomes {
    shown = check.question(red_and_green)?.swatches else panic("the check is open")
    if check.waiting[0].is_control {
      expect shown.has(color.black) and shown.has(color.white)
    } else {
      expect shown.has(colors.first) and shown.has(colors.second)
      expected.push(is_right)
    }

    check.respond(is_right)
  }

  expect expected.size == 12 and check.answers().map(answer => answer.is_right) == expected
}

test "a session follows the one before it only if nothing but an answer changed" {
  var earlier = new_session()
  earlier.respond(false)
  var later = copy earlier
  later.respond(each(false, true))
  expect later.follows(earlier)

  var forged = copy later
  match each(0..7) {
    0 => forged.vision = :protan
    1 => forged.pair_id = "q"
    2 => forged.rung = (forged.rung + 1) % 18
    3 => forged.answered[0].choice = forged.answered[0].trial.odd_position
    4 => forged.is_strict = false
    5 => forged.checked_colors = red_and_green
    else => forged.waiting[0].odd_position = (forged.waiting[0].odd_position + 1) % 3
  }

  expect not forged.follows(earlier)
}

test "a trial can't be skipped or answered again" {
  var session = new_session()
  session.respond(false)
  expect session.choose(each(0, 1, 3), 0) fails :not_current_trial
  for _ in 1..16 { session.respond(true) }
  expect session.choose(each(16, 17), 0) fails :session_over
}

// Each hint is seen 2,000 times or more, so 5 points from a third is about five standard
// deviations.
test "whatever else is known about a trial, each position is as likely to be odd" {
  var positions_by_hint = Map<Text, [Int; 3]>()
  for _ in 0..2_000 {
    trials = draw_trials()
    for at, trial in trials {
      earlier = trials[..at].last_items(2).map(each => each.odd_position)
      var hints: List<Text> = [
        "number {at}",
        "control {trial.is_control}",
        "color {trial.is_first_odd}",
      ]
      if earlier.size == 2 { hints.push("after {earlier}") }
      for hint in hints {
        positions_by_hint.get_or_insert(hint, [0; 3])[trial.odd_position] += 1
      }
    }
  }

  expect positions_by_hint.size == 16 + 2 + 2 + 9
  for _, counts in positions_by_hint {
    expect counts.all(count => (F64(count) / F64(counts.sum()) - 1.0 / 3.0).abs() < 0.05)
  }
}
