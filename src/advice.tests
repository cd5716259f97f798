import ./color { Color }
import ./staircase { Answer }

// These are 8 apart.
const grays = ColorPair {
  first: Color { red: 100, green: 100, blue: 100 },
  second: Color { red: 121, green: 121, blue: 121 },
}

fn group(vision: Vision, answers: Int, estimate: Separation?) -> Group {
  Group { vision, answers, estimate }
}

// These two are for a single pair.
fn suggest(submitted: ColorPair, groups: [Group], rejections: Rejections) -> Suggestion? {
  advise(submitted, none, none, groups, rejections).suggestion(submitted, groups, rejections)
}

fn offer(groups: [Group], checks: Checks) -> Offer? {
  advise(grays, none, none, groups, checks.rejections()).offer(groups, checks)
}

test "the most demanding group with enough answers decides" {
  groups = [group(:typical, 360, 2), group(:protan, 36, 13), group(:deutan, 35, 50)]
  expect suggest(grays, groups, Rejections()) == Suggestion {
    colors: grays.separated_by(13),
    is_changed: true,
    needed_separation: 13,
    most_demanding: :protan,
  }

  expect lacking_evidence(groups, none) == [:deutan]
}

test "a pair that's far enough apart is kept" {
  expect suggest(grays, [group(:tritan, 36, each(1, 8))], Rejections()) is some(suggestion)
    and suggestion.colors == grays
    and not suggestion.is_changed
}

test "a tie names the first group" {
  expect suggest(
    grays,
    [group(:protan, 36, 10), group(:deutan, 48, 10)],
    Rejections(),
  )?.most_demanding == :protan
}

test "there's no suggestion before a group has enough answers" {
  expect suggest(grays, [], Rejections()) is none
  expect suggest(grays, [group(:typical, 0, none), group(:protan, 35, 10)], Rejections()) is none
}

test "there's no suggestion while nothing satisfies a group with enough answers" {
  groups = [group(:typical, 36, 100), group(:monochrome, 36, none)]
  expect suggest(grays, groups, Rejections()) is none
  expect lacking_evidence(groups, none) == [:monochrome]
}

test "the groups that have too few answers lack evidence, in their order" {
  groups = [
    group(:typical, 36, 5),
    group(:protan, 24, 5),
    group(:tritan, 0, none),
    group(:monochrome, 12, 5),
  ]
  expect lacking_evidence(groups, none) == [:protan, :tritan, :monochrome]
}

// Adds two checks, which are all right or all wrong.
fn Checks.decide(edit self, vision: Vision, colors: ColorPair, is_right: Bool) {
  for _ in 0..2 {
    self = @after(vision, colors, List.filled(12, Answer { rung: 0, is_right }))
  }
}

// For a pair with no twin.
fn Checks.rejections(self, submitted: ColorPair = grays) -> Rejections {
  Rejections([twins.CheckedPair { submitted, checks: self }])
}

test "a group lacks evidence until it confirms the very colors that are suggested" {
  groups = [group(:protan, 36, 13), group(:deutan, 36, 5), group(:tritan, 24, 5)]
  var checks = Checks()
  checks.decide(:protan, grays.separated_by(13), true)
  checks.decide(:deutan, each(grays, grays.separated_by(16)), true)
  checks.decide(:tritan, grays.separated_by(13), true)
  expect lacking_evidence(groups, offer(groups, checks)) == [:deutan, :tritan]
}

test "a check is offered to the settled groups that haven't confirmed the suggestion" {
  groups = [group(:typical, 36, 1), group(:protan, 36, 13), group(:deutan, 35, 5)]
  colors = grays.separated_by(13)
  var checks = Checks()
  expect offer(groups, checks) == Offer { colors, visions: [:typical, :protan] }
  expect offer(groups + [group(:tritan, 36, none)], checks) is none
  checks.decide(:protan, colors, true)
  expect offer(groups, checks) == Offer { colors, visions: [:typical] }
  checks.decide(:typical, colors, true)
  expect offer(groups, checks) is none
}

test "rejected colors move to the next wider step, and name the first group that rejected them" {
  groups = [group(:protan, 36, 1), group(:tritan, 36, 1), group(:monochrome, 36, each(1, 8))]
  var checks = Checks()
  checks.decide(:monochrome, grays, false)
  expect suggest(grays, groups, checks.rejections()) == Suggestion {
    colors: grays.separated_by(10),
    is_changed: true,
    needed_separation: 10,
    most_demanding: :monochrome,
  }

  checks.decide(:tritan, grays.separated_by(10), false)
  checks.decide(:protan, grays.separated_by(10), false)
  checks.decide(:monochrome, grays.separated_by(10), true)
  expect suggest(grays, groups, checks.rejections()) == Suggestion {
    colors: grays.separated_by(13),
    is_changed: true,
    needed_separation: 13,
    most_demanding: :protan,
  }

  // A rejection of wider colors rules out the steps below them too.
  checks.decide(:tritan, grays.separated_by(16), false)
  expect suggest(grays, groups, checks.rejections()) == Suggestion {
    colors: grays.separated_by(20),
    is_changed: true,
    needed_separation: 20,
    most_demanding: :tritan,
  }
}

test "rejecting closer colors than the widest estimate changes nothing" {
  groups = [group(:protan, 36, 13), group(:deutan, 36, 1)]
  var checks = Checks()
  checks.decide(:deutan, each(grays, grays.separated_by(10)), false)
  expect suggest(grays, groups, checks.rejections()) == suggest(grays, groups, Rejections())
}

test "a pair that's rejected at every other step becomes black and white" (submitted: ColorPair) {
  groups = [group(:protan, 36, 1)]
  var checks = Checks(), last_needed = 0
  loop {
    suggestion = suggest(submitted, groups, checks.rejections(submitted))
      else panic("a group has enough answers")
    expect suggestion.needed_separation > last_needed
    if suggestion.colors.is_black_and_white() { return }
    last_needed = suggestion.needed_separation
    checks.decide(:protan, suggestion.colors, false)
  }
}

fn need_of(separation: Separation, most_demanding: Vision) -> Need {
  Need { separation, most_demanding }
}

test "a pair needs the widest estimate of the groups with enough answers" {
  groups = [group(:typical, 360, 2), group(:protan, 36, 13), group(:deutan, 35, 50)]
  expect need(grays, groups, Rejections()) == need_of(13, :protan)
  expect need(grays, groups[2..], Rejections()) is none and need(grays, [], Rejections()) is none
  expect need(grays, groups + [group(:tritan, 36, none)], Rejections()) is none
}

test "it needs the first step above any rejected colors, whatever was confirmed" {
  groups = [group(:protan, 36, 5), group(:deutan, 36, 1)]
  var checks = Checks()
  checks.decide(:deutan, grays.separated_by(2), false)
  expect need(grays, groups, checks.rejections()) == need_of(5, :protan)

  checks.decide(:deutan, grays.separated_by(each(20, 23)), false)
  checks.decide(:deutan, grays.separated_by(10), false)
  checks.decide(:deutan, grays.separated_by(16), true)
  checks.decide(:protan, grays.separated_by(40), true)
  expect need(grays, groups, checks.rejections()) == need_of(25, :deutan)
}

test "a tie for a need names the first group, whether it asks by an estimate or a rejection" {
  var checks = Checks()
  checks.decide(:deutan, grays, false)
  (protan, deutan, tritan) = (group(:protan, 36, 10), group(:deutan, 36, 1), group(:tritan, 36, 10))
  expect need(grays, [protan, deutan, tritan], checks.rejections()) == need_of(10, :protan)
  expect need(grays, [deutan, tritan], checks.rejections()) == need_of(10, :deutan)
}

test "a recheck is of the widest rejected colors, for each group that rejects them, up to six checks" {
  colors = grays.separated_by(20)
  var checks = Checks()
  checks.decide(:typical, grays.separated_by(25), true)
  expect recheck(checks) is none

  checks.decide(:typical, grays, false)
  checks.decide(:monochrome, colors, true)
  for vision in [Vision.protan, :deutan, :deutan] { checks.decide(vision, colors, false) }
  expect recheck(checks) == Offer { colors, visions: [:protan, :deutan] }
  checks.decide(:deutan, colors, false)
  expect recheck(checks) == Offer { colors, visions: [:protan] }

  // Undoing the closer rejection couldn't lower the need, so it isn't offered.
  for _ in 0..2 { checks.decide(:protan, colors, false) }
  expect recheck(checks) is none
}

test "a palette's pair goes by the palette's outcome, and a single pair by its own need" {
  (groups, places) = ([group(:protan, 36, 13)], Places { first: 1, second: 0 })
  suggested = Outcome.suggested([color.black, color.white])
  expect advise(grays, places, none, groups, Rejections()) is :wait
  expect advise(grays, places, :no_fit, groups, Rejections()) is :recheck
  expect advise(grays, places, suggested, groups, Rejections())
    == :suggest(ColorPair { first: color.white, second: color.black })

  for outcome in [none, some(Outcome.no_fit), some(suggested)] {
    expect advise(grays, none, outcome, groups, Rejections()) == :suggest(grays.separated_by(13))
    expect advise(grays, none, outcome, [], Rejections()) is :wait
  }
}
