import ./color { Color }

// These are 8 apart.
const grays = ColorPair {
  first: Color { red: 100, green: 100, blue: 100 },
  second: Color { red: 121, green: 121, blue: 121 },
}

fn group(vision: Vision, answers: Int, estimate: Separation?) -> Group {
  Group { vision, answers, estimate }
}

test "the most demanding group with enough answers decides" {
  groups = [group(:typical, 360, 2), group(:protan, 36, 13), group(:deutan, 35, 50)]
  expect suggest(grays, groups) == Suggestion {
    colors: grays.separated_by(13),
    is_changed: true,
    needed_separation: 13,
    most_demanding: :protan,
  }

  expect lacking_evidence(groups) == [:deutan]
}

test "a pair that's far enough apart is kept" {
  expect suggest(grays, [group(:tritan, 36, each(1, 8))]) is some(suggestion)
    and suggestion.colors == grays
    and not suggestion.is_changed
}

test "a tie names the first group" {
  expect suggest(grays, [group(:protan, 36, 10), group(:deutan, 48, 10)])?.most_demanding == :protan
}

test "there's no suggestion before a group has enough answers" {
  expect suggest(grays, []) is none
  expect suggest(grays, [group(:typical, 0, none), group(:protan, 35, 10)]) is none
}

test "there's no suggestion while nothing satisfies a group with enough answers" {
  groups = [group(:typical, 36, 100), group(:monochrome, 36, none)]
  expect suggest(grays, groups) is none
  expect lacking_evidence(groups) == [:monochrome]
}

test "a kind of vision is listed once, if any pair lacks it" {
  groups = [
    group(:tritan, 0, none),
    group(:protan, 36, 5),
    group(:tritan, 12, 5),
    group(:protan, 24, 5),
  ]
  expect lacking_evidence(groups) == [:protan, :tritan]
}
