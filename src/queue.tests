import server/private_rows { Private }
import ./staircase { Answer, Staircase }
import ./state { Name, Pair }

// Each of these is a pair's id, and how many right and wrong answers deutans have given for it.
fn queue_of(pairs: [(Str, Size, Size)]) -> State {
  var state = State {}
  for (id, right, wrong) in pairs {
    answers = List.filled_by(right + wrong, i => Answer { rung: 5, is_right: i < right })
    state.staircases.put((id, "deutan"), Staircase().after(answers))
    state.staircases.put((id, "protan"), Staircase())
  }

  state
}

// The pairs that Bo is given, if he passes every session. A check is shown by a capital letter.
fn order_for(take state: State, vision: Vision) -> Text {
  var order = ""
  loop {
    next = next_session(edit state, "bo", vision, "s") catch :nothing_to_judge { return order }
    if next.checked_colors is some(colors) {
      order += next.pair_id.upper_ascii()
      state.checked.insert(("bo", next.pair_id, colors), ())
    } else {
      order += next.pair_id
      state.judged.insert(("bo", next.pair_id), ())
    }
  }
}

test "pairs that lack evidence come first, oldest first, and then those with the fewest answers" {
  state = queue_of([("a", 48, 0), ("b", 36, 0), ("c", 24, 0), ("d", 0, 60), ("e", 0, 0)])
  expect order_for(copy state, :deutan) == "cdeba"
  expect order_for(state, :protan) == "abcde"
}

const ink = ColorPair { first: color.black, second: color.white }

test "checks join the pairs that lack evidence, oldest first, and settled pairs still come last" {
  var state =
    queue_of([("a", 48, 0), ("b", 24, 0), ("c", 36, 0), ("d", 0, 60), ("e", 60, 0), ("f", 36, 0)])
  for id in ["a", "c", "e"] {
    state.offers.put(id, advice.Offer { colors: ink, visions: [:deutan] })
  }

  expect order_for(copy state, :deutan) == "AbCdEcfae"
  expect order_for(copy state, :protan) == "abcdef"

  // Bo skips only the colors that he's counted for.
  state.checked.insert(("bo", "a", ink), ())
  state.checked.insert(("bo", "c", ink.separated_by(20)), ())
  state.judged.insert(("bo", "e"), ())
  expect order_for(state, :deutan) == "bCdEcfa"
}

fn State.submit(edit self, id: Str) {
  @add_pair(id, Pair { theme_id: "dusk", name: Private<Name>("ann", "links"), colors: ink })
}

// Bo has been counted for 10,000 pairs, whose ids are numbers. He hasn't judged the pair "new".
fn at_quota() -> State {
  var state = State {}
  state.submit("new")
  for i in 0..10_000 {
    state.submit("{i}")
    state.judged.insert(("bo", "{i}"), ())
  }

  state
}

test "a volunteer is counted for at most 10,000 pairs" {
  var state = at_quota()
  state.judged.remove(("bo", "5000"))
  expect next_session(edit state, "bo", :deutan, "s").pair_id == "5000"
  state.judged.insert(("bo", "5000"), ())
  expect next_session(edit state, "bo", :deutan, "s") fails :over_quota
}

test "a withdrawn pair doesn't use up a volunteer's quota" {
  var state = at_quota()
  expect next_session(edit state, "bo", :deutan, "s") fails :over_quota
  state.remove_pair("5000")
  expect next_session(edit state, "bo", :deutan, "s").pair_id == "new"
}

test "a check uses up the quota as a judged pair does, until its pair is withdrawn" {
  var state = at_quota()
  state.judged.remove(("bo", "5000"))
  state.checked.insert(("bo", "5000", ink), ())
  expect next_session(edit state, "bo", :deutan, "s") fails :over_quota
  state.remove_pair("5000")
  expect next_session(edit state, "bo", :deutan, "s").pair_id == "new"
}
