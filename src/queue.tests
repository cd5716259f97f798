import ./staircase { Answer, Staircase }

// Each of these is a pair's id, and how many right and wrong answers deutans have given for it.
fn queue_of(pairs: [(Str, Size, Size)]) -> State {
  var state = State {}
  for (id, right, wrong) in pairs {
    answers = List.filled_by(right + wrong, i => Answer { rung: 5, is_right: i < right })
    state.staircases.put((id, "deutan"), Staircase().after(answers))
    state.staircases.put((id, "protan"), Staircase())
  }

  state
}

// The pairs that Bo is given, if he passes every session.
fn order_for(take state: State, vision: Vision) -> Text {
  var order = ""
  loop {
    next = next_session(state, "bo", vision, "s") catch :nothing_to_judge { return order }
    order += next.pair_id
    state.judged.insert(("bo", next.pair_id), ())
  }
}

test "pairs that lack evidence come first, oldest first, and then those with the fewest answers" {
  state = queue_of([("a", 48, 0), ("b", 36, 0), ("c", 24, 0), ("d", 0, 60), ("e", 0, 0)])
  expect order_for(copy state, :deutan) == "cdeba"
  expect order_for(state, :protan) == "abcde"
}

test "a volunteer is counted for at most 10,000 pairs" {
  var state = queue_of([("a", 0, 0)])
  for i in 0..9_999 { state.judged.put(("bo", "{i}"), ()) }
  expect next_session(state, "bo", :deutan, "s").pair_id == "a"
  state.judged.put(("bo", "last"), ())
  expect next_session(state, "bo", :deutan, "s") fails :over_quota
}
