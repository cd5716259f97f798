// Which pair a volunteer is asked about next.
import ./advice
import ./color { ColorPair }
import ./session { Session }
import ./state { max_counted, State }
import ./vision { Vision }

pub type Refusal = nothing_to_judge | over_quota

// Returns the first session or check in the group's queue that the volunteer isn't counted for.
pub fn next_session(edit state: State, volunteer: Str, vision: Vision, id: Str) -> Session {
  claim if succeeds {
    result.vision == vision and result.has_odd_positions_from(Random.below.calls)
  }

  // An ordinary session starts at the step that this kind of vision has reached.
  claim if succeeds and result.checked_colors is none {
    not state.judged.has((volunteer, result.pair_id))
      and state.staircases.row((result.pair_id, vision.name)) is some(group)
      and result.is_new_at(group.rung)
  }

  // A check is of the colors that are on offer to it.
  claim if succeeds and result.checked_colors is not none {
    state.offers.row(result.pair_id) is some(offer)
      and is_open_to(state, volunteer, vision, result.pair_id)
      and result.is_new_check_of(offer.colors)
  }

  // Only pairs that still exist use up a volunteer's quota.
  claim if fails Refusal.over_quota {
    state.judged.count_under(volunteer) + state.checked.count_under(volunteer) >= 10_000
      and every pair_id: Text {
        state.pairs.has(pair_id)
          or (not state.judged.has((volunteer, pair_id))
            and every colors: ColorPair { not state.checked.has((volunteer, pair_id, colors)) })
      }
  }

  // Anyone else is turned away only once they've judged every pair, and done every check on offer.
  claim if fails Refusal.nothing_to_judge {
    has_judged_all(state, volunteer, vision) and has_checked_all(state, volunteer, vision)
  }

  // Reading all of a volunteer's records is slow, so it waits until they need the room.
  if state.quota_used(volunteer) >= max_counted { state.forget_withdrawn(volunteer) }
  if state.quota_used(volunteer) >= max_counted { fail Refusal.over_quota }

  unjudged = first_unjudged(state, volunteer, vision)
  if first_unchecked(state, volunteer, vision) is some((checked_id, colors))
      and not (unjudged is some(other) and goes_before_check(state, vision, other, checked_id)) {
    return Session.new_check(id, checked_id, vision, colors)
  }

  pair_id = unjudged else fail Refusal.nothing_to_judge
  Session(id, pair_id, vision, state.staircase(pair_id, vision).rung)
}

// An ordinary session goes before a check only if its pair is older, and isn't settled.
fn goes_before_check(state: State, vision: Vision, pair_id: Str, checked_id: Str) -> Bool {
  group = state.staircase(pair_id, vision)
  pair_id < checked_id and not advice.is_settled(group.answer_count(), group.estimate())
}

fn first_unjudged(state: State, volunteer: Str, vision: Vision) -> Text? {
  claim if result is none { has_judged_all(state, volunteer, vision) }
  claim if result is some(pair_id) { not state.judged.has((volunteer, pair_id)) }

  for row in state.staircases.all_by(it => it.queue).under(vision.name) {
    (pair_id, _) = row.key()
    if not state.judged.has((volunteer, pair_id)) { return pair_id }
  }

  none
}

spec fn has_judged_all(state: State, volunteer: Str, vision: Vision) -> Bool {
  every pair_id: Text {
    if state.staircases.row((pair_id, vision.name)) is not none {
      state.judged.row((volunteer, pair_id)) is not none
    }
  }
}

// Returns the pair's id, and the colors to check.
fn first_unchecked(state: State, volunteer: Str, vision: Vision) -> (Text, ColorPair)? {
  claim if result is some((pair_id, colors)) {
    is_open_to(state, volunteer, vision, pair_id) and state.offers.row(pair_id)?.colors == colors
  } else {
    has_checked_all(state, volunteer, vision)
  }

  for row in state.offers.all_with_key(it => it.vision, vision.name) {
    (pair_id, colors) = (row.key(), row.value().colors)
    if not state.checked.has((volunteer, pair_id, colors)) { return (pair_id, colors) }
  }

  none
}

// Whether the pair has a check on offer to this group, which the volunteer isn't counted for.
spec fn is_open_to(state: State, volunteer: Str, vision: Vision, pair_id: Str) -> Bool {
  state.offers.row(pair_id) is some(offer)
    and offer.visions.has(vision)
    and state.checked.row((volunteer, pair_id, offer.colors)) is none
}

spec fn has_checked_all(state: State, volunteer: Str, vision: Vision) -> Bool {
  every pair_id: Text { not is_open_to(state, volunteer, vision, pair_id) }
}
