// Which pair a volunteer is asked about next.
import ./color { ColorPair }
import ./session { Session }
import ./state { max_judged, State }
import ./vision { Vision }

pub type Refusal = nothing_to_judge | over_quota

// Returns a session on the first pair in the group's queue that the volunteer hasn't judged.
pub fn next_session(edit state: State, volunteer: Str, vision: Vision, id: Str) -> Session {
  claim if succeeds { not state.judged.has((volunteer, result.pair_id)) }
  claim if succeeds {
    result.vision == vision and result.has_odd_positions_from(Random.below.calls)
  }

  // It starts at the step that this kind of vision has reached.
  claim if succeeds {
    state.staircases.row((result.pair_id, vision.name)) is some(group)
      and result.is_new_at(group.rung)
  }

  // Only pairs that still exist use up a volunteer's quota.
  claim if fails Refusal.over_quota {
    state.judged.count_under(volunteer) + state.checked.count_under(volunteer) >= 10_000
      and every pair_id: Text {
        state.pairs.has(pair_id)
          or (not state.judged.has((volunteer, pair_id))
            and every colors: ColorPair { not state.checked.has((volunteer, pair_id, colors)) })
      }
  }

  // Anyone else is turned away only once they've judged every pair.
  claim if fails Refusal.nothing_to_judge { has_judged_all(state, volunteer, vision) }

  // Reading all of a volunteer's records is slow, so it waits until they need the room.
  if state.quota_used(volunteer) >= max_judged { state.forget_withdrawn(volunteer) }
  if state.quota_used(volunteer) >= max_judged { fail Refusal.over_quota }

  pair_id = first_unjudged(state, volunteer, vision) else fail Refusal.nothing_to_judge
  Session(id, pair_id, vision, state.staircase(pair_id, vision).rung)
}

fn first_unjudged(state: State, volunteer: Str, vision: Vision) -> Text? {
  claim if result is none { has_judged_all(state, volunteer, vision) }

  for row in state.staircases.all_by(it => it.queue).under(vision.name) {
    (pair_id, _) = row.key()
    if not state.judged.has((volunteer, pair_id)) { return pair_id }
  }

  none
}

spec fn has_judged_all(state: State, volunteer: Str, vision: Vision) -> Bool {
  every pair_id: Text {
    if state.staircases.row((pair_id, vision.name)) is not none {
      state.judged.row((volunteer, pair_id)) is not none
    }
  }
}
