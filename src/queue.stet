// Which pair a volunteer is asked about next.
import ./session { Session }
import ./state { max_judged, State }
import ./vision { Vision }

pub type Refusal = nothing_to_judge | over_quota

// Returns a session on the first pair in the group's queue that the volunteer hasn't judged.
pub fn next_session(state: State, volunteer: Str, vision: Vision, id: Str) -> Session {
  claim if succeeds { not state.judged.has((volunteer, result.pair_id)) }
  claim if succeeds {
    result.vision == vision and result.has_odd_positions_from(Random.below.calls)
  }

  // It starts at the step that this kind of vision has reached.
  claim if succeeds {
    state.staircases.row((result.pair_id, vision.name)) is some(group)
      and result.is_new_at(group.rung)
  }

  if state.judged.count_under(volunteer) >= max_judged { fail Refusal.over_quota }

  for row in state.staircases.all_by(it => it.queue).under(vision.name) {
    (pair_id, _) = row.key()
    if state.judged.has((volunteer, pair_id)) { continue }
    return Session(id, pair_id, vision, row.value().rung)
  }

  fail Refusal.nothing_to_judge
}
