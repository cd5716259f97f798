// Which pair a volunteer is asked about next.
import ./session { Session }
import ./state { State }
import ./vision { Vision }

// Returns a session on the pair that has waited longest, or none if there's nothing to judge.
pub fn next_session(state: State, vision: Vision, id: Str) -> Session? {
  for row in state.staircases.all_by(it => it.queue).under(vision.name) {
    (pair_id, _) = row.key()
    return Session(id, pair_id, vision, row.value().rung)
  }

  none
}
