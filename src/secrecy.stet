// Proves what the replies hide about a session. Each function makes a reply twice, with only a
// secret changed, and compares the two, refusals included. Nothing calls them.
import error
import ./access { Viewer }
import ./judging { NewAnswer, SessionResponse }
import ./reports
import ./session { Position, Session }
import ./state { State }

type ReplyOrRefusal<T> = replied(T) | refused(error.Error)

fn reply_or_refusal<T>(reply: fn() -> T fails error.Error) -> ReplyOrRefusal<T> {
  :replied(reply() catch refusal { return :refused(refusal) })
}

fn reply_to_answer(
  take state: State,
  viewer: Viewer,
  id: Str,
  new: NewAnswer,
) -> ReplyOrRefusal<SessionResponse> {
  // allow(lost-edit): only the reply is compared.
  :replied(judging.answer(edit state, viewer, id, new) catch refusal { return :refused(refusal) })
}

// An open session shows its current trial, and nothing of the later ones. Of the earlier answers it
// shows only the step that they led to, which controls don't move.
pub fn showing_hides_other_trials(
  edit state: State,
  viewer: Viewer,
  id: Str,
  other: Session,
) -> ProofOnly<Bool> fails nothing {
  claim result

  session = state.sessions.get(viewer.member()) else return proof_only(true)
  before = reply_or_refusal(() => judging.show(state, viewer, id))
  state.sessions.put(viewer.member(), other)
  after = reply_or_refusal(() => judging.show(state, viewer, id))
  proof_only(if session.looks_like(other, 1) { identical(before, after) })
}

// The same goes for the reply to any answer but the last, which shows the next trial. If the answer
// is to a control or in a check, the reply doesn't depend on the choice either.
pub fn answering_hides_other_trials(
  edit state: State,
  viewer: Viewer,
  id: Str,
  new: NewAnswer,
  other: Session,
  other_choice: Position,
) -> ProofOnly<Bool> fails nothing {
  claim result

  session = state.sessions.get(viewer.member()) else return proof_only(true)
  before = reply_to_answer(copy state, viewer, id, new)
  state.sessions.put(viewer.member(), other)
  after = reply_to_answer(copy state, viewer, id, NewAnswer { ..new, choice: other_choice })
  proof_only(
    if session.looks_like(other, 2)
        and (other_choice == new.choice
          or session.is_at_control()
          or session.checked_colors is not none) {
      identical(before, after)
    }
  )
}

// Nobody else's session makes any difference to what a member is told about sessions.
pub fn sessions_are_private(
  edit state: State,
  viewer: Viewer,
  id: Str,
  new: NewAnswer,
  volunteer: Str,
  other: Session?,
) -> ProofOnly<Bool> fails nothing {
  claim result

  if volunteer == viewer.member() { return proof_only(true) }
  shown = reply_or_refusal(() => judging.show(state, viewer, id))
  answered = reply_to_answer(copy state, viewer, id, new)
  replace_session(edit state, volunteer, other)
  shown_after = reply_or_refusal(() => judging.show(state, viewer, id))
  answered_after = reply_to_answer(copy state, viewer, id, new)
  proof_only(identical(shown, shown_after) and identical(answered, answered_after))
}

// No session shows in a report, even the designer's own. Only the answers that were counted do.
pub fn reports_hide_sessions(
  edit state: State,
  viewer: Viewer,
  id: Str,
  volunteer: Str,
  other: Session?,
) -> ProofOnly<Bool> fails nothing {
  claim result

  before = reply_or_refusal(() => reports.theme_report(state, viewer, id))
  replace_session(edit state, volunteer, other)
  after = reply_or_refusal(() => reports.theme_report(state, viewer, id))
  proof_only(identical(before, after))
}

fn replace_session(edit state: State, volunteer: Str, other: Session?) {
  if other is some(session) {
    state.sessions.put(volunteer, session)
  } else {
    state.sessions.remove(volunteer)
  }
}
