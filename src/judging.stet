// The routes by which a volunteer fetches trials and answers them. They reply with what `show` and
// `answer` return, and secrecy.stet proves what that hides, so keep the handlers free of logic.
import error
import json { Json }
import server/http { Created, Reply, Request, Response, SignedIn }
import server/verbs { Verbs }
import ./access { Viewer }
import ./queue
import ./session { Position, Question, Session, Status, trial_count }
import ./state { database, State }
import ./vision { Vision }

pub fn add_routes(edit router: http.Router<Text>) {
  router.write("POST /sessions", start_session)
  router.read("GET /sessions/:id", show_session)
  router.write("POST /sessions/:id/answers", answer_trial)
}

pub data SessionResponse {
  id: Text,
  vision: Vision,
  status: Status,
  trial_count: Int,
  trial: Question?,
}

pub SessionResponse is Json { writes_null = true }

// Whether this gives the session's status, and its current trial in its own pair's colors.
spec fn SessionResponse.describes(self, session: Session, state: State) -> Bool {
  @status == session.status()
    and state.pairs.row(session.pair_id) is some(pair)
    and @trial == session.question(pair.colors)
}

// Fails if the designer has withdrawn the pair.
fn response_for(state: State, session: Session) -> SessionResponse {
  claim if succeeds { result.describes(session, state) }

  pair = state.pairs.get(session.pair_id) else fail error.new(
    410,
    "This pair was withdrawn. Start another session.",
    code: "pair_withdrawn",
  )

  SessionResponse {
    id: session.id,
    vision: session.vision,
    status: session.status(),
    trial_count,
    trial: session.question(pair.colors),
  }
}

data NewSession is Json { vision: Vision }

fn start_session(caller: SignedIn<Text>, request: Request, new: NewSession) -> Response {
  database.write(request, caller, (state, tx) => {
    id = tx.new_id()
    session = queue.next_session(edit state, tx.user_id, new.vision, id) catch refusal {
      fail match refusal {
        :nothing_to_judge => error.conflict("There's no pair for you now.", code: "{refusal}")
        :over_quota => error.conflict("You've judged too many pairs.", code: "{refusal}")
      }
    }

    state.save_session(tx.user_id, session)
    Created(show(state, access.writer_for(tx), id)).respond()
  })
}

fn show_session(caller: SignedIn<Text>, request: Request, id: Str) -> SessionResponse {
  database.read(request, state => show(state, access.viewer_for(caller), id))
}

pub fn show(state: State, viewer: Viewer, id: Str) -> SessionResponse {
  claim if succeeds {
    state.sessions.row(viewer.member()) is some(session) and result.describes(session, state)
  }

  response_for(state, viewer.session(state, id))
}

pub data NewAnswer is Json { trial: Int, choice: Position }

fn answer_trial(caller: SignedIn<Text>, request: Request, id: Str, new: NewAnswer) -> Response {
  database.write(request, caller, (state, tx) => {
    http.json_of(200, answer(edit state, access.writer_for(tx), id, new))
  })
}

pub fn answer(edit state: State, viewer: Viewer, id: Str, new: NewAnswer) -> SessionResponse {
  // An answer to the current trial is always taken, unless the pair has been withdrawn.
  claim succeeds
    == ((old state).sessions.row(viewer.member()) is some(session)
      and session.id == id
      and session.is_at(new.trial)
      and (old state).pairs.has(session.pair_id))

  // The choice is saved as it was sent.
  claim if succeeds {
    state.sessions.row(viewer.member()) is some(saved)
      and saved.choice_at(new.trial) == new.choice
      and result.describes(saved, state)
  }

  var session = viewer.session(state, id)
  session.choose(new.trial, new.choice) catch refusal {
    fail match refusal {
      :session_over => error.conflict("This session is over.", code: "{refusal}")
      :not_current_trial => error.conflict("That isn't the current trial.", code: "{refusal}")
    }
  }

  response = response_for(state, session)  // This comes first, to refuse a withdrawn pair.
  state.save_session(viewer.member(), session)
  response
}
