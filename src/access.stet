// Who may do what. Any member may both design and volunteer, and has only their own rows. Handlers
// reach those through these functions, and don't test the caller themselves.

import error
import server/http
import server/private_rows { Private, Reader }
import server/saved_state { Tx }
import ./session { Session }
import ./state { Pair, State, Theme }

// Who is asking. The field is private, so that handlers can't read a private row themselves.
pub check Viewer { reader: Reader }

pub fn viewer_for(caller: http.SignedIn<Text>) -> Viewer {
  claim result.reader.owner == caller.id

  Viewer { reader: private_rows.read_as(caller.id) }
}

// Who a change is for, which a handler can't set.
pub fn writer_for(tx: Tx) -> Viewer {
  claim result.reader.owner == tx.user_id

  Viewer { reader: private_rows.read_as(tx.user_id) }
}

pub fn Viewer.member(self) -> Str { @reader.owner }

// The key of one of the viewer's rows.
pub fn Viewer.key(self, id: Str) -> (Text, Text) { (@member(), id) }

// Someone else's row gets 404, as if it didn't exist.
pub fn Viewer.open<T: Copy>(self, stored: Private<T>) -> T {
  claim succeeds == (stored.owner == @reader.owner)

  error.found(stored.read(@reader))
}

pub fn Viewer.theme(self, state: State, id: Str) -> Theme {
  @open(error.found(state.themes.get(@key(id))))
}

pub fn Viewer.pair(self, state: State, id: Str) -> Pair {
  pair = error.found(state.pairs.get(id))
  if pair.designer() != @member() { fail error.not_found() }
  pair
}

// A session that a newer one has replaced gets 404 too.
pub fn Viewer.session(self, state: State, id: Str) -> Session {
  session = error.found(state.sessions.get(@member()))
  if session.id != id { fail error.not_found() }
  session
}
