// Counting the sessions that pass, and keeping each volunteer's record of them.
part of state

// A session's answers are counted here, all at once, when it has passed.
pub fn State.save_session(edit self, volunteer: Str, session: Session) {
  @sessions.put(volunteer, session)
  if session.status() is not :passed { return }

  pair_id = session.pair_id
  if session.checked_colors is some(colors) {
    @checks.put(pair_id, @checks_of(pair_id).after(session.vision, colors, session.answers()))
    @checked.insert((volunteer, pair_id, colors), ())
  } else {
    moved = @staircase(pair_id, session.vision).after(session.answers())
    @staircases.put(staircase_key(session), moved)
    @judged.insert((volunteer, pair_id), ())
  }

  // An ordinary session on a single pair matters to no other.
  if @pairs.get(pair_id) is some(pair)
      and (session.checked_colors is not none or pair.places is not none) {
    @update_findings(pair.theme_key())
  }

  @update_offer(pair_id)
}

fn staircase_key(session: Session) -> (Text, Text) { (session.pair_id, session.vision.name) }

pub fn State.quota_used(self, volunteer: Str) -> Int {
  @judged.count_under(volunteer) + @checked.count_under(volunteer)
}

// Removes a volunteer's records of pairs that are gone. `remove_pair` leaves those behind, since
// they're other members' rows, and there may be any number of them.
pub fn State.forget_withdrawn(edit self, volunteer: Str) {
  claim every pair_id: Text {
    if @judged.has((volunteer, pair_id)) { @pairs.has(pair_id) }
  }

  claim every pair_id: Text {
    every colors: ColorPair {
      if @checked.has((volunteer, pair_id, colors)) { @pairs.has(pair_id) }
    }
  }

  for key in @judged.keys_in(:under(volunteer)) {
    (_, pair_id) = key
    if not @pairs.has(pair_id) { @judged.remove(key) }
  }

  for key in @checked.keys_in(:under(volunteer)) {
    (_, pair_id, _) = key
    if not @pairs.has(pair_id) { @checked.remove(key) }
  }
}
