// The rules that every change to the stored data has to pass. A change is refused for the first one
// that it breaks.
part of state

pub State is saved_state.Stored {
  keeps_members = true

  fn rules(before: State, after: State, edit tx: Tx) {
    // A new table won't compile until it's listed here.
    State {
      themes: _,
      palettes: _,
      pairs: _,
      staircases: _,
      sessions: _,
      judged: _,
      checks: _,
      checked: _,
      offers: _,
      findings: _,
      offers_version: _,
    } = after

    keep_ownership(before, after, edit tx)
    keep_pairs_whole(before, after, edit tx)
    keep_counting_fair(before, after, edit tx)
    keep_offers_current(before, after, edit tx)
    guard_quotas(after, edit tx)

    // A function passes its helpers' `proved require` lines on to its callers, which here are all
    // the routes, only if it has such a line itself.
    proved require true
  }
}

// Members change only their own rows.
fn keep_ownership(before: State, after: State, edit tx: Tx) {
  State { themes, palettes, pairs, sessions, judged, checked, .. } = after
  member = tx.user_id

  own_themes = themes.all_changes(before.themes, ((designer, _), _, _) => designer == member)
    and themes.all_new_values(before.themes, row => row.owner, owner => owner == member)
  kept_own_themes = tx.keeps_rule("a designer can change only their own themes", own_themes)
  proved require kept_own_themes

  own_pairs = pairs.all_old_rows(before.pairs, pair => pair.designer() == member)
    and pairs.all_new_values(before.pairs, pair => pair.name.owner, owner => owner == member)
  kept_own_pairs = tx.keeps_rule("a designer can change only their own pairs", own_pairs)
  proved require kept_own_pairs

  own_palettes = palettes.all_changes(before.palettes, ((designer, _), old_row, new_row) => {
    designer == member and match (old_row, new_row) {
      (_, none) => true
      (none, some(added)) => added.names.owner == member and added.fixed.is_empty()
      (some(earlier), some(later)) => later == Palette { ..earlier, fixed: later.fixed }
    }
  })

  kept_own_palettes = tx.keeps_rule(
    "a designer can change only their own palettes, and edit only which colors are fixed",
    own_palettes,
  )
  proved require kept_own_palettes

  own_session = sessions.all_changes(before.sessions, (volunteer, _, _) => volunteer == member)
  kept_own_session = tx.keeps_rule("a volunteer can change only their own session", own_session)
  proved require kept_own_session

  own_record = judged.all_changes(before.judged, ((volunteer, _), _, _) => volunteer == member)
    and checked.all_changes(before.checked, ((volunteer, _, _), _, _) => volunteer == member)
  kept_own_record =
    tx.keeps_rule("a volunteer can change only their own record of pairs and checks", own_record)
  proved require kept_own_record
}

// A pair's colors never change, and its other rows come and go with it.
fn keep_pairs_whole(before: State, after: State, edit tx: Tx) {
  State { palettes, pairs, staircases, checks, offers, .. } = after

  // Without this, a palette could be solved for answers that were about other colors.
  pairs_follow_palette = pairs.all_changes(before.pairs, (_, _, new_row) => {
    pair = new_row else return true
    places = pair.places else return true
    not before.palettes.has(pair.theme_key())
      and palettes.get(pair.theme_key()) is some(palette)
      and palette.colors.get(places.first) == pair.colors.first
      and palette.colors.get(places.second) == pair.colors.second
  })
    and palettes.all_changes(before.palettes, (key, _, new_row) => {
      new_row is not none or pairs.count_by(it => it.palette, key) == 0
    })

  tx.guard_rule(
    "a palette's pairs have its colors, and arrive and leave with it",
    pairs_follow_palette,
  )

  // Without this, a change could get round the rules of counting by replacing a staircase.
  follows_pair = staircases.all_changes(before.staircases, ((pair_id, _), old_row, new_row) => {
    match (old_row, new_row) {
      (none, some(added)) => added == Staircase() and not before.pairs.has(pair_id)
      (_, none) => not pairs.has(pair_id)
      (some(_), some(_)) => true
    }
  })

  kept_follows_pair =
    tx.keeps_rule("a staircase starts empty, and lasts as long as its pair", follows_pair)
  proved require kept_follows_pair

  is_unedited =
    pairs.all_changes(before.pairs, (_, old_row, new_row) => old_row is none or new_row is none)
  kept_is_unedited = tx.keeps_rule("a pair can't be edited", is_unedited)
  proved require kept_is_unedited

  // Without this, a pair could be removed and then put back with new colors and the old answers.
  brings_staircases = pairs.all_changes(before.pairs, (id, _, new_row) => {
    Vision.all.all(vision => {
      row = staircases.get((id, vision.name))
      if new_row is none { row is none } else { row == Staircase() }
    })
  })

  kept_brings_staircases =
    tx.keeps_rule("a pair arrives with no answers, and leaves none behind", brings_staircases)
  proved require kept_brings_staircases

  // Without this, a change could undo a rejection, or hand a pair's checks on to a new one.
  checks_follow_pair = checks.all_changes(
    before.checks,
    (id, _, new_row) => (new_row is not none) == pairs.has(id),
  )
    and pairs.all_changes(
      before.pairs,
      (id, _, new_row) => new_row is not none or not checks.has(id),
    )
  kept_checks_follow_pair =
    tx.keeps_rule("counted checks last just as long as their pair", checks_follow_pair)
  proved require kept_checks_follow_pair

  offers_follow_pair = offers.all_changes(
    before.offers,
    (id, _, new_row) => new_row is none or pairs.has(id),
  )
    and pairs.all_changes(
      before.pairs,
      (id, _, new_row) => new_row is not none or not offers.has(id),
    )
  kept_offers_follow_pair =
    tx.keeps_rule("an offer of a check ends with its pair", offers_follow_pair)
  proved require kept_offers_follow_pair
}

// A session is counted just when it passes, and a volunteer only once.
fn keep_counting_fair(before: State, after: State, edit tx: Tx) {
  State { pairs, staircases, sessions, judged, checks, checked, offers, .. } = after
  member = tx.user_id

  moved_by_passes = staircases.all_changes(before.staircases, (key, old_row, new_row) => {
    (some(earlier), some(later)) = (old_row, new_row) else return true
    sessions.get(member) is some(session)
      and session.status() is :passed
      and session.checked_colors is none
      and key == staircase_key(session)
      and later == earlier.after(session.answers())
  })

  kept_moved_by_passes =
    tx.keeps_rule("a staircase moves only by the answers of a session that passed", moved_by_passes)
  proved require kept_moved_by_passes

  counted_once = staircases.all_changes(before.staircases, ((pair_id, _), old_row, new_row) => {
    old_row is none
      or new_row is none
      or (judged.has((member, pair_id)) and not before.judged.has((member, pair_id)))
  })

  kept_counted_once = tx.keeps_rule("a volunteer is counted once for a pair", counted_once)
  proved require kept_counted_once

  checked_by_passes = checks.all_changes(before.checks, (pair_id, _, new_row) => {
    later = new_row else return true
    sessions.get(member) is some(session)
      and session.status() is :passed
      and session.checked_colors is some(colors)
      and session.pair_id == pair_id
      and later == before.checks_of(pair_id).after(session.vision, colors, session.answers())
      and checked.has((member, pair_id, colors))
      and not before.checked.has((member, pair_id, colors))
  })

  kept_checked_by_passes = tx.keeps_rule(
    "only a check that passed is counted, and a volunteer once for its colors",
    checked_by_passes,
  )
  proved require kept_checked_by_passes

  // Without this, one change could forget a volunteer, and the next count them again.
  record_lasts = judged.all_changes(before.judged, ((volunteer, pair_id), _, new_row) => {
    new_row is not none or not pairs.has(pair_id) or tx.members.get(volunteer) is none
  })
    and checked.all_changes(before.checked, ((volunteer, pair_id, _), _, new_row) => {
      new_row is not none or not pairs.has(pair_id) or tx.members.get(volunteer) is none
    })

  kept_record_lasts = tx.keeps_rule(
    "a record of a judged pair or a check lasts as long as the volunteer and the pair",
    record_lasts,
  )
  proved require kept_record_lasts

  passes_count = sessions.all_changes(before.sessions, (_, old_row, new_row) => {
    session = new_row else return true
    if new_row == old_row or session.status() is not :passed { return true }
    if session.checked_colors is some(colors) {
      return after.checks_of(session.pair_id)
        == before.checks_of(session.pair_id).after(session.vision, colors, session.answers())
    }

    before.staircases.get(staircase_key(session)) is some(earlier)
      and staircases.get(staircase_key(session)) == earlier.after(session.answers())
  })

  kept_passes_count = tx.keeps_rule("a session that passes is counted", passes_count)
  proved require kept_passes_count

  // Without this, a change could take back a missed control, or move answers to another group.
  steps_in_order = sessions.all_changes(before.sessions, (_, old_row, new_row) => {
    session = new_row else return true
    (old_row is some(earlier) and session.follows(earlier))
      or (staircases.get(staircase_key(session)) is some(group) and session.is_new_at(group.rung))
      or (offers.get(session.pair_id) is some(offer)
        and offer.visions.has(session.vision)
        and session.is_new_check_of(offer.colors))
  })

  kept_steps_in_order = tx.keeps_rule(
    "a session starts at its group's step or on its offer, and takes one answer at a time",
    steps_in_order,
  )
  proved require kept_steps_in_order
}

// The findings and offers that are stored follow the evidence.
fn keep_offers_current(before: State, after: State, edit tx: Tx) {
  State { themes, palettes, pairs, staircases, checks, offers, findings, .. } = after

  offers_are_due = offers.all_changes(before.offers, (id, _, new_row) => {
    not pairs.has(id) or new_row == after.offer_due(id)
  })

  kept_offers_are_due = tx.keeps_rule("only the check that's due is offered", offers_are_due)
  proved require kept_offers_are_due

  offers_keep_up = checks.all_changes(before.checks, (id, _, new_row) => {
    new_row is none or offers.get(id) == after.offer_due(id)
  })
    and staircases.all_changes(before.staircases, ((id, _), old_row, new_row) => {
      old_row is none or new_row is none or offers.get(id) == after.offer_due(id)
    })

  kept_offers_keep_up = tx.keeps_rule("new evidence updates its pair's offer", offers_keep_up)
  proved require kept_offers_keep_up

  findings_are_due = findings.all_changes(before.findings, (theme, _, new_row) => {
    new_row == after.findings_due(theme) and (not themes.has(theme) or after.has_due_offers(theme))
  })

  kept_findings_are_due = tx.keeps_rule(
    "a theme's findings are what its evidence gives, and its offers follow them",
    findings_are_due,
  )
  proved require kept_findings_are_due

  findings_keep_up = checks.all_changes(before.checks, (id, _, new_row) => {
    (some(_), some(pair)) = (new_row, pairs.get(id)) else return true
    after.has_due_findings(pair.theme_key())
  })
    and staircases.all_changes(before.staircases, ((id, _), old_row, new_row) => {
      (some(_), some(_), some(pair)) = (old_row, new_row, pairs.get(id)) else return true
      pair.places is none or after.has_due_findings(pair.theme_key())
    })
    and pairs.all_old_rows(before.pairs, pair => {
      // A deleted palette is looked at once, below, and not for each of its hundreds of pairs.
      (before.palettes.has(pair.theme_key()) and not palettes.has(pair.theme_key()))
        or after.has_due_findings(pair.theme_key())
    })
    and palettes.all_changes(before.palettes, (theme, old_row, _) => {
      old_row is none or after.has_due_findings(theme)
    })

  kept_findings_keep_up = tx.keeps_rule(
    "new evidence, a withdrawal or a fixed color updates its theme's findings",
    findings_keep_up,
  )
  proved require kept_findings_keep_up
}

// Routes leave these to the store, which refuses with 409.
fn guard_quotas(after: State, edit tx: Tx) {
  State { themes, pairs, .. } = after
  member = tx.user_id

  tx.guard_rule(
    "a designer's themes are within the quota",
    themes.count_under(member) <= max_themes,
    message: "You have too many themes.",
  )

  tx.guard_rule(
    "a designer's pairs are within the quota",
    pairs.count_by(it => it.designer, member) <= max_pairs,
    message: "You have too many pairs.",
  )
}
