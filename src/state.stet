// The stored data, and the rules that every change to it has to pass.
import server/private_rows { Private }
import server/saved_state { Tx }
import server/store
import ./advice { Group, Offer }
import ./checks { Checks }
import ./color { Color, ColorPair }
import ./palette { Link, Outcome, Palette, Places, Solution }
import ./session { Session }
import ./staircase { Staircase }
import ./twins { CheckedPair, Rejections }
import ./vision { Vision }

// Each member's quotas. They also keep a member's rows few enough to delete in one change.
const max_themes = 1_000
const max_pairs = 1_000
pub const max_counted = 10_000  // ordinary sessions and checks together

pub type Name = Text where 1 <= it.size <= 200

pub data Theme { name: Name }

// Volunteers are shown shades of the colors, but the name is for the designer, who is its owner.
pub data Pair {
  theme_id: Text,
  name: Private<Name>,
  colors: ColorPair,
  places: Places? = none,  // This is none unless the pair is one of its theme's palette.
}

pub fn Pair.designer(self) -> Str { @name.owner }

pub fn Pair.theme_key(self) -> (Text, Text) { (@designer(), @theme_id) }

pub data PairIndexes {
  designer: store.Index<Text>,
  theme: store.Index<(Text, Text)>,
  palette: store.Index<(Text, Text)>,
}

pub PairIndexes is store.Indexes<Text, Pair> {
  fn add_keys(edit self, _id: Text, pair: Pair) {
    @designer.add(pair.designer())
    @theme.add(pair.theme_key())
    if pair.places is not none { @palette.add(pair.theme_key()) }
  }
}

// Each kind of vision has a queue of its own. The pairs that aren't settled for it come first, by
// id, which is oldest first, so that scarce volunteers settle some pairs instead of touching them
// all. The rest follow, by how few answers they have. queue.stet merges the checks in.
pub data StaircaseIndexes { queue: store.Index<(Text, Int, Text)> }

pub StaircaseIndexes is store.Indexes<(Text, Text), Staircase> {
  fn add_keys(edit self, key: (Text, Text), staircase: Staircase) {
    (pair_id, vision) = key
    answers = staircase.answer_count()
    rank = if advice.is_settled(answers, staircase.estimate()) { answers } else { 0 }
    @queue.add((vision, rank, pair_id))
  }
}

pub data OfferIndexes { vision: store.Index<Text> }

pub OfferIndexes is store.Indexes<Text, Offer> {
  fn add_keys(edit self, _pair_id: Text, offer: Offer) {
    claim every name: Text {
      @vision.has(name)
        == ((old @vision).has(name) or any vision in offer.visions { vision.name == name })
    }

    for vision in offer.visions { @vision.add(vision.name) }
  }
}

// What a theme's evidence has shown: the colors that its pairs reject, and how its palette came
// out. That's all that a pair's offer needs to know of the theme's other pairs.
pub data ThemeFindings { rejections: Rejections, outcome: Outcome? }

// This takes the place of defaults. A stored field's default is recorded in saved/ with the code
// that it calls, so it would pin `Rejections.new` and all that it uses.
fn ThemeFindings.empty() -> ThemeFindings {
  ThemeFindings { rejections: Rejections(), outcome: none }
}

pub type State {
  // By designer and theme id.
  pub themes: store.Table<(Text, Text), Private<Theme>> = store.Table(),
  // By the key of its theme.
  pub palettes: store.Table<(Text, Text), Palette> = store.Table(),
  // By pair id.
  pub pairs: store.Table<Text, Pair, store.InMemory, PairIndexes> = store.Table(),
  // By pair id and the name of a Vision. Every pair has one for each.
  pub staircases: store.Table<(Text, Text), Staircase, store.InMemory, StaircaseIndexes> =
    store.Table(),
  // Each volunteer's latest session, by their id. Its private fields hide the odd swatches.
  pub sessions: store.Table<Text, Session> = store.Table(),
  // The pairs for which a volunteer has been counted, by volunteer and pair id.
  pub judged: store.Table<(Text, Text), ()> = store.Table(),
  // By pair id. A pair has no row until its first check is counted.
  pub checks: store.Table<Text, Checks> = store.Table(),
  // The checks for which a volunteer has been counted, by volunteer, pair id and colors.
  pub checked: store.Table<(Text, Text, ColorPair), ()> = store.Table(),
  // What `offer_due` gives for each pair id, so that the queue needn't work through every pair.
  pub offers: store.Table<Text, Offer, store.InMemory, OfferIndexes> = store.Table(),
  // What `findings_due` gives for each theme, so that an offer needn't read its other pairs.
  pub findings: store.Table<(Text, Text), ThemeFindings> = store.Table(),
  // The version of the rules by which main last worked out all the offers, and what they rest on.
  pub offers_version: Int = 0,
}

// These are the names that older data has.
pub State is store.Tables {
  removed = ["shades", "has_offers"]
  findings as "standings"
}

pub const database = saved_state.Database<State>.new()

pub fn State.add_pair(edit self, id: Str, take pair: Pair) {
  @pairs.insert(id, pair)
  for vision in Vision.all { @staircases.insert((id, vision.name), Staircase()) }
}

// Whether `earlier` has lost no pair or answer, and any new staircase is a new pair's, and empty.
pub spec fn State.has_only_gained_pairs(self, earlier: State) -> Bool {
  (every id: Text {
    earlier.pairs.row(id) is none or identical(@pairs.row(id), earlier.pairs.row(id))
  })
    and every key: (Text, Text) {
      identical(@staircases.row(key), earlier.staircases.row(key))
        or (earlier.staircases.row(key) is none
          and earlier.pairs.row(key.0) is none
          and @staircases.row(key) == Staircase())
    }
}

pub fn State.remove_pair(edit self, id: Str) {
  @pairs.remove(id)
  _ = @staircases.remove_range(:under(id))
  @checks.remove(id)
  @offers.remove(id)
}

pub fn State.remove_palette(edit self, key: (Text, Text)) {
  @palettes.remove(key)
  spec earlier = self
  for id in @pairs.all_with_key(it => it.palette, key).keys() {
    invariant @has_only_lost_pairs(earlier)
    invariant every other: Text {
      @pairs.row(other) is not none
        or earlier.pairs.row(other) is none
        or earlier.pairs.row(other)?.theme_key() == key
    }

    @remove_pair(id)
  }

  @update_findings(key)
}

pub fn State.remove_theme(edit self, key: (Text, Text)) {
  claim @has_only_lost_themes(old self)

  @themes.remove(key)
  @palettes.remove(key)
  @findings.remove(key)
  for id in @pairs.all_with_key(it => it.theme, key).keys() {
    invariant @has_only_lost_themes(old self)

    @remove_pair(id)
  }
}

// Whether nothing was added to the pairs or evidence of `earlier`, and no offer left its pair.
spec fn State.has_only_lost_pairs(self, earlier: State) -> Bool {
  (every id: Text {
    identical(@offers.row(id), earlier.offers.row(id))
      or (@offers.row(id) is none and @pairs.row(id) is none)
  })
    and (every id: Text {
      @checks.row(id) is none or identical(@checks.row(id), earlier.checks.row(id))
    })
    and (every id: Text {
      @pairs.row(id) is none or identical(@pairs.row(id), earlier.pairs.row(id))
    })
    and every key: (Text, Text) {
      @staircases.row(key) is none or identical(@staircases.row(key), earlier.staircases.row(key))
    }
}

// The same, and a pair, a palette or a theme's findings are gone only if that theme is.
spec fn State.has_only_lost_themes(self, earlier: State) -> Bool {
  @has_only_lost_pairs(earlier)
    and (every id: Text {
      if @pairs.row(id) is none and earlier.pairs.row(id) is some(pair) {
        @has_no_theme(pair.theme_key())
      }
    })
    and every theme: (Text, Text) {
      @has_no_theme(theme)
        or (identical(@themes.row(theme), earlier.themes.row(theme))
          and identical(@palettes.row(theme), earlier.palettes.row(theme))
          and identical(@findings.row(theme), earlier.findings.row(theme)))
    }
}

spec fn State.has_no_theme(self, theme: (Text, Text)) -> Bool {
  @themes.row(theme) is none and @palettes.row(theme) is none and @findings.row(theme) is none
}

pub fn State.staircase(self, pair_id: Str, vision: Vision) -> Staircase {
  @staircases.get((pair_id, vision.name)) else panic("every pair has a staircase for each vision")
}

pub fn State.groups(self, pair_id: Str) -> List<Group> {
  claim result == @stored_groups(pair_id)

  Vision.all.map(vision => Group(vision, @staircase(pair_id, vision)))
}

// This is for claims, which can't call `groups`, since it panics if a staircase is missing.
pub spec fn State.stored_groups(self, pair_id: Str) -> [Group] {
  Vision.all.map(vision => Group(vision, @staircases.row((pair_id, vision.name)) else Staircase()))
}

pub fn State.checks_of(self, pair_id: Str) -> Checks { @checks.get(pair_id) else Checks() }

// What's rejected for each set of the theme's twins, read afresh from their checks.
pub fn State.rejections(self, theme: (Text, Text)) -> Rejections {
  claim result.are_those_of(@checked_pairs(theme))
  claim @are_covered(result, theme)

  Rejections(@checked_pairs(theme))
}

fn State.checked_pairs(self, theme: (Text, Text)) -> List<CheckedPair> {
  claim every each in result {
    any id: Text {
      @pairs.row(id) is some(pair)
        and pair.theme_key() == theme
        and each.submitted == pair.colors
        and each.checks == @checks_of(id)
    }
  }

  @pairs
    .all_with_key(it => it.theme, theme)
    .to_list()
    .map(((id, pair)) => CheckedPair { submitted: pair.colors, checks: @checks_of(id) })
}

// Whether these have all that's rejected for any of the theme's pairs.
pub spec fn State.are_covered(self, rejections: Rejections, theme: (Text, Text)) -> Bool {
  every id: Text {
    if @pairs.row(id) is some(pair) and pair.theme_key() == theme {
      every vision: Vision {
        rejections.covers(CheckedPair { submitted: pair.colors, checks: @checks_of(id) }, vision)
      }
    }
  }
}

// Returns none if the theme has no palette. `rejections` are the theme's.
pub fn State.solution(self, theme: (Text, Text), rejections: Rejections) -> Solution? {
  claim (result is none) == (@palettes.row(theme) is none)
  claim if result is some(solution) {
    @palettes.row(theme) is some(stored)
      and solution.solves(stored.colors, stored.fixed, @links(theme, rejections))
  }

  claim if result is some(:suggested(choice)) { @gives_needs(choice, theme, rejections) }

  stored = try @palettes.get(theme)
  palette.solve(stored.colors, stored.fixed, @links(theme, rejections))
}

// The pairs that are left in a theme's palette, oldest first.
pub fn State.links(self, theme: (Text, Text), rejections: Rejections) -> List<Link> {
  claim every link in result { @is_link(link, theme, rejections) }
  claim every id: Text {
    if @pairs.row(id) is some(pair) and pair.theme_key() == theme and pair.places is not none {
      any link in result { link.pair_id == id }
    }
  }

  @pairs.all_with_key(it => it.palette, theme).to_list().map(((pair_id, pair)) => Link {
    pair_id,
    places: pair.places else panic("only a palette's pairs are in this index"),
    need: advice.need(pair.colors, @groups(pair_id), rejections)?.separation,
  })
}

// Whether these colors put each pair of the theme's palette at least as far apart as it needs.
pub spec fn State.gives_needs(
  self,
  choice: [Color],
  theme: (Text, Text),
  rejections: Rejections,
) -> Bool {
  every id: Text {
    if @pairs.row(id) is some(pair) and pair.theme_key() == theme and pair.places is some(places) {
      advice.need(pair.colors, @stored_groups(id), rejections) is some(need)
        and max(places.first, places.second) < choice.size
        and need.separation <= places.pick(choice).separation()
    }
  }
}

spec fn State.is_link(self, link: Link, theme: (Text, Text), rejections: Rejections) -> Bool {
  @pairs.row(link.pair_id) is some(pair)
    and pair.theme_key() == theme
    and pair.places == link.places
    and link.need == advice.need(pair.colors, @stored_groups(link.pair_id), rejections)?.separation
}

// A session's answers are counted here, all at once, when it has passed.
pub fn State.save_session(edit self, volunteer: Str, session: Session) {
  @sessions.put(volunteer, session)
  if session.status() is not :passed { return }

  pair_id = session.pair_id
  if session.checked_colors is some(colors) {
    @checks.put(pair_id, @checks_of(pair_id).after(session.vision, colors, session.answers()))
    @checked.insert((volunteer, pair_id, colors), ())
  } else {
    moved = @staircase(pair_id, session.vision).after(session.answers())
    @staircases.put(staircase_key(session), moved)
    @judged.insert((volunteer, pair_id), ())
  }

  // An ordinary session on a single pair matters to no other.
  if @pairs.get(pair_id) is some(pair)
      and (session.checked_colors is not none or pair.places is not none) {
    @update_findings(pair.theme_key())
  }

  @update_offer(pair_id)
}

// Returns none if the theme's pairs have nothing to share.
fn State.findings_due(self, theme: (Text, Text)) -> ThemeFindings? {
  if not @themes.has(theme) { return none }

  rejections = @rejections(theme)
  due = ThemeFindings { outcome: @solution(theme, rejections)?.outcome(), rejections }
  if due == ThemeFindings.empty() { none } else { due }
}

// Replaces the palette's list of the colors that mustn't move.
pub fn State.fix_colors(edit self, theme: (Text, Text), fixed: [Size]) {
  claim @palettes.row(theme) is some(later) and later.fixed == fixed

  // No pair, answer, check or session is touched.
  claim identical(self, State {
    ..old self,
    palettes: @palettes,
    findings: @findings,
    offers: @offers,
  })

  stored = @palettes.get(theme) else panic("only a palette has colors to fix")
  @palettes.put(theme, Palette { ..stored, fixed })
  @update_findings(theme)
}

// Works out the theme's rejections and its palette's outcome again. Its offers follow them.
pub fn State.update_findings(edit self, theme: (Text, Text)) {
  claim @findings.get(theme) == @findings_due(theme)
  claim @findings.differs_only_at(old @findings, theme)
  claim if @has_due_offers(theme) returns are_due { are_due or identical(@findings, old @findings) }

  due = @findings_due(theme)
  if due == @findings.get(theme) { return }
  if due is some(findings) { @findings.put(theme, findings) } else { @findings.remove(theme) }

  ids = @pairs.all_with_key(it => it.theme, theme).keys()
  for done, id in ids {
    invariant every at in 0..done { @offers.row(ids[at]) == @offer_due(ids[at]) }

    @update_offer(id)
  }
}

fn State.has_due_offers(self, theme: (Text, Text)) -> Bool {
  @pairs.all_with_key(it => it.theme, theme).keys().all(id => @offers.get(id) == @offer_due(id))
}

fn State.has_due_findings(self, theme: (Text, Text)) -> Bool {
  @findings.get(theme) == @findings_due(theme)
}

fn State.offer_due(self, pair_id: Str) -> Offer? {
  pair = try @pairs.get(pair_id)
  groups = @groups(pair_id)
  findings = @findings.get(pair.theme_key()) else ThemeFindings.empty()
  advised = advice.advise(pair.colors, pair.places, findings.outcome, groups, findings.rejections)
  advised.offer(groups, @checks_of(pair_id))
}

pub fn State.update_offer(edit self, pair_id: Str) {
  if @offer_due(pair_id) is some(offer) {
    @offers.put(pair_id, offer)
  } else {
    @offers.remove(pair_id)
  }
}

pub fn State.quota_used(self, volunteer: Str) -> Int {
  @judged.count_under(volunteer) + @checked.count_under(volunteer)
}

// Removes a volunteer's records of pairs that are gone. `remove_pair` leaves those behind, since
// they're other members' rows, and there may be any number of them.
pub fn State.forget_withdrawn(edit self, volunteer: Str) {
  claim every pair_id: Text {
    if @judged.has((volunteer, pair_id)) { @pairs.has(pair_id) }
  }

  claim every pair_id: Text {
    every colors: ColorPair {
      if @checked.has((volunteer, pair_id, colors)) { @pairs.has(pair_id) }
    }
  }

  for key in @judged.keys_in(:under(volunteer)) {
    (_, pair_id) = key
    if not @pairs.has(pair_id) { @judged.remove(key) }
  }

  for key in @checked.keys_in(:under(volunteer)) {
    (_, pair_id, _) = key
    if not @pairs.has(pair_id) { @checked.remove(key) }
  }
}

fn staircase_key(session: Session) -> (Text, Text) { (session.pair_id, session.vision.name) }

// Deletes what a removed member had. The library calls it as that member. Their answers stay in
// other designers' tallies, which name nobody.
pub fn State.remove_member(edit self, edit tx: Tx, _member_id: Str) {
  claim @has_only_lost_themes(old self)

  // A new table won't compile until it's listed here.
  State {
    themes: _,
    palettes: _,
    pairs: _,
    staircases: _,
    sessions: _,
    judged: _,
    checks: _,
    checked: _,
    offers: _,
    findings: _,
    offers_version: _,
  } = self

  if tx.members.get(tx.user_id) is not none { panic("only a removed member's rows are deleted") }

  for key in @themes.keys_in(:under(tx.user_id)) {
    invariant @has_only_lost_themes(old self)

    @remove_theme(key)
  }

  @sessions.remove(tx.user_id)
  _ = @judged.remove_range(:under(tx.user_id))
  _ = @checked.remove_range(:under(tx.user_id))
}

pub State is saved_state.Stored {
  keeps_members = true

  fn rules(before: State, after: State, edit tx: Tx) {
    // A new table won't compile until it's listed here.
    State {
      themes,
      palettes,
      pairs,
      staircases,
      sessions,
      judged,
      checks,
      checked,
      offers,
      findings,
      offers_version: _,
    } = after

    member = tx.user_id

    own_themes = themes.all_changes(before.themes, ((designer, _), _, _) => designer == member)
      and themes.all_new_values(before.themes, row => row.owner, owner => owner == member)
    kept_own_themes = tx.keeps_rule("a designer can change only their own themes", own_themes)
    proved require kept_own_themes

    own_pairs = pairs.all_old_rows(before.pairs, pair => pair.designer() == member)
      and pairs.all_new_values(before.pairs, pair => pair.name.owner, owner => owner == member)
    kept_own_pairs = tx.keeps_rule("a designer can change only their own pairs", own_pairs)
    proved require kept_own_pairs

    own_palettes = palettes.all_changes(before.palettes, ((designer, _), old_row, new_row) => {
      designer == member and match (old_row, new_row) {
        (_, none) => true
        (none, some(added)) => added.names.owner == member and added.fixed.is_empty()
        (some(earlier), some(later)) => later == Palette { ..earlier, fixed: later.fixed }
      }
    })

    kept_own_palettes = tx.keeps_rule(
      "a designer can change only their own palettes, and edit only which colors are fixed",
      own_palettes,
    )
    proved require kept_own_palettes

    // Without this, a palette could be solved for answers that were about other colors.
    pairs_follow_palette = pairs.all_changes(before.pairs, (_, _, new_row) => {
      pair = new_row else return true
      places = pair.places else return true
      not before.palettes.has(pair.theme_key())
        and palettes.get(pair.theme_key()) is some(palette)
        and palette.colors.get(places.first) == pair.colors.first
        and palette.colors.get(places.second) == pair.colors.second
    })
      and palettes.all_changes(before.palettes, (key, _, new_row) => {
        new_row is not none or pairs.count_by(it => it.palette, key) == 0
      })

    tx.guard_rule(
      "a palette's pairs have its colors, and arrive and leave with it",
      pairs_follow_palette,
    )

    own_session = sessions.all_changes(before.sessions, (volunteer, _, _) => volunteer == member)
    kept_own_session = tx.keeps_rule("a volunteer can change only their own session", own_session)
    proved require kept_own_session

    moved_by_passes = staircases.all_changes(before.staircases, (key, old_row, new_row) => {
      (some(earlier), some(later)) = (old_row, new_row) else return true
      sessions.get(member) is some(session)
        and session.status() is :passed
        and session.checked_colors is none
        and key == staircase_key(session)
        and later == earlier.after(session.answers())
    })

    kept_moved_by_passes = tx.keeps_rule(
      "a staircase moves only by the answers of a session that passed",
      moved_by_passes,
    )
    proved require kept_moved_by_passes

    counted_once = staircases.all_changes(before.staircases, ((pair_id, _), old_row, new_row) => {
      old_row is none
        or new_row is none
        or (judged.has((member, pair_id)) and not before.judged.has((member, pair_id)))
    })

    kept_counted_once = tx.keeps_rule("a volunteer is counted once for a pair", counted_once)
    proved require kept_counted_once

    // Without this, one change could forget a volunteer, and the next count them again.
    record_lasts = judged.all_changes(before.judged, ((volunteer, pair_id), _, new_row) => {
      new_row is not none or not pairs.has(pair_id) or tx.members.get(volunteer) is none
    })
      and checked.all_changes(before.checked, ((volunteer, pair_id, _), _, new_row) => {
        new_row is not none or not pairs.has(pair_id) or tx.members.get(volunteer) is none
      })

    kept_record_lasts = tx.keeps_rule(
      "a record of a judged pair or a check lasts as long as the volunteer and the pair",
      record_lasts,
    )
    proved require kept_record_lasts

    // Without this, a change could get round those by replacing a staircase.
    follows_pair = staircases.all_changes(before.staircases, ((pair_id, _), old_row, new_row) => {
      match (old_row, new_row) {
        (none, some(added)) => added == Staircase() and not before.pairs.has(pair_id)
        (_, none) => not pairs.has(pair_id)
        (some(_), some(_)) => true
      }
    })

    kept_follows_pair =
      tx.keeps_rule("a staircase starts empty, and lasts as long as its pair", follows_pair)
    proved require kept_follows_pair

    is_unedited =
      pairs.all_changes(before.pairs, (_, old_row, new_row) => old_row is none or new_row is none)
    kept_is_unedited = tx.keeps_rule("a pair can't be edited", is_unedited)
    proved require kept_is_unedited

    // Without this, a pair could be removed and then put back with new colors and the old answers.
    brings_staircases = pairs.all_changes(before.pairs, (id, _, new_row) => {
      Vision.all.all(vision => {
        row = staircases.get((id, vision.name))
        if new_row is none { row is none } else { row == Staircase() }
      })
    })

    kept_brings_staircases =
      tx.keeps_rule("a pair arrives with no answers, and leaves none behind", brings_staircases)
    proved require kept_brings_staircases

    checked_by_passes = checks.all_changes(before.checks, (pair_id, _, new_row) => {
      later = new_row else return true
      sessions.get(member) is some(session)
        and session.status() is :passed
        and session.checked_colors is some(colors)
        and session.pair_id == pair_id
        and later == before.checks_of(pair_id).after(session.vision, colors, session.answers())
        and checked.has((member, pair_id, colors))
        and not before.checked.has((member, pair_id, colors))
    })

    kept_checked_by_passes = tx.keeps_rule(
      "only a check that passed is counted, and a volunteer once for its colors",
      checked_by_passes,
    )
    proved require kept_checked_by_passes

    // Without this, a change could undo a rejection, or hand a pair's checks on to a new one.
    checks_follow_pair = checks.all_changes(
      before.checks,
      (id, _, new_row) => (new_row is not none) == pairs.has(id),
    )
      and pairs.all_changes(
        before.pairs,
        (id, _, new_row) => new_row is not none or not checks.has(id),
      )
    kept_checks_follow_pair =
      tx.keeps_rule("counted checks last just as long as their pair", checks_follow_pair)
    proved require kept_checks_follow_pair

    passes_count = sessions.all_changes(before.sessions, (_, old_row, new_row) => {
      session = new_row else return true
      if new_row == old_row or session.status() is not :passed { return true }
      if session.checked_colors is some(colors) {
        return after.checks_of(session.pair_id)
          == before.checks_of(session.pair_id).after(session.vision, colors, session.answers())
      }

      before.staircases.get(staircase_key(session)) is some(earlier)
        and staircases.get(staircase_key(session)) == earlier.after(session.answers())
    })

    kept_passes_count = tx.keeps_rule("a session that passes is counted", passes_count)
    proved require kept_passes_count

    // Without this, a change could take back a missed control, or move answers to another group.
    steps_in_order = sessions.all_changes(before.sessions, (_, old_row, new_row) => {
      session = new_row else return true
      (old_row is some(earlier) and session.follows(earlier))
        or (staircases.get(staircase_key(session)) is some(group) and session.is_new_at(group.rung))
        or (offers.get(session.pair_id) is some(offer)
          and offer.visions.has(session.vision)
          and session.is_new_check_of(offer.colors))
    })

    kept_steps_in_order = tx.keeps_rule(
      "a session starts at its group's step or on its offer, and takes one answer at a time",
      steps_in_order,
    )
    proved require kept_steps_in_order

    offers_follow_pair = offers.all_changes(
      before.offers,
      (id, _, new_row) => new_row is none or pairs.has(id),
    )
      and pairs.all_changes(
        before.pairs,
        (id, _, new_row) => new_row is not none or not offers.has(id),
      )
    kept_offers_follow_pair =
      tx.keeps_rule("an offer of a check ends with its pair", offers_follow_pair)
    proved require kept_offers_follow_pair

    offers_are_due = offers.all_changes(before.offers, (id, _, new_row) => {
      not pairs.has(id) or new_row == after.offer_due(id)
    })

    kept_offers_are_due = tx.keeps_rule("only the check that's due is offered", offers_are_due)
    proved require kept_offers_are_due

    offers_keep_up = checks.all_changes(before.checks, (id, _, new_row) => {
      new_row is none or offers.get(id) == after.offer_due(id)
    })
      and staircases.all_changes(before.staircases, ((id, _), old_row, new_row) => {
        old_row is none or new_row is none or offers.get(id) == after.offer_due(id)
      })

    kept_offers_keep_up = tx.keeps_rule("new evidence updates its pair's offer", offers_keep_up)
    proved require kept_offers_keep_up

    findings_are_due = findings.all_changes(before.findings, (theme, _, new_row) => {
      new_row == after.findings_due(theme)
        and (not themes.has(theme) or after.has_due_offers(theme))
    })

    kept_findings_are_due = tx.keeps_rule(
      "a theme's findings are what its evidence gives, and its offers follow them",
      findings_are_due,
    )
    proved require kept_findings_are_due

    findings_keep_up = checks.all_changes(before.checks, (id, _, new_row) => {
      (some(_), some(pair)) = (new_row, pairs.get(id)) else return true
      after.has_due_findings(pair.theme_key())
    })
      and staircases.all_changes(before.staircases, ((id, _), old_row, new_row) => {
        (some(_), some(_), some(pair)) = (old_row, new_row, pairs.get(id)) else return true
        pair.places is none or after.has_due_findings(pair.theme_key())
      })
      and pairs.all_old_rows(before.pairs, pair => {
        // A deleted palette is looked at once, below, and not for each of its hundreds of pairs.
        (before.palettes.has(pair.theme_key()) and not palettes.has(pair.theme_key()))
          or after.has_due_findings(pair.theme_key())
      })
      and palettes.all_changes(before.palettes, (theme, old_row, _) => {
        old_row is none or after.has_due_findings(theme)
      })

    kept_findings_keep_up = tx.keeps_rule(
      "new evidence, a withdrawal or a fixed color updates its theme's findings",
      findings_keep_up,
    )
    proved require kept_findings_keep_up

    own_record = judged.all_changes(before.judged, ((volunteer, _), _, _) => volunteer == member)
      and checked.all_changes(before.checked, ((volunteer, _, _), _, _) => volunteer == member)
    kept_own_record =
      tx.keeps_rule("a volunteer can change only their own record of pairs and checks", own_record)
    proved require kept_own_record

    tx.guard_rule(
      "a designer's themes are within the quota",
      themes.count_under(member) <= max_themes,
      message: "You have too many themes.",
    )

    tx.guard_rule(
      "a designer's pairs are within the quota",
      pairs.count_by(it => it.designer, member) <= max_pairs,
      message: "You have too many pairs.",
    )
  }
}
