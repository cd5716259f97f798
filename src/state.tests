// These tests break each rule in `State.rules` on purpose. The routes never do, so nothing else
// would notice if a rule were weakened or removed.

import server/members
import ./swatches

// Returns the first rule that `member` would break by this edit, or "" if there's none.
fn State.objection(self, member: Str, make_edit: fn(edit State)) -> Text {
  var after = copy self, tx = saved_state.fake_tx(member, Moment.epoch())
  make_edit(edit after)
  saved_state.run_rules(self, after, edit tx)
  if tx.broken_rule is some(rule) { rule.text() } else { "" }
}

fn State.allows(self, member: Str, make_edit: fn(edit State)) -> Bool {
  @objection(member, make_edit) == ""
}

fn State.put_theme(edit self, designer: Str, id: Str) {
  @themes.put((designer, id), Private(designer, Theme { name: "Dusk" }))
}

const ink = ColorPair { first: color.black, second: color.white }

fn pair_of(designer: Str) -> Pair {
  Pair { theme_id: "dusk", name: Private<Name>(designer, "ink and paper"), colors: ink }
}

// Ann has a theme, with one pair.
fn sample() -> State {
  var state = State {}
  state.put_theme("ann", "dusk")
  state.add_pair("ink", pair_of("ann"))
  state
}

test "a designer can change only their own themes" {
  expect sample().allows("ann", state => state.themes.remove(("ann", "dusk")))
  expect not sample().allows("bo", state => state.themes.remove(("ann", "dusk")))
  expect not sample().allows("bo", state => state.put_theme("ann", "dawn"))

  anns = Private("ann", Theme { name: "Dawn" })
  expect not sample().allows("bo", state => state.themes.put(("bo", "dawn"), anns))
}

test "a designer has at most 1,000 themes" {
  expect sample().allows("ann", state => for i in 0..999 { state.put_theme("ann", "{i}") })
  expect not sample().allows("ann", state => for i in 0..1_000 { state.put_theme("ann", "{i}") })
}

test "a designer can change only their own pairs" {
  expect sample().allows("ann", state => state.remove_pair("ink"))
  expect not sample().allows("bo", state => state.remove_pair("ink"))
  expect not sample().allows("bo", state => state.pairs.put("ink", pair_of("bo")))
  expect not sample().allows("bo", state => state.add_pair("link", pair_of("ann")))
}

test "a designer has at most 1,000 pairs" {
  pair = pair_of("ann")
  expect sample().allows("ann", state => for i in 0..999 { state.add_pair("{i}", pair) })
  expect not sample().allows("ann", state => for i in 0..1_000 { state.add_pair("{i}", pair) })
}

const dusk: (Text, Text) = ("ann", "dusk")

fn palette_of(designer: Str) -> Palette {
  Palette {
    names: Private<List<palette.ColorName>>(designer, ["ink", "paper", "edge"]),
    colors: [color.black, color.white, color.black],
  }
}

// Gives Ann's theme a palette, with a pair that has the id "text" and is ink on paper.
fn State.put_palette(edit self, places: Places = Places { first: 0, second: 1 }) {
  @palettes.put(dusk, palette_of("ann"))
  @add_pair("text", Pair { ..pair_of("ann"), places })
}

fn with_palette() -> State {
  var state = sample()
  state.put_palette()
  state
}

test "a designer can change only their own palettes, and edit only which colors are fixed" {
  expect sample().allows("ann", state => state.put_palette())
  expect with_palette().allows("ann", state => state.remove_palette(dusk))

  (owner, member) = each(("ann", "bo"), ("bo", "bo"), ("bo", "ann"))
  expect not sample().allows(member, state => state.palettes.put(dusk, palette_of(owner)))

  var bare = with_palette()
  bare.drop_pair_rows("text")
  expect not bare.allows("bo", state => state.remove_palette(dusk))
  expect not bare.allows("ann", state => {
    state.palettes.put(dusk, Palette { ..palette_of("ann"), colors: [] })
  })

  expect with_palette().allows("ann", state => state.fix_colors(dusk, [1]))
  expect not with_palette().allows("bo", state => state.fix_colors(dusk, [1]))

  fixed = Palette { ..palette_of("ann"), fixed: [1] }
  renamed = Palette { ..fixed, names: Private<List<palette.ColorName>>("ann", ["a", "b", "c"]) }
  expect not with_palette().allows("ann", state => state.palettes.put(dusk, renamed))
  expect not sample().allows("ann", state => state.palettes.put(dusk, fixed))
}

test "a palette's pairs have its colors, and arrive and leave with it" {
  rule = "a palette's pairs have its colors, and arrive and leave with it"
  (first, second) = each((1, 1), (0, 2), (0, 3))
  expect sample().objection("ann", state => state.put_palette(Places { first, second })) == rule
  expect with_palette().objection("ann", state => state.palettes.remove(dusk)) == rule

  late = Pair { ..pair_of("ann"), places: Places { first: 2, second: 1 } }
  expect each(sample(), with_palette()).objection("ann", state => state.add_pair("late", late))
    == rule
}

test "a volunteer can change only their own session" {
  started = Session("s", "ink", :deutan, 10)
  expect sample().allows("bo", state => state.sessions.put("bo", started))
  expect not sample().allows("ann", state => state.sessions.put("bo", started))
}

// Answers the next `count` trials of a session on Ann's pair. Only controls may be answered wrong.
fn continued(take session: Session, count: Int, misses_controls: Bool = false) -> Session {
  for _ in 0..count {
    question = session.question(pair_of("ann").colors) else panic("the session is over")
    shown = question.swatches
    misses = misses_controls and shown.has(color.black)
    session.choose(question.number, swatches.choice(shown, is_right: not misses))
  }

  session
}

fn played(count: Int = 16, misses_controls: Bool = false) -> Session {
  continued(Session("s", "ink", :deutan, 10), count, misses_controls)
}

// Returns a state in which Bo is about to give answer number `count`, and his session once he has.
fn before_answer(count: Int = 16, misses_controls: Bool = false) -> (State, Session) {
  var state = sample()
  earlier = played(count - 1, misses_controls)
  state.sessions.put("bo", earlier)
  (state, continued(earlier, 1, misses_controls))
}

// Counts a session for Bo, whatever its status.
fn State.force_count(edit self, session: Session, vision: Vision = :deutan) {
  @sessions.put("bo", session)
  @staircases.put(("ink", vision.name), Staircase().after(session.answers()))
  @judged.put(("bo", "ink"), ())
}

test "a staircase moves only by the answers of a session that passed" {
  rule = "a staircase moves only by the answers of a session that passed"
  (before, passed) = before_answer()
  expect before.allows("bo", state => state.force_count(passed))
  expect before.objection("bo", state => state.force_count(passed, :protan)) == rule
  expect rule == before.objection("bo", state => {
    state.force_count(passed)
    state.staircases.put(("ink", "deutan"), Staircase().after(played(count: 8).answers()))
  })

  for (earlier, session) in [before_answer(misses_controls: true), before_answer(count: 15)] {
    expect earlier.objection("bo", state => state.force_count(session)) == rule
  }
}

test "a session that passes is counted" {
  (before, passed) = before_answer()
  expect not before.allows("bo", state => state.sessions.put("bo", passed))
}

test "a volunteer is counted once for a pair" {
  (before, passed) = before_answer()
  var counted = copy before
  counted.judged.put(("bo", "ink"), ())
  expect not counted.allows("bo", state => state.force_count(passed))
  expect not counted.allows("ann", state => state.judged.remove(("bo", "ink")))
  expect not before.allows("bo", state => {
    state.force_count(passed)
    state.judged.remove(("bo", "ink"))
  })
}

// Returns a state in which Bo is about to give a check's answer number `count`, and the check once
// he has.
fn before_check_answer(count: Int = 16, misses_controls: Bool = false) -> (State, Session) {
  var state = sample()
  earlier = continued(Session.new_check("s", "ink", :deutan, ink), count - 1, misses_controls)
  state.sessions.put("bo", earlier)
  (state, continued(earlier, 1, misses_controls))
}

// Counts a session for Bo as a check, whatever it is.
fn State.force_check(
  edit self,
  session: Session,
  vision: Vision = :deutan,
  colors: ColorPair = ink,
) {
  @sessions.put("bo", session)
  @checks.put("ink", Checks().after(vision, colors, session.answers()))
  @checked.put(("bo", "ink", colors), ())
}

const check_rule = "only a check that passed is counted, and a volunteer once for its colors"

test "a check counts only if it passed, and only for its own group and colors" {
  (before, passed) = before_check_answer()
  expect before.allows("bo", state => state.force_check(passed))
  expect before.objection("bo", state => state.force_check(passed, :protan)) == check_rule
  expect check_rule
    == before.objection("bo", state => state.force_check(passed, colors: ink.separated_by(20)))

  others = [
    before_check_answer(misses_controls: true),
    before_check_answer(count: 15),
    before_answer(),
  ]
  for (earlier, session) in others {
    expect earlier.objection("bo", state => state.force_check(session)) == check_rule
  }
}

test "a check that passes is counted, and moves no staircase" {
  (before, passed) = before_check_answer()
  expect before.allows("bo", state => state.save_session("bo", passed))
  expect not before.allows("bo", state => state.sessions.put("bo", passed))
  expect not before.allows("bo", state => {
    state.force_check(passed)
    state.force_count(passed)
  })
}

test "a volunteer is counted once for a pair's colors, even if they've judged the pair" {
  (before, passed) = before_check_answer()
  expect not before.allows("bo", state => {
    state.force_check(passed)
    state.checked.remove(("bo", "ink", ink))
  })

  var counted = copy before
  counted.judged.put(("bo", "ink"), ())
  counted.checked.put(("bo", "ink", ink.separated_by(20)), ())
  expect counted.allows("bo", state => state.force_check(passed))
  counted.checked.put(("bo", "ink", ink), ())
  expect counted.objection("bo", state => state.force_check(passed)) == check_rule
  expect not before.allows("ann", state => state.checked.put(("bo", "ink", ink), ()))
}

test "counted checks last just as long as their pair" {
  rule = "counted checks last just as long as their pair"
  (before, passed) = before_check_answer()
  var counted = copy before, withdrawn = copy before
  counted.save_session("bo", passed)
  expect counted.allows("ann", state => state.remove_pair("ink"))
  expect counted.objection("ann", state => state.checks.remove("ink")) == rule
  expect rule == counted.objection("ann", state => {
    state.remove_pair("ink")
    state.checks.put("ink", counted.checks_of("ink"))
  })

  withdrawn.remove_pair("ink")
  expect withdrawn.objection("bo", state => state.force_check(passed)) == rule
}

test "a session starts at its own group's step" {
  var before = sample()
  before.staircases.put(("ink", "deutan"), Staircase().after(played().answers()))
  (pair_id, vision, rung) = (each("ink", "lost"), each(Vision.deutan, :protan), each(0, 10))
  expect before.allows("bo", state => state.sessions.put("bo", Session("s", pair_id, vision, rung)))
    == (pair_id == "ink" and rung == if vision is :deutan { 0 } else { 10 })
}

// Deutans have two sessions on Ann's pair, and Bo is about to end a third, which is returned too.
fn before_settling() -> (State, Session) {
  (earlier, passed) = before_answer()
  var before = copy earlier
  before.staircases.put(("ink", "deutan"), Staircase().after(passed.answers() + passed.answers()))
  (before, passed)
}

fn settled() -> State {
  (before, passed) = before_settling()
  var after = copy before
  after.save_session("bo", passed)
  after
}

test "a check starts only on the colors that are offered to its group" {
  (vision, colors) = (each(Vision.deutan, :protan), each(ink, ink.separated_by(20)))
  check = Session.new_check("s", "ink", vision, colors)
  expect settled().allows("cy", state => state.sessions.put("cy", check))
    == (vision is :deutan and colors == ink)
  expect not sample().allows("cy", state => state.sessions.put("cy", check))
}

test "a pair's offer of a check follows its evidence" {
  (due_rule, update_rule) =
    ("only the check that's due is offered", "new evidence updates its pair's offer")
  offer = Offer { colors: ink, visions: [:deutan] }
  expect sample().objection("bo", state => state.offers.put("ink", offer)) == due_rule
  expect settled().objection("bo", state => state.offers.remove("ink")) == due_rule
  expect settled().allows("ann", state => state.remove_pair("ink"))
  expect "an offer of a check ends with its pair" == settled().objection("ann", state => {
    state.remove_pair("ink")
    state.offers.put("ink", offer)
  })

  (before, passed) = before_settling()
  expect before.allows("bo", state => state.save_session("bo", passed))
  expect update_rule == before.objection("bo", state => {
    state.save_session("bo", passed)
    state.offers.remove("ink")
  })

  // A second check confirms the colors, which ends the offer.
  var checking = settled()
  earlier = continued(Session.new_check("s", "ink", :deutan, ink), 15)
  checking.save_session("cy", continued(earlier, 1))
  checking.sessions.put("bo", earlier)
  expect checking.allows("bo", state => state.save_session("bo", continued(earlier, 1)))
  expect update_rule == checking.objection("bo", state => {
    state.save_session("bo", continued(earlier, 1))
    state.offers.put("ink", offer)
  })
}

// Deutans have settled the pair "ink", which is in a palette with "text". Bo is about to end the
// session that settles that too, which is also returned.
fn before_solving() -> (State, Session) {
  var state = State {}
  state.put_theme("ann", "dusk")
  state.put_palette()
  state.add_pair("ink", Pair { ..pair_of("ann"), places: Places { first: 2, second: 1 } })
  answers = played().answers()
  state.staircases.put(("ink", "deutan"), Staircase().after(answers + answers + answers))
  state.staircases.put(("text", "deutan"), Staircase().after(answers + answers))
  earlier = continued(Session("s", "text", :deutan, 10), 15)
  state.sessions.put("bo", earlier)
  (state, continued(earlier, 1))
}

const findings_rule = "a theme's findings are what its evidence gives, and its offers follow them"
const keep_up_rule = "new evidence, a withdrawal or a fixed color updates its theme's findings"

test "a palette's stored outcome and all its offers follow its evidence" {
  (before, passed) = before_solving()
  expect before.allows("bo", state => state.save_session("bo", passed))
  expect findings_rule == before.objection("bo", state => {
    state.save_session("bo", passed)
    state.offers.remove("ink")
  })

  expect keep_up_rule == before.objection("bo", state => {
    state.save_session("bo", passed)
    state.findings.remove(dusk)
    for id in ["ink", "text"] { state.update_offer(id) }
  })

  var checking = copy before
  checking.save_session("bo", passed)
  expect findings_rule == checking.objection("bo", state => {
    outcome = each(Outcome.no_fit, :suggested([color.black, color.white, color.white]))
    state.findings.put(dusk, ThemeFindings { ..ThemeFindings.empty(), outcome })
    for id in ["ink", "text"] { state.update_offer(id) }
  })

  // A check has to bring the colors up to date too.
  checking.findings.remove(dusk)
  earlier = continued(Session.new_check("s", "ink", :deutan, ink), 15)
  checking.sessions.put("bo", earlier)
  checking.offers.remove("ink")
  expect checking.objection("bo", state => state.force_check(continued(earlier, 1))) == keep_up_rule
}

test "a palette's stored outcome follows a withdrawal, and ends with it" {
  (before, passed) = before_solving()
  expect before.objection("ann", state => state.drop_pair_rows("text")) == keep_up_rule
  expect before.allows("ann", state => state.remove_pair("text"))

  var solved = copy before
  solved.save_session("bo", passed)
  expect solved.allows("ann", state => state.remove_palette(dusk))
  for id in ["ink", "text"] { solved.drop_pair_rows(id) }
  expect solved.objection("ann", state => state.palettes.remove(dusk)) == keep_up_rule
}

test "a palette's stored outcome and offers follow its fixed colors" {
  (before, passed) = before_solving()
  var solved = copy before
  solved.save_session("bo", passed)

  // Only black and white meet this need, so it moves the gray unless that's fixed.
  gray = Color { red: 9, green: 9, blue: 9 }
  grayer = Palette { ..palette_of("ann"), colors: [gray, color.white, color.black] }
  solved.palettes.put(dusk, grayer)
  answers = List.filled(36, staircase.Answer { rung: 17, is_right: true })
  solved.staircases.put(("text", "deutan"), Staircase().after(answers))
  solved.update_findings(dusk)
  expect solved.offers.size() == 2

  expect solved.allows("ann", state => state.fix_colors(dusk, [0]))
  expect keep_up_rule
    == solved.objection("ann", state => state.palettes.put(dusk, Palette { ..grayer, fixed: [0] }))
  expect findings_rule == solved.objection("ann", state => {
    state.palettes.put(dusk, Palette { ..grayer, fixed: [0] })
    state.findings.remove(dusk)
  })
}

fn gray_pair(places: Places? = none) -> Pair {
  Pair { ..pair_of("ann"), colors: ink.separated_by(20), places }
}

// Deutans have settled the twins "ink" and "twin", and the first may be in a palette. Bo is about
// to end the check that rejects its colors, which is also returned.
fn before_rejecting(places: Places? = none) -> (State, Session) {
  (grays, answers) = (gray_pair().colors, played().answers())
  var state = State {}
  state.put_theme("ann", "dusk")
  if places is not none {
    state.palettes.put(dusk, Palette { ..palette_of("ann"), colors: [grays.first, grays.second] })
  }

  state.add_pair("ink", gray_pair(places))
  state.add_pair("twin", gray_pair())
  for id in ["ink", "twin"] {
    state.staircases.put((id, "deutan"), Staircase().after(answers + answers + answers))
  }

  state.update_findings(dusk)
  for id in ["ink", "twin"] { state.update_offer(id) }
  missed = List.filled(12, staircase.Answer { rung: 0, is_right: false })
  state.checks.put("ink", Checks().after(:deutan, grays, missed))
  earlier = continued(Session.new_check("s", "ink", :deutan, grays), 15)
  state.sessions.put("bo", earlier)
  (state, continued(earlier, 1))
}

test "a theme's findings and its twins' offers follow the checks of any of them" {
  (before, passed) = before_rejecting(each(none, some(Places { first: 0, second: 1 })))
  expect before.allows("bo", state => state.save_session("bo", passed))
  expect findings_rule == before.objection("bo", state => {
    state.save_session("bo", passed)
    state.offers.put("twin", before.offers.get("twin") else panic("it has one"))
  })

  expect keep_up_rule == before.objection("bo", state => {
    state.save_session("bo", passed)
    state.findings = copy before.findings
    for id in ["ink", "twin"] { state.update_offer(id) }
  })
}

test "a twin's rejections end with it, or with its palette or theme" {
  places = each(none, some(Places { first: 0, second: 1 }))
  (before, passed) = before_rejecting(places)
  var rejected = copy before
  rejected.save_session("bo", passed)
  expect rejected.allows("ann", state => state.remove_palette(dusk))
  expect rejected.allows("ann", state => state.remove_theme(dusk))
  expect keep_up_rule == rejected.objection("ann", state => {
    state.drop_pair_rows("ink")
    state.palettes.remove(dusk)
  })
}

test "a session takes one answer at a time, and none is taken back" {
  earlier = played(count: 5)
  later = continued(earlier, 1)
  var before = sample()
  before.sessions.put("bo", later)
  expect before.allows("bo", state => state.sessions.put("bo", continued(later, 1)))

  forged = each(earlier, continued(later, 2), played(count: 7))
  expect not before.allows("bo", state => state.sessions.put("bo", forged))
  expect not sample().allows("bo", state => state.sessions.put("bo", later))
}

test "a record of a judged pair or a check lasts as long as the volunteer and the pair" {
  (has_left, is_withdrawn) = (each(false, true), each(false, true))
  var before = sample(), tx = saved_state.fake_tx("", Moment.epoch())
  bo = members.add_account(edit tx, "bo", members.no_password(), database).id
  if has_left {
    members.remove_account(edit tx, bo, members.allowed_by_app(), database)
  }

  if is_withdrawn { before.remove_pair("ink") }
  before.judged.put((bo, "ink"), ())
  before.checked.put((bo, "ink", ink), ())

  var after = copy before
  if each(false, true) {
    after.judged.remove((bo, "ink"))
  } else {
    after.checked.remove((bo, "ink", ink))
  }

  saved_state.act_as(edit tx, bo)
  saved_state.run_rules(before, after, edit tx)
  expect (tx.broken_rule is none) == (has_left or is_withdrawn)
}

test "a volunteer forgets only their own records of withdrawn pairs" {
  var state = sample()
  for member in ["bo", "bob"] {
    for pair_id in ["ink", "gone"] {
      state.judged.put((member, pair_id), ())
      state.checked.put((member, pair_id, ink), ())
    }
  }

  expect state.allows("bo", after => after.forget_withdrawn("bo"))
  state.forget_withdrawn("bo")
  expect state.judged.all().keys() == [("bo", "ink"), ("bob", "gone"), ("bob", "ink")]
  expect state.checked.all().keys().map(key => (key.0, key.1)) == state.judged.all().keys()
}

test "a staircase starts empty, and lasts as long as its pair" {
  rule = "a staircase starts empty, and lasts as long as its pair"
  expect sample().objection("ann", state => state.staircases.remove(("ink", "deutan"))) == rule
  expect rule == sample().objection("ann", state => {
    state.add_pair("link", pair_of("ann"))
    state.staircases.put(("link", "deutan"), Staircase().after(played().answers()))
  })
}

test "a pair can't be edited" {
  pair = pair_of("ann")
  edited = each(
    Pair { ..pair, colors: ColorPair { first: color.white, second: color.white } },
    Pair { ..pair, theme_id: "dawn" },
  )
  expect not sample().allows("ann", state => state.pairs.put("ink", edited))
  expect not sample().allows("ann", state => {
    state.remove_pair("ink")
    state.add_pair("ink", edited)
  })
}

test "a pair arrives with no answers, and leaves none behind" {
  vision = each(Vision.all)
  expect not sample().allows("ann", state => {
    state.remove_pair("ink")
    state.staircases.put(("ink", vision.name), Staircase())
  })

  expect not sample().allows("ann", state => {
    state.add_pair("link", pair_of("ann"))
    state.staircases.remove(("link", vision.name))
  })

  var left_behind = State {}
  for other in Vision.all { left_behind.staircases.put(("ink", other.name), Staircase()) }
  left_behind.staircases.put(("ink", vision.name), Staircase().after(played().answers()))
  expect not left_behind.allows("ann", state => state.pairs.put("ink", pair_of("ann")))
}

test "a removed member's rows are deleted, and nobody else's are" {
  var state = with_palette(), tx = saved_state.fake_tx("ann", Moment.epoch())
  state.put_theme("bo", "dusk")
  state.palettes.put(("bo", "dusk"), palette_of("bo"))
  state.add_pair("link", pair_of("bo"))
  for member in ["ann", "bo"] {
    state.sessions.put(member, Session("s", "link", :deutan, 10))
    state.judged.put((member, "ink"), ())
    state.checked.put((member, "ink", ink), ())
  }

  state.remove_member(edit tx, "ann")
  expect state.themes.all().keys() == [("bo", "dusk")]
  expect state.palettes.all().keys() == [("bo", "dusk")]
  expect state.pairs.all().keys() == ["link"]
  expect state.staircases.size() == 5 and state.staircases.count_under("link") == 5
  expect state.sessions.all().keys() == ["bo"]
  expect state.judged.all().keys() == [("bo", "ink")]
  expect state.checked.all().keys() == [("bo", "ink", ink)]
}
