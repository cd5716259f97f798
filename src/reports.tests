import server/private_rows { Private }
import server/saved_state
import ./color { Color }
import ./palette { ColorName, Palette }
import ./queue
import ./staircase { Answer, Staircase }
import ./state { Name, Pair, Theme }
import ./swatches

// These are 8 apart.
const grays = ColorPair {
  first: Color { red: 100, green: 100, blue: 100 },
  second: Color { red: 121, green: 121, blue: 121 },
}

// What one group has said of one pair.
table Evidence | rung: Int | answers: Int | estimate: Separation? {
  unheard      | 0         | 0            | none
  too_few      | 14        | 35           | 50
  needs_5      | 4         | 36           | 5
  needs_16     | 9         | 36           | 16
  needs_40     | 13        | 48           | 40
  never_sees   | 17        | 36           | none
}

fn State.put_evidence(edit self, id: Str, vision: Vision, evidence: Evidence) {
  answer = Answer { rung: evidence.rung, is_right: evidence.estimate is not none }
  @staircases.put((id, vision.name), Staircase().after(List.filled(evidence.answers, answer)))
}

fn State.add_judged_pair(edit self, id: Str, theme_id: Str, deutans: Evidence, others: Evidence) {
  @add_pair(id, Pair { theme_id, name: Private<Name>("ann", "links"), colors: grays })
  for vision in Vision.all {
    @put_evidence(id, vision, if vision is :deutan { deutans } else { others })
  }
}

fn State.check_twice(edit self, id: Str, vision: Vision, colors: ColorPair, is_right: Bool) {
  answers = List.filled(12, Answer { rung: 0, is_right })
  for _ in 0..2 {
    @checks.put(id, @checks_of(id).after(vision, colors, answers))
  }
}

fn State.confirm(edit self, id: Str, colors: ColorPair) {
  for vision in Vision.all { @check_twice(id, vision, colors, true) }
}

// Ann has the theme "dusk", with no pairs.
fn with_theme() -> State {
  var state = State {}
  state.themes.put(("ann", "dusk"), Private("ann", Theme { name: "Dusk" }))
  state
}

fn report_on(state: State, theme_id: Str) -> ThemeReport {
  theme_report(state, access.writer_for(saved_state.fake_tx("ann", Moment.epoch())), theme_id)
}

test "a theme needs the widest separation that any group needs in any of its pairs" {
  (first, second, others) = (each(Evidence.all), each(Evidence.all), each(Evidence.all))
  var state = with_theme()
  state.add_judged_pair("a", "dusk", first, others)
  state.add_judged_pair("b", "dusk", second, others)
  state.add_judged_pair("c", "dawn", :needs_40, :never_sees)  // Another theme's pair has no say.
  report = report_on(state, "dusk")
  expect report.pairs.map(pair => pair.id) == ["a", "b"]

  heard = [first, second, others].filter(evidence => evidence.answers >= 36)
  is_known = (others.answers >= 36 or heard.size == 2) and not heard.has(:never_sees)
  widest = heard.filter_map(evidence => evidence.estimate).max()
  expect report.needed_separation == if is_known { widest } else { none }

  // Once every suggestion is confirmed, only the groups' answers can be lacking.
  expect report.pairs.all(pair => pair.suggestion is none or pair.lacking_evidence.size == 5)
  for pair in report.pairs {
    if pair.suggestion is some(suggestion) { state.confirm(pair.id, suggestion.colors) }
  }

  confirmed = report_on(state, "dusk")
  for vision in Vision.all {
    said = if vision is :deutan { [first, second] } else { [others, others] }
    expect confirmed.lacking_evidence.has(vision)
      == said.any(evidence => evidence is :unheard | :too_few | :never_sees)
  }
}

test "a theme with no pairs needs no separation, and lacks nothing" {
  report = report_on(with_theme(), "dusk")
  expect report.needed_separation is none and report.lacking_evidence.is_empty()
}

// Eyes that can't tell two colors apart if their separation is below a limit, or in a band that may
// lie anywhere. They always see black and white.
data Eyes { limit: Separation, band_start: Separation, band_width: Separation }

fn Eyes.sees(self, colors: ColorPair) -> Bool {
  separation = colors.separation()
  is_in_band = @band_start <= separation < Int(@band_start) + @band_width
  separation == 100 or (separation >= @limit and not is_in_band)
}

// A new volunteer with these eyes does whatever the queue gives them.
fn State.hear(edit self, volunteer: Str, vision: Vision, eyes: Eyes, submitted: ColorPair) {
  var session = queue.next_session(edit self, volunteer, vision, "s")
  while session.question(submitted) is some(question) {
    shown = question.swatches
    session.choose(question.number, swatches.choice(shown, eyes.sees(swatches.colors(shown))))
  }

  @save_session(volunteer, session)
}

test "the queue settles every pair, and a group that lacks no evidence can tell the suggested colors apart" (
  submitted: ColorPair,
  eyes: [Eyes; 5],
) {
  var state = with_theme()
  state.add_pair("a", Pair {
    theme_id: "dusk",
    name: Private<Name>("ann", "links"),
    colors: submitted,
  })

  for round in 0..50 {
    report = report_on(state, "dusk").pairs[0]
    for at, vision in Vision.all {
      if report.lacking_evidence.has(vision) {
        state.hear("{vision}{round}", vision, eyes[at], submitted)
      } else if report.suggestion is some(suggestion) {
        expect eyes[at].sees(suggestion.colors)
      }
    }

    if report.lacking_evidence.is_empty() { return }
  }

  panic("a group still lacks evidence")
}

type Slot = Int where 0 <= it <= 5

// Two passed checks are of the colors that were suggested `age` events ago, or of those on offer.
type Event =
  | sessions(Slot, Vision, Evidence)
  | checks(Slot, Vision, is_right: Bool, age: Slot)
  | offered_checks(Slot, is_right: Bool)
  | withdrawal(Slot)
  | fixing([Bool; 4])

const pair_places: [(Size, Size); 6] = [(0, 1), (2, 0), (0, 3), (1, 2), (3, 1), (2, 3)]

// Gives Ann's theme a palette of four colors. Each pair is two positions among those, and its id is
// its own position, counting the palette's and then the single ones. Deutans need 5 in each.
fn with_palette(
  colors: [Color],
  pairs: [(Size, Size)] = pair_places,
  single_pairs: [(Size, Size)] = [],
) -> State {
  var state = with_theme()
  names = Private<List<ColorName>>("ann", ["a", "b", "c", "d"])
  state.palettes.put(("ann", "dusk"), Palette { names, colors })
  for at, (first, second) in pairs + single_pairs {
    places = Places { first, second }
    state.add_pair("{at}", Pair {
      theme_id: "dusk",
      name: Private<Name>("ann", "links"),
      colors: places.pick(colors),
      places: if at < pairs.size { places } else { none },
    })

    state.take_in(:sessions(at, :deutan, :needs_5), [])
  }

  state
}

// Stores the evidence directly, and then brings the offers up to date as the routes do.
fn State.take_in(edit self, event: Event, earlier: [ThemeReport]) {
  id = match event {
    :sessions(at, _, _) | :checks(at, _, _, _) | :offered_checks(at, _) | :withdrawal(at) => "{at}"
    :fixing(are_fixed) => return @fix_colors(("ann", "dusk"), positions_of(are_fixed))
  }

  pair = @pairs.get(id) else return
  match event {
    :sessions(_, vision, evidence) => @put_evidence(id, vision, evidence)
    :checks(_, vision, is_right, age) => {
      report = earlier.get(earlier.size - 1 - age) else return
      colors = report.pairs.first_where(each => each.id == id)?.suggestion?.colors else return
      @check_twice(id, vision, colors, is_right)
    }
    :offered_checks(_, is_right) => {
      offer = @offers.get(id) else return
      @check_twice(id, offer.visions[0], offer.colors, is_right)
    }
    :withdrawal(_) => return @remove_pair(id)
    :fixing(_) => {}
  }

  @update_findings(pair.theme_key())
  @update_offer(id)
}

// After each event, `inspect` is given it, the state and all the reports so far, oldest first.
fn State.take_in_all(edit self, events: [Event], inspect: fn(Event, State, [ThemeReport])) {
  var reports: List<ThemeReport> = [report_on(self, "dusk")]
  for event in events {
    @take_in(event, reports)
    reports.push(report_on(self, "dusk"))
    inspect(event, self, reports)
  }
}

fn positions_of(are_fixed: [Bool]) -> List<Size> {
  List.filled_by(are_fixed.size, at => Size(at)).filter(at => are_fixed[at])
}

type Events = List<Event> where it.size <= 12

test "whatever is heard, withdrawn or fixed, a palette's pairs and offers all have its colors" (
  colors: [Color; 4],
  events: Events,
) {
  var state = with_palette(colors)
  var are_fixed = [false; 4]
  state.take_in_all(events, (event, after, reports) => {
    if event is :fixing(latest) { are_fixed = latest }
    report = reports[reports.size - 1]
    reported = (report.palette else panic("it has one")).colors
    suggested = reported.filter_map(each => each.suggested)
    expect reported.map(each => each.is_fixed) == are_fixed[..]
    for at, each in suggested { expect each == colors[at] or not are_fixed[at] }

    for pair in report.pairs {
      offer = after.offers.get(pair.id)
      advised = pair.suggestion else {
        expect suggested.is_empty() and (offer is none or report.palette?.status == :no_fit)
        continue
      }

      (first, second) = pair_places[pair.id.to_int() else panic("an id is a position")]
      expect (advised.colors.first, advised.colors.second) == (suggested[first], suggested[second])
      expect advised.colors.separation() >= advised.needed_separation
      expect offer is none or offer?.colors == advised.colors
      for group in pair.groups {
        verdict = after.checks_of(pair.id).verdict(group.vision, advised.colors)
        expect verdict is not :rejects
        expect verdict is :confirms or pair.lacking_evidence.has(group.vision)
        expect (offer is some(open) and open.visions.has(group.vision))
          == (group.answers >= 36 and verdict is :undecided)
      }
    }
  })
}

test "going back to an earlier list of fixed colors gives the same report and offers" (
  colors: [Color; 4],
  events: Events,
  other: [Bool; 4],
) {
  var state = with_palette(colors)
  state.take_in_all(events, (_, _, _) => {})
  before = report_on(state, "dusk")
  offers = state.offers.all().to_list()
  earlier = (state.palettes.get(("ann", "dusk")) else panic("it has one")).fixed
  state.take_in(:fixing(other), [])
  state.fix_colors(("ann", "dusk"), earlier.reversed())
  expect report_on(state, "dusk") == before
  expect state.offers.all().to_list() == offers
}

// All the colors that these reports suggest for the pair, of which its checks are some.
fn ever_suggested(reports: [ThemeReport], id: Str) -> List<ColorPair> {
  reports.filter_map(report => report.pairs.first_where(pair => pair.id == id)?.suggestion?.colors)
}

test "while nothing fits, each pair's widest rejection is open until six have checked it" (
  colors: [Color; 4],
  first: Slot,
  events: Events,
) {
  var state = with_palette(colors)

  // Drawn events seldom block a palette, so these come first.
  blocking: List<Event> = [:checks(first, :deutan, false, 0), :fixing([true; 4])]
  state.take_in_all(blocking + events, (_, after, reports) => {
    report = reports[reports.size - 1]
    if report.palette?.status != :no_fit { return }

    for pair in report.pairs {
      (checks, offer) = (after.checks_of(pair.id), after.offers.get(pair.id))
      rejected = ever_suggested(reports, pair.id)
        .filter(shown => Vision.all.any(vision => checks.verdict(vision, shown) is :rejects))
      widest =
        rejected.filter(shown => rejected.all(other => other.separation() <= shown.separation()))
      calls = widest.map(shown => {
        visions = Vision.all.filter(vision => {
          checks.verdict(vision, shown) is :rejects and checks.tally(vision, shown).checks < 6
        })

        if visions.is_empty() { none } else { some(advice.Offer { colors: shown, visions }) }
      })

      expect calls.has(offer) or (rejected.is_empty() and offer is none)
      for group in pair.groups {
        is_asked = offer is some(open) and open.visions.has(group.vision)
        if is_asked { expect group.rejected == offer?.colors }
        expect pair.lacking_evidence.has(group.vision) == (is_asked or group.answers < 36)
      }
    }
  })
}

// Works out each pair's need from the report alone, and expects its offer to follow its suggestion.
fn expect_needs_of_twins(state: State) {
  report = report_on(state, "dusk")
  for pair in report.pairs {
    advised = pair.suggestion else continue
    own = Set.of([pair.colors.first, pair.colors.second])
    twins = report.pairs.filter(other => Set.of([other.colors.first, other.colors.second]) == own)
    asks = List.filled_by(5, at => {
      rejected = twins.filter_map(twin => twin.groups[at].rejected?.separation())
      steps =
        rejected.map(separation => staircase.step_above(separation) else panic("it's too wide"))
      estimate = if pair.groups[at].answers >= 36 { pair.groups[at].estimate } else { none }
      max(steps.max() else 0, estimate else 0)
    })

    expect asks.max() == advised.needed_separation
    expect asks.find(advised.needed_separation) == Int(advised.most_demanding)
    expect advised.colors.separation() >= advised.needed_separation

    unsure = pair.groups.filter(group => group.answers >= 36 and group.checks < 2)
    offer = advice.Offer { colors: advised.colors, visions: unsure.map(group => group.vision) }
    expect state.offers.get(pair.id) == if unsure.is_empty() { none } else { offer }
  }
}

test "whatever is heard, withdrawn or fixed, each need and offer heeds just the twins' rejections" (
  colors: [Color; 3],
  first: Slot,
  events: Events,
) {
  // Pairs 0, 1, 3 and 4 are twins, and so are 2 and 5.
  var state = with_palette(
    [colors[0], colors[1], colors[1], colors[2]],
    pairs: [(0, 1), (2, 0), (0, 3)],
    single_pairs: [(0, 1), (1, 0), (3, 0)],
  )
  rejection: List<Event> = [:checks(first, :deutan, false, 0)]
  state.take_in_all(rejection + events, (_, after, _) => expect_needs_of_twins(after))

  state.remove_palette(("ann", "dusk"))
  expect_needs_of_twins(state)
}
