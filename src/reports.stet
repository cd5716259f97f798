// The route by which a designer reads what volunteers have found.
import json { Json }
import server/http { Request, SignedIn }
import server/verbs { Verbs }
import ./access { Viewer }
import ./advice { Group, Need, Suggestion }
import ./checks { Checks }
import ./color { Color, ColorPair, Separation }
import ./palette { Outcome, Places, Solution }
import ./state { database, Pair, State }
import ./twins { Rejections }
import ./vision { Vision }

pub fn add_routes(edit router: http.Router<Text>) { router.read("GET /themes/:id", show_theme) }

pub data ThemeReport {
  id: Text,
  name: Text,
  needed_separation: Separation?,
  lacking_evidence: List<Vision>,
  pairs: List<PairReport>,
  palette: PaletteReport?,
}

pub ThemeReport is Json { writes_null = true }

data PairReport {
  id: Text,
  name: Text,
  colors: ColorPair,
  separation: Separation,
  suggestion: Suggestion?,
  lacking_evidence: List<Vision>,
  groups: List<GroupReport>,
}

PairReport is Json { writes_null = true }

// `checks` counts only those of the suggested colors.
data GroupReport {
  vision: Vision,
  answers: Int,
  estimate: Separation?,
  checks: Int,
  rejected: ColorPair?,
}

GroupReport is Json { writes_null = true }

type PaletteStatus = waiting | no_fit | suggested

// `blocking` holds the ids of pairs.
data PaletteReport { colors: List<ColorReport>, status: PaletteStatus, blocking: List<Text> }

data ColorReport { name: Text, color: Color, suggested: Color?, is_fixed: Bool }
ColorReport is Json { writes_null = true }

fn show_theme(caller: SignedIn<Text>, request: Request, id: Str) -> ThemeReport {
  database.read(request, state => theme_report(state, access.viewer_for(caller), id))
}

pub fn theme_report(state: State, viewer: Viewer, id: Str) -> ThemeReport {
  // Its designer gets it, and nobody else does.
  claim succeeds == (state.themes.row(viewer.key(id))?.owner == viewer.member())

  // The palette and all its pairs are reported from one solution.
  spec rejected = state.rejections(viewer.key(id))
  spec solved = state.solution(viewer.key(id), rejected)
  claim if succeeds {
    reports_palette(result.palette, solved, state, viewer.key(id))
  }

  claim if succeeds {
    reports_each_pair(result.pairs, rejected, solved?.outcome(), state, viewer.key(id))
  }

  claim if succeeds { is_widest_need(result.needed_separation, result.pairs) }

  // The theme lacks just the groups that one of its pairs lacks.
  claim if succeeds {
    every vision: Vision {
      result.lacking_evidence.has(vision)
        == any pair in result.pairs { pair.lacking_evidence.has(vision) }
    }
  }

  // A designer who follows the theme's one number lets down no group that has been heard.
  claim if succeeds and result.needed_separation is some(widest) {
    every pair in result.pairs {
      every vision: Vision { satisfies(widest, state, pair.id, vision) }
    }
  }

  // She's never told to use colors that are as close as any that a group rejects, under any name.
  claim if succeeds {
    every pair in result.pairs { pair.clears_rejections(state) }
  }

  // She's never told to change a fixed color, by the palette or by one of its pairs.
  claim if succeeds and result.palette is some(reported) {
    every each in reported.colors { each.allows(each.suggested) }
  }

  claim if succeeds and result.palette is some(reported) {
    every pair in result.pairs { pair.keeps_fixed(reported.colors, state) }
  }

  theme = viewer.theme(state, id)
  rejections = state.rejections(viewer.key(id))
  solution = state.solution(viewer.key(id), rejections)
  pairs = pair_reports(state, viewer, id, rejections, solution?.outcome())
  ThemeReport {
    id,
    name: theme.name,
    needed_separation: needed_by_all(pairs),
    lacking_evidence: Vision.all.filter(
      vision => pairs.any(pair => pair.lacking_evidence.has(vision))
    ),
    pairs,
    palette: solution.map(each => palette_report(state, viewer, id, each)),
  }
}

// Fixing other colors, and then going back to the earlier list, gives the same report. Nothing
// calls this.
pub fn going_back_restores_report(
  edit state: State,
  viewer: Viewer,
  id: Str,
  other: [Size],
) -> ProofOnly<Bool> {
  claim if succeeds { result }

  earlier = state.palettes.get(viewer.key(id)) else return proof_only(true)
  before = theme_report(state, viewer, id)
  state.fix_colors(viewer.key(id), other)
  state.fix_colors(viewer.key(id), earlier.fixed)
  prove identical(state.palettes.row(viewer.key(id)), some(earlier))
  after = theme_report(state, viewer, id)
  proof_only(identical(before, after))
}

fn palette_report(
  state: State,
  viewer: Viewer,
  theme_id: Str,
  solution: Solution,
) -> PaletteReport {
  claim reports_palette(result, solution, state, viewer.key(theme_id))

  stored = state.palettes.get(viewer.key(theme_id)) else panic("only a palette has a solution")
  names = viewer.open(stored.names) catch _ { panic("a palette belongs to its theme's designer") }
  suggested = solution.colors()
  colors = List.filled_by(stored.colors.size, at => ColorReport {
    name: names[at],
    color: stored.colors[at],
    suggested: suggested.map(choice => choice[at]),
    is_fixed: stored.fixed.has(at),
  })

  match solution {
    :waiting(blocking) => PaletteReport { colors, status: :waiting, blocking }
    :no_fit(blocking) => PaletteReport { colors, status: :no_fit, blocking }
    :suggested(_) => PaletteReport { colors, status: :suggested, blocking: [] }
  }
}

// `rejections` are the theme's, and `outcome` is its palette's.
fn pair_reports(
  state: State,
  viewer: Viewer,
  theme_id: Str,
  rejections: Rejections,
  outcome: Outcome?,
) -> List<PairReport> {
  proved require state.are_covered(rejections, viewer.key(theme_id))
  proved require if outcome is some(:suggested(choice)) {
    state.gives_needs(choice, viewer.key(theme_id), rejections)
  }

  claim succeeds and reports_each_pair(result, rejections, outcome, state, viewer.key(theme_id))

  rows = state.pairs.all_with_key(it => it.theme, viewer.key(theme_id)).to_list()
  prove every (id, pair) in rows {
    state.pairs.row(id) == pair and is_in_theme(state, id, viewer.key(theme_id))
  }

  reports = rows.map(
    ((id, pair)) => pair_report(state, id, viewer.open(pair.name), pair, rejections, outcome)
  )
  prove every report in reports { report.follows_evidence(rejections, outcome, state) }
  reports
}

fn pair_report(
  state: State,
  id: Str,
  name: Str,
  pair: Pair,
  rejections: Rejections,
  outcome: Outcome?,
) -> PairReport {
  proved require state.pairs.row(id) == pair and state.are_covered(rejections, pair.theme_key())
  proved require if outcome is some(:suggested(choice)) {
    state.gives_needs(choice, pair.theme_key(), rejections)
  }

  claim result.id == id
    and result.colors == pair.colors
    and result.follows_evidence(rejections, outcome, state)

  (colors, groups, checks) = (pair.colors, state.groups(id), state.checks_of(id))
  prove every vision: Vision {
    state.staircases.row((id, vision.name)) is some(stored)
      and groups[Int(vision)] == Group(vision, stored)
  }

  advised = advice.advise(colors, pair.places, outcome, groups, rejections)
  suggestion = advised.suggestion(colors, groups, rejections)
  report = PairReport {
    id,
    name,
    colors,
    separation: colors.separation(),
    suggestion,
    lacking_evidence: advice.lacking_evidence(groups, advised.offer(groups, checks)),
    groups: groups.map(group => group_report(group, suggestion, checks)),
  }

  prove every vision: Vision { groups[Int(vision)].vision == vision }
  prove if suggestion is some(given) {
    every vision: Vision {
      if rejections.widest(colors, vision) is some(widest) { widest < given.colors.separation() }
    }
  }

  prove every twin: Text {
    if are_twins(state, id, twin) { state.pairs.row(twin)?.colors.sorted() == colors.sorted() }
  }

  prove report.clears_rejections(state)
  prove are_twins(state, id, id)
  prove if suggestion is some(given) {
    every vision: Vision { satisfies(given.needed_separation, state, id, vision) }
  }

  report
}

fn group_report(group: Group, suggestion: Suggestion?, checks: Checks) -> GroupReport {
  GroupReport {
    vision: group.vision,
    answers: group.answers,
    estimate: group.estimate,
    checks: if suggestion is some(advised) {
      checks.tally(group.vision, advised.colors).checks
    } else {
      0
    },
    rejected: checks.widest_rejected(group.vision),
  }
}

// The widest separation that any pair needs, which isn't known until each has a suggestion.
fn needed_by_all(pairs: [PairReport]) -> Separation? {
  claim is_widest_need(result, pairs)

  needs = pairs.filter_map(pair => pair.suggestion?.needed_separation)
  if needs.size == pairs.size { needs.max() } else { none }
}

spec fn reports_palette(
  report: PaletteReport?,
  solution: Solution?,
  state: State,
  theme: (Text, Text),
) -> Bool {
  (some(reported), some(solved)) =
    (report, solution) else return report is none and solution is none
  has_status = match solved {
    :waiting(pair_ids) => reported.status is :waiting and reported.blocking == pair_ids
    :no_fit(pair_ids) => reported.status is :no_fit and reported.blocking == pair_ids
    :suggested(_) => reported.status is :suggested and reported.blocking.is_empty()
  }

  has_status
    and state.palettes.row(theme) is some(stored)
    and reported.colors.size == stored.colors.size
    and every at, each in reported.colors {
      each.color == stored.colors[at]
        and each.is_fixed == stored.fixed.has(at)
        and if solved is :suggested(choice) {
          each.suggested == choice.get(at)
        } else {
          each.suggested is none
        }
    }
}

spec fn ColorReport.allows(self, suggested: Color?) -> Bool {
  not @is_fixed or suggested is none or suggested == @color
}

spec fn PairReport.keeps_fixed(self, colors: [ColorReport], state: State) -> Bool {
  (some(advised), some(places)) = (@suggestion, state.pairs.row(@id)?.places) else return true
  max(places.first, places.second) < colors.size
    and colors[places.first].allows(advised.colors.first)
    and colors[places.second].allows(advised.colors.second)
}

// Whether these are all of the theme's pairs and no others, each reported as its evidence calls
// for.
spec fn reports_each_pair(
  pairs: [PairReport],
  rejections: Rejections,
  outcome: Outcome?,
  state: State,
  theme: (Text, Text),
) -> Bool {
  (every id: Text {
    if is_in_theme(state, id, theme) {
      any pair in pairs { pair.id == id }
    }
  })
    and every pair in pairs {
      is_in_theme(state, pair.id, theme)
        and state.pairs.row(pair.id)?.colors == pair.colors
        and pair.follows_evidence(rejections, outcome, state)
    }
}

spec fn is_in_theme(state: State, pair_id: Str, theme: (Text, Text)) -> Bool {
  state.pairs.row(pair_id) is some(pair) and pair.name.owner == theme.0 and pair.theme_id == theme.1
}

// What a pair's report owes to its colors, and to the stored answers of each kind of vision.
spec fn PairReport.follows_evidence(
  self,
  rejections: Rejections,
  outcome: Outcome?,
  state: State,
) -> Bool {
  opaque

  (groups, checks) = (state.stored_groups(@id), state.checks_of(@id))
  pair = state.pairs.row(@id) else return false
  @separation == @colors.separation()
    and @groups.size == 5
    and (every at, group in @groups {
      group.vision == Vision.all[at]
        and state.staircases.row((@id, group.vision.name)) is some(stored)
        and group.answers == stored.answer_count()
        and group.estimate == stored.estimate()
        and group.checks
          == (if @suggestion is some(advised) {
            checks.tally(group.vision, advised.colors).checks
          } else {
            0
          })
        and checks.is_widest_rejected(group.rejected, group.vision)
        and @lacking_evidence.has(group.vision)
          == (group.lacks_evidence(@suggestion, checks)
            or is_rechecking(group.vision, pair, outcome, checks))
    })
    and (if pair.places is some(places) {
      @follows_palette(places, outcome, groups, rejections)
    } else {
      advice.is_called_for(@suggestion, @colors, groups, rejections)
    })
    and @heeds_checks(state)
    and @clears_rejections(state)
    and if @suggestion is some(advised) {
      every vision: Vision { satisfies(advised.needed_separation, state, @id, vision) }
    }
}

spec fn GroupReport.lacks_evidence(self, suggestion: Suggestion?, checks: Checks) -> Bool {
  @answers < 36
    or @estimate is none
    or (suggestion is some(advised) and checks.verdict(@vision, advised.colors) is not :confirms)
}

// Whether the group is asked to check the pair's widest rejected colors again.
spec fn is_rechecking(vision: Vision, pair: Pair, outcome: Outcome?, checks: Checks) -> Bool {
  pair.places is not none
    and outcome is some(:no_fit)
    and checks.widest_rejected_by_any() is some(rejected)
    and checks.verdict(vision, rejected) is :rejects
    and checks.tally(vision, rejected).checks < 6
}

// A palette's pair has a suggestion just when the palette has. It's the palette's colors, and they
// give the pair its need.
spec fn PairReport.follows_palette(
  self,
  places: Places,
  outcome: Outcome?,
  groups: [Group],
  rejections: Rejections,
) -> Bool {
  some(:suggested(choice)) = outcome else return @suggestion is none
  advised = @suggestion else return false
  need = Need { separation: advised.needed_separation, most_demanding: advised.most_demanding }
  choice.get(places.first) == advised.colors.first
    and choice.get(places.second) == advised.colors.second
    and advised.is_changed == (advised.colors != @colors)
    and advice.is_need(need, @colors, groups, rejections)
    and need.separation <= advised.colors.separation()
}

// No group rejects the suggested colors, and each has confirmed them or is listed as lacking.
spec fn PairReport.heeds_checks(self, state: State) -> Bool {
  suggestion = @suggestion else return true
  every vision: Vision {
    verdict = state.checks_of(@id).verdict(vision, suggestion.colors)
    verdict is not :rejects and (verdict is :confirms or @lacking_evidence.has(vision))
  }
}

// The suggested colors are farther apart than any that a group rejects for the pair or a twin.
spec fn PairReport.clears_rejections(self, state: State) -> Bool {
  suggestion = @suggestion else return true
  every twin: Text {
    every vision: Vision {
      every colors: ColorPair {
        if are_twins(state, @id, twin)
            and state.checks_of(twin).verdict(vision, colors) is :rejects {
          colors.separation() < suggestion.colors.separation()
        }
      }
    }
  }
}

// A pair counts as its own twin here.
spec fn are_twins(state: State, id: Str, other_id: Str) -> Bool {
  (some(pair), some(other)) = (state.pairs.row(id), state.pairs.row(other_id)) else return false
  pair.theme_key() == other.theme_key() and twins.have_same_colors(pair.colors, other.colors)
}

spec fn is_widest_need(widest: Separation?, pairs: [PairReport]) -> Bool {
  needed = widest else return pairs.is_empty() or any pair in pairs { pair.suggestion is none }
  (every pair in pairs {
    pair.suggestion is some(each) and each.needed_separation <= needed
  }) and any pair in pairs { pair.suggestion?.needed_separation == needed }
}

spec fn satisfies(separation: Int, state: State, pair_id: Str, vision: Vision) -> Bool {
  state.staircases.row((pair_id, vision.name)) is some(stored)
    and (stored.answer_count() < 36 or (stored.estimate() is some(needed) and needed <= separation))
}
