// The route by which a designer reads what volunteers have found, and how that report is built.
import json { Json }
import server/http { Request, SignedIn }
import server/verbs { Verbs }
import ./access { Viewer }
import ./advice { Group, Need, Suggestion }
import ./checks { Checks }
import ./color { Color, ColorPair, Separation }
import ./palette { Outcome, Places, Solution }
import ./state { database, Pair, State }
import ./twins { Rejections }
import ./vision { Vision }

part reports/reply, reports/specification

pub fn add_routes(edit router: http.Router<Text>) { router.read("GET /themes/:id", show_theme) }

fn show_theme(caller: SignedIn<Text>, request: Request, id: Str) -> ThemeReport {
  database.read(request, state => theme_report(state, access.viewer_for(caller), id))
}

pub fn theme_report(state: State, viewer: Viewer, id: Str) -> ThemeReport {
  // Its designer gets it, and nobody else does.
  claim succeeds == (state.themes.row(viewer.key(id))?.owner == viewer.member())

  // The palette and all its pairs are reported from one solution.
  spec rejected = state.rejections(viewer.key(id))
  spec solved = state.solution(viewer.key(id), rejected)
  claim if succeeds {
    result.follows_evidence(rejected, solved, state, viewer.key(id))
  }

  claim if succeeds { result.does_no_harm(state) }

  theme = viewer.theme(state, id)
  rejections = state.rejections(viewer.key(id))
  solution = state.solution(viewer.key(id), rejections)
  pairs = pair_reports(state, viewer, id, rejections, solution?.outcome())
  ThemeReport {
    id,
    name: theme.name,
    needed_separation: needed_by_all(pairs),
    lacking_evidence: Vision.all.filter(
      vision => pairs.any(pair => pair.lacking_evidence.has(vision))
    ),
    pairs,
    palette: solution.map(each => palette_report(state, viewer, id, each)),
  }
}

fn palette_report(
  state: State,
  viewer: Viewer,
  theme_id: Str,
  solution: Solution,
) -> PaletteReport {
  claim reports_palette(result, solution, state, viewer.key(theme_id))

  stored = state.palettes.get(viewer.key(theme_id)) else panic("only a palette has a solution")
  names = viewer.open(stored.names) catch _ { panic("a palette belongs to its theme's designer") }
  suggested = solution.colors()
  colors = List.filled_by(stored.colors.size, at => ColorReport {
    name: names[at],
    color: stored.colors[at],
    suggested: suggested.map(choice => choice[at]),
    is_fixed: stored.fixed.has(at),
  })

  match solution {
    :waiting(blocking) => PaletteReport { colors, status: :waiting, blocking }
    :no_fit(blocking) => PaletteReport { colors, status: :no_fit, blocking }
    :suggested(_) => PaletteReport { colors, status: :suggested, blocking: [] }
  }
}

// `rejections` are the theme's, and `outcome` is its palette's.
fn pair_reports(
  state: State,
  viewer: Viewer,
  theme_id: Str,
  rejections: Rejections,
  outcome: Outcome?,
) -> List<PairReport> {
  proved require state.are_covered(rejections, viewer.key(theme_id))
  proved require if outcome is some(:suggested(choice)) {
    state.gives_needs(choice, viewer.key(theme_id), rejections)
  }

  claim succeeds and reports_each_pair(result, rejections, outcome, state, viewer.key(theme_id))

  rows = state.pairs.all_with_key(it => it.theme, viewer.key(theme_id)).to_list()
  prove every (id, pair) in rows {
    state.pairs.row(id) == pair and is_in_theme(state, id, viewer.key(theme_id))
  }

  reports = rows.map(
    ((id, pair)) => pair_report(state, id, viewer.open(pair.name), pair, rejections, outcome)
  )
  prove every report in reports { report.follows_evidence(rejections, outcome, state) }
  reports
}

fn pair_report(
  state: State,
  id: Str,
  name: Str,
  pair: Pair,
  rejections: Rejections,
  outcome: Outcome?,
) -> PairReport {
  proved require state.pairs.row(id) == pair and state.are_covered(rejections, pair.theme_key())
  proved require if outcome is some(:suggested(choice)) {
    state.gives_needs(choice, pair.theme_key(), rejections)
  }

  claim result.id == id
    and result.colors == pair.colors
    and result.follows_evidence(rejections, outcome, state)

  (colors, groups, checks) = (pair.colors, state.groups(id), state.checks_of(id))
  advised = advice.advise(colors, pair.places, outcome, groups, rejections)
  suggestion = advised.suggestion(colors, groups, rejections)
  report = PairReport {
    id,
    name,
    colors,
    separation: colors.separation(),
    suggestion,
    lacking_evidence: advice.lacking_evidence(groups, advised.offer(groups, checks)),
    groups: groups.map(group => group_report(group, suggestion, checks)),
  }

  proof need_covers_evidence(report, pair, rejections, state)
  report
}

fn group_report(group: Group, suggestion: Suggestion?, checks: Checks) -> GroupReport {
  GroupReport {
    vision: group.vision,
    answers: group.answers,
    estimate: group.estimate,
    checks: if suggestion is some(advised) {
      checks.tally(group.vision, advised.colors).checks
    } else {
      0
    },
    rejected: checks.widest_rejected(group.vision),
  }
}

// The widest separation that any pair needs, which isn't known until each has a suggestion.
fn needed_by_all(pairs: [PairReport]) -> Separation? {
  claim is_widest_need(result, pairs)

  needs = pairs.filter_map(pair => pair.suggestion?.needed_separation)
  if needs.size == pairs.size { needs.max() } else { none }
}
