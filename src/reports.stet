// The route by which a designer reads what volunteers have found.
import json { Json }
import server/http { Request, SignedIn }
import server/verbs { Verbs }
import ./access
import ./advice { Group, Suggestion }
import ./color { ColorPair, Separation }
import ./state { database, State }
import ./vision { Vision }

pub fn add_routes(edit router: http.Router<Text>) { router.read("GET /themes/:id", show_theme) }

data ThemeReport {
  id: Text,
  name: Text,
  needed_separation: Separation?,
  lacking_evidence: List<Vision>,
  pairs: List<PairReport>,
}

ThemeReport is Json { writes_null = true }

data PairReport {
  id: Text,
  name: Text,
  colors: ColorPair,
  separation: Separation,
  suggestion: Suggestion?,
  lacking_evidence: List<Vision>,
  groups: List<Group>,
}

PairReport is Json { writes_null = true }

fn show_theme(caller: SignedIn<Text>, request: Request, id: Str) -> ThemeReport {
  database.read(request, state => {
    viewer = access.viewer_for(caller)
    theme = viewer.theme(state, id)
    rows = state.pairs.all_with_key(it => it.theme, viewer.key(id)).to_list()
    pairs = rows.map(
      ((pair_id, pair)) => pair_report(state, pair_id, viewer.open(pair.name), pair.colors)
    )
    ThemeReport {
      id,
      name: theme.name,
      needed_separation: needed_by_all(pairs),
      lacking_evidence: advice.lacking_evidence(pairs.flat_map(pair => pair.groups)),
      pairs,
    }
  })
}

fn pair_report(state: State, id: Str, name: Str, colors: ColorPair) -> PairReport {
  groups = Vision.all.map(vision => Group(vision, state.staircase(id, vision)))
  PairReport {
    id,
    name,
    colors,
    separation: colors.separation(),
    suggestion: advice.suggest(colors, groups),
    lacking_evidence: advice.lacking_evidence(groups),
    groups,
  }
}

// The widest separation that any pair needs, which isn't known until each has a suggestion.
fn needed_by_all(pairs: [PairReport]) -> Separation? {
  needs = pairs.filter_map(pair => pair.suggestion?.needed_separation)
  if needs.size == pairs.size { needs.max() } else { none }
}
