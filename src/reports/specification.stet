// What the claims in reports.stet say of a report. None of this runs.
part of reports

spec fn ThemeReport.follows_evidence(
  self,
  rejections: Rejections,
  solution: Solution?,
  state: State,
  theme: (Text, Text),
) -> Bool {
  reports_palette(@palette, solution, state, theme)
    and reports_each_pair(@pairs, rejections, solution?.outcome(), state, theme)
    and is_widest_need(@needed_separation, @pairs)
    and every vision: Vision {
      @lacking_evidence.has(vision) == any pair in @pairs { pair.lacking_evidence.has(vision) }
    }
}

spec fn ThemeReport.does_no_harm(self, state: State) -> Bool {
  // A designer who follows the theme's one number lets down no group that has been heard.
  meets_every_group = if @needed_separation is some(widest) {
    every pair in @pairs {
      every vision: Vision { satisfies(widest, state, pair.id, vision) }
    }
  }

  // She's never told to use colors that are as close as any that a group rejects, under any name.
  clears_rejections = every pair in @pairs { pair.clears_rejections(state) }

  // She's never told to change a fixed color, by the palette or by one of its pairs.
  keeps_fixed = if @palette is some(reported) {
    (every each in reported.colors { each.allows(each.suggested) })
      and every pair in @pairs { pair.keeps_fixed(reported.colors, state) }
  }

  meets_every_group and clears_rejections and keeps_fixed
}

// Fixing other colors, and then going back to the earlier list, gives the same report. Nothing
// calls this.
pub fn going_back_restores_report(
  edit state: State,
  viewer: Viewer,
  id: Str,
  other: [Size],
) -> ProofOnly<Bool> {
  claim if succeeds { result }

  earlier = state.palettes.get(viewer.key(id)) else return proof_only(true)
  before = theme_report(state, viewer, id)
  state.fix_colors(viewer.key(id), other)
  state.fix_colors(viewer.key(id), earlier.fixed)
  prove identical(state.palettes.row(viewer.key(id)), some(earlier))
  after = theme_report(state, viewer, id)
  proof_only(identical(before, after))
}

spec fn reports_palette(
  report: PaletteReport?,
  solution: Solution?,
  state: State,
  theme: (Text, Text),
) -> Bool {
  (some(reported), some(solved)) =
    (report, solution) else return report is none and solution is none
  has_status = match solved {
    :waiting(pair_ids) => reported.status is :waiting and reported.blocking == pair_ids
    :no_fit(pair_ids) => reported.status is :no_fit and reported.blocking == pair_ids
    :suggested(_) => reported.status is :suggested and reported.blocking.is_empty()
  }

  has_status
    and state.palettes.row(theme) is some(stored)
    and reported.colors.size == stored.colors.size
    and every at, each in reported.colors {
      each.color == stored.colors[at]
        and each.is_fixed == stored.fixed.has(at)
        and if solved is :suggested(choice) {
          each.suggested == choice.get(at)
        } else {
          each.suggested is none
        }
    }
}

spec fn ColorReport.allows(self, suggested: Color?) -> Bool {
  not @is_fixed or suggested is none or suggested == @color
}

spec fn PairReport.keeps_fixed(self, colors: [ColorReport], state: State) -> Bool {
  (some(advised), some(places)) = (@suggestion, state.pairs.row(@id)?.places) else return true
  max(places.first, places.second) < colors.size
    and colors[places.first].allows(advised.colors.first)
    and colors[places.second].allows(advised.colors.second)
}

// Whether these are all of the theme's pairs and no others, each reported as its evidence calls
// for.
spec fn reports_each_pair(
  pairs: [PairReport],
  rejections: Rejections,
  outcome: Outcome?,
  state: State,
  theme: (Text, Text),
) -> Bool {
  (every id: Text {
    if is_in_theme(state, id, theme) {
      any pair in pairs { pair.id == id }
    }
  })
    and every pair in pairs {
      is_in_theme(state, pair.id, theme)
        and state.pairs.row(pair.id)?.colors == pair.colors
        and pair.follows_evidence(rejections, outcome, state)
    }
}

spec fn is_in_theme(state: State, pair_id: Str, theme: (Text, Text)) -> Bool {
  state.pairs.row(pair_id) is some(pair) and pair.name.owner == theme.0 and pair.theme_id == theme.1
}

// What a pair's report owes to its colors, and to the stored answers of each kind of vision.
spec fn PairReport.follows_evidence(
  self,
  rejections: Rejections,
  outcome: Outcome?,
  state: State,
) -> Bool {
  opaque

  (groups, checks) = (state.stored_groups(@id), state.checks_of(@id))
  pair = state.pairs.row(@id) else return false
  @separation == @colors.separation()
    and @groups.size == 5
    and (every at, group in @groups {
      group.vision == Vision.all[at]
        and state.staircases.row((@id, group.vision.name)) is some(stored)
        and group.answers == stored.answer_count()
        and group.estimate == stored.estimate()
        and group.checks
          == (if @suggestion is some(advised) {
            checks.tally(group.vision, advised.colors).checks
          } else {
            0
          })
        and checks.is_widest_rejected(group.rejected, group.vision)
        and @lacking_evidence.has(group.vision)
          == (group.lacks_evidence(@suggestion, checks)
            or is_rechecking(group.vision, pair, outcome, checks))
    })
    and (if pair.places is some(places) {
      @follows_palette(places, outcome, groups, rejections)
    } else {
      advice.is_called_for(@suggestion, @colors, groups, rejections)
    })
    and @lists_unconfirmed(state)
    and @clears_rejections(state)
    and if @suggestion is some(advised) {
      every vision: Vision { satisfies(advised.needed_separation, state, @id, vision) }
    }
}

spec fn GroupReport.lacks_evidence(self, suggestion: Suggestion?, checks: Checks) -> Bool {
  @answers < 36
    or @estimate is none
    or (suggestion is some(advised) and checks.verdict(@vision, advised.colors) is not :confirms)
}

// Whether the group is asked to check the pair's widest rejected colors again.
spec fn is_rechecking(vision: Vision, pair: Pair, outcome: Outcome?, checks: Checks) -> Bool {
  pair.places is not none
    and outcome is some(:no_fit)
    and checks.widest_rejected_by_any() is some(rejected)
    and checks.verdict(vision, rejected) is :rejects
    and checks.tally(vision, rejected).checks < 6
}

// A palette's pair has a suggestion just when the palette has. It's the palette's colors, and they
// give the pair its need.
spec fn PairReport.follows_palette(
  self,
  places: Places,
  outcome: Outcome?,
  groups: [Group],
  rejections: Rejections,
) -> Bool {
  some(:suggested(choice)) = outcome else return @suggestion is none
  advised = @suggestion else return false
  need = Need { separation: advised.needed_separation, most_demanding: advised.most_demanding }
  choice.get(places.first) == advised.colors.first
    and choice.get(places.second) == advised.colors.second
    and advised.is_changed == (advised.colors != @colors)
    and advice.is_need(need, @colors, groups, rejections)
    and need.separation <= advised.colors.separation()
}

// Each group has confirmed the suggested colors, or is listed as lacking evidence.
spec fn PairReport.lists_unconfirmed(self, state: State) -> Bool {
  suggestion = @suggestion else return true
  every vision: Vision {
    state.checks_of(@id).verdict(vision, suggestion.colors) is :confirms
      or @lacking_evidence.has(vision)
  }
}

// The suggested colors are farther apart than any that a group rejects for the pair or a twin.
spec fn PairReport.clears_rejections(self, state: State) -> Bool {
  suggestion = @suggestion else return true
  every twin: Text {
    every vision: Vision {
      every colors: ColorPair {
        if are_twins(state, @id, twin)
            and state.checks_of(twin).verdict(vision, colors) is :rejects {
          colors.separation() < suggestion.colors.separation()
        }
      }
    }
  }
}

// A pair counts as its own twin here.
spec fn are_twins(state: State, id: Str, other_id: Str) -> Bool {
  (some(pair), some(other)) = (state.pairs.row(id), state.pairs.row(other_id)) else return false
  pair.theme_key() == other.theme_key() and twins.have_same_colors(pair.colors, other.colors)
}

spec fn is_widest_need(widest: Separation?, pairs: [PairReport]) -> Bool {
  needed = widest else return pairs.is_empty() or any pair in pairs { pair.suggestion is none }
  (every pair in pairs {
    pair.suggestion is some(each) and each.needed_separation <= needed
  }) and any pair in pairs { pair.suggestion?.needed_separation == needed }
}

spec fn satisfies(separation: Int, state: State, pair_id: Str, vision: Vision) -> Bool {
  state.staircases.row((pair_id, vision.name)) is some(stored)
    and (stored.answer_count() < 36 or (stored.estimate() is some(needed) and needed <= separation))
}

// A suggestion that meets a pair's need meets the stored evidence of the pair and its twins.
proof fn need_covers_evidence(
  report: PairReport,
  pair: Pair,
  rejections: Rejections,
  state: State,
) {
  require state.pairs.row(report.id) == pair and state.are_covered(rejections, pair.theme_key())
  require every vision: Vision { state.staircases.row((report.id, vision.name)) is not none }
  require if report.suggestion is some(advised) {
    need = Need { separation: advised.needed_separation, most_demanding: advised.most_demanding }
    advice.is_need(need, pair.colors, state.stored_groups(report.id), rejections)
      and need.separation <= advised.colors.separation()
  }

  claim report.clears_rejections(state)
  claim if report.suggestion is some(advised) {
    every vision: Vision {
      satisfies(advised.needed_separation, state, report.id, vision)
    }
  }

  (id, colors, groups) = (report.id, pair.colors, state.stored_groups(report.id))
  prove every vision: Vision {
    state.staircases.row((id, vision.name)) is some(stored)
      and groups[Int(vision)] == Group(vision, stored)
  }

  prove if report.suggestion is some(advised) {
    every vision: Vision {
      if rejections.widest(colors, vision) is some(widest) { widest < advised.colors.separation() }
    }
  }

  prove every twin: Text {
    if are_twins(state, id, twin) { state.pairs.row(twin)?.colors.sorted() == colors.sorted() }
  }
}
