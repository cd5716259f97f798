// What the evidence says about one pair: how far apart it has to be, what's suggested for it, and
// which check it offers.
import ./checks { Checks }
import ./color { ColorPair, Separation }
import ./palette { Outcome, Places }
import ./staircase { Staircase }
import ./twins { Rejections }
import ./vision { Vision }

// What's known about one kind of vision. The estimate is provisional until it has enough answers.
pub data Group { vision: Vision, answers: Int, estimate: Separation? }

pub fn Group.new(vision: Vision, staircase: Staircase) -> Group {
  Group { vision, answers: staircase.answer_count(), estimate: staircase.estimate() }
}

// This is three sessions' worth, so no one volunteer speaks for a group.
const enough_answers = 36

// Whether a group has the ordinary sessions that it needs.
pub fn is_settled(answers: Int, estimate: Separation?) -> Bool {
  answers >= enough_answers and estimate is not none
}

// How far apart a pair has to be, and the group that asks for that.
pub data Need { separation: Separation, most_demanding: Vision }

// A rejection for the pair or a twin rules out all colors that are as close, however far the
// estimates fall. Returns none if no group has enough answers, or if no separation would
// satisfy one.
pub fn need(submitted: ColorPair, groups: [Group], rejections: Rejections) -> Need? {
  claim is_need(result, submitted, groups, rejections)

  if groups.all(group => group.answers < enough_answers) { return none }

  var widest: Need? = none
  for done, group in groups {
    invariant every earlier in groups[..done] {
      match earlier.ask(submitted, rejections) {
        :nothing => true
        :at_least(asked) => widest is some(found) and asked <= found.separation
        :impossible => false
      }
    }

    invariant if widest is some(found) {
      any asker in groups {
        asker.vision == found.most_demanding
          and asker.asks_for(found.separation, submitted, rejections)
      }
    }

    match group.ask(submitted, rejections) {
      :nothing => {}
      :at_least(separation) => {
        if widest is some(found) and separation <= found.separation { continue }
        widest = Need { separation, most_demanding: group.vision }
      }
      :impossible => return none
    }
  }

  widest
}

// What one group asks of a pair. It's impossible if no separation would do.
type Ask = nothing | at_least(Separation) | impossible

fn Group.ask(self, submitted: ColorPair, rejections: Rejections) -> Ask {
  is_heard = @answers >= enough_answers
  if is_heard and @estimate is none { return :impossible }

  estimate = if is_heard { @estimate } else { none }
  if rejections.widest(submitted, @vision) is some(rejected) {
    step = staircase.step_above(rejected) else return :impossible
    return :at_least(max(step, estimate else step))
  }

  if estimate is some(separation) { :at_least(separation) } else { :nothing }
}

// What's to be done about a pair. Its report and its offer of a check both follow from this.
pub type Advice = wait | recheck | suggest(ColorPair)

// `places` is none for a single pair, which is solved alone. A palette's pair goes by the palette's
// `outcome`.
pub fn advise(
  submitted: ColorPair,
  places: Places?,
  outcome: Outcome?,
  groups: [Group],
  rejections: Rejections,
) -> Advice {
  claim if places is none {
    is_called_for(result.suggestion(submitted, groups, rejections), submitted, groups, rejections)
  }

  claim if places is none and result is :suggest(_) {
    need(submitted, groups, rejections) is not none
  }

  claim (result is :recheck) == (places is not none and outcome is some(:no_fit))

  match (places, outcome) {
    (none, _) => {
      needed = need(submitted, groups, rejections) else return :wait
      :suggest(colors_for(submitted, needed.separation))
    }
    (some(_), none) => :wait
    (some(_), some(:no_fit)) => :recheck
    (some(positions), some(:suggested(choice))) => :suggest(positions.pick(choice))
  }
}

// A pair that's far enough apart is kept, and any other gets the colors that trials show.
fn colors_for(submitted: ColorPair, needed: Separation) -> ColorPair {
  claim if submitted.separation() >= needed { result == submitted }
  claim if submitted.separation() < needed { result == submitted.separated_by(needed) }

  if submitted.separation() < needed { submitted.separated_by(needed) } else { submitted }
}

pub data Suggestion {
  colors: ColorPair,
  is_changed: Bool,  // whether they differ from the designer's own
  needed_separation: Separation,
  most_demanding: Vision,
}

pub fn Advice.suggestion(
  self,
  submitted: ColorPair,
  groups: [Group],
  rejections: Rejections,
) -> Suggestion? {
  claim if self is :suggest(colors) { result?.colors == colors } else { result is none }

  :suggest(colors) = self else return none
  needed =
    need(submitted, groups, rejections) else panic("nothing is suggested for a pair with no need")
  Suggestion {
    colors,
    is_changed: colors != submitted,
    needed_separation: needed.separation,
    most_demanding: needed.most_demanding,
  }
}

// A check of some colors, and the groups that it's offered to.
pub data Offer { colors: ColorPair, visions: List<Vision> }

// Returns none if no group is due to check anything.
pub fn Advice.offer(self, groups: [Group], checks: Checks) -> Offer? {
  claim if self is :wait { result is none }
  claim if self is :suggest(suggested) and result is some(offered) { offered.colors == suggested }

  // Suggested colors go to just the groups that have enough answers and an estimate, and haven't
  // confirmed them.
  claim if self is :suggest(suggested) {
    every vision: Vision {
      (result is some(offered) and offered.visions.has(vision))
        == (checks.verdict(vision, suggested) is not :confirms and any group in groups {
          group.vision == vision and group.answers >= 36 and group.estimate is not none
        })
    }
  }

  match self {
    :wait => none
    :recheck => recheck(checks)
    :suggest(colors) => {
      due = groups.filter(group => {
        is_settled(group.answers, group.estimate)
          and checks.verdict(group.vision, colors) is not :confirms
      })

      if due.is_empty() { none } else { Offer { colors, visions: due.map(group => group.vision) } }
    }
  }
}

// A group isn't asked again about colors that it still rejects after this many checks.
const conclusive_checks = 6

// What a pair offers while nothing fits its palette. A rejection may be all that's in the way, and
// only more checks of the same colors can undo it.
fn recheck(checks: Checks) -> Offer? {
  spec widest = checks.widest_rejected_by_any()
  claim if result is some(offered) { widest == offered.colors }
  claim every vision: Vision {
    (result is some(offered) and offered.visions.has(vision))
      == (widest is some(rejected)
        and checks.verdict(vision, rejected) is :rejects
        and checks.tally(vision, rejected).checks < 6)
  }

  colors = try checks.widest_rejected_by_any()
  visions = Vision.all.filter(vision => {
    checks.verdict(vision, colors) is :rejects
      and checks.tally(vision, colors).checks < conclusive_checks
  })

  if visions.is_empty() { return none }
  Offer { colors, visions }
}

// Those of a pair's groups that are still to be settled, or that its check is offered to.
pub fn lacking_evidence(groups: [Group], offer: Offer?) -> List<Vision> {
  claim every vision: Vision {
    result.has(vision) == any group in groups {
      group.vision == vision
        and (group.answers < 36
          or group.estimate is none
          or (offer is some(open) and open.visions.has(vision)))
    }
  }

  groups.filter_map(group => {
    is_asked = offer is some(open) and open.visions.has(group.vision)
    if is_asked or not is_settled(group.answers, group.estimate) { group.vision } else { none }
  })
}

// Whether this is the most that any group asks for.
pub spec fn is_need(
  found: Need?,
  submitted: ColorPair,
  groups: [Group],
  rejections: Rejections,
) -> Bool {
  needed = found
    else return (every group in groups { group.answers < 36 }) or any group in groups {
      (group.answers >= 36 and group.estimate is none)
        or rejections.widest(submitted, group.vision) == 100
    }

  meets_estimates(needed.separation, groups)
    and (any group in groups { group.answers >= 36 })
    and (every group in groups {
      if rejections.widest(submitted, group.vision) is some(rejected) {
        staircase.step_above(rejected) is some(step) and step <= needed.separation
      }
    })
    and any group in groups {
      group.vision == needed.most_demanding
        and group.asks_for(needed.separation, submitted, rejections)
    }
}

spec fn meets_estimates(separation: Int, groups: [Group]) -> Bool {
  every group in groups {
    if group.answers >= 36 { group.estimate is some(needed) and needed <= separation }
  }
}

spec fn Group.asks_for(
  self,
  separation: Int,
  submitted: ColorPair,
  rejections: Rejections,
) -> Bool {
  (@answers >= 36 and @estimate is some(estimate) and estimate == separation)
    or (rejections.widest(submitted, @vision) is some(rejected)
      and staircase.step_above(rejected) is some(step)
      and step == separation)
}

// Whether this is what these groups' answers and rejections call for.
pub spec fn is_called_for(
  found: Suggestion?,
  submitted: ColorPair,
  groups: [Group],
  rejections: Rejections,
) -> Bool {
  suggestion = found else return is_need(none, submitted, groups, rejections)
  needed = suggestion.needed_separation
  reported = Need { separation: needed, most_demanding: suggestion.most_demanding }
  is_need(reported, submitted, groups, rejections)
    and needed <= suggestion.colors.separation()
    and suggestion.colors == colors_for(submitted, needed)
    and suggestion.is_changed == (submitted.separation() < needed)
    and suggestion.is_changed == (suggestion.colors != submitted)
}
