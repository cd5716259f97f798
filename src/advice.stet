// What the groups' answers say about one pair.
import ./checks { Checks }
import ./color { ColorPair, Separation }
import ./staircase { Staircase }
import ./twins { Rejections }
import ./vision { Vision }

// What's known about one kind of vision. The estimate is provisional until it has enough answers.
pub data Group { vision: Vision, answers: Int, estimate: Separation? }

pub fn Group.new(vision: Vision, staircase: Staircase) -> Group {
  Group { vision, answers: staircase.answer_count(), estimate: staircase.estimate() }
}

// This is three sessions' worth, so no one volunteer speaks for a group.
const enough_answers = 36

// Whether a group has the ordinary sessions that it needs.
pub fn is_settled(answers: Int, estimate: Separation?) -> Bool {
  answers >= enough_answers and estimate is not none
}

// Lists each kind of vision once, if any of its groups lacks evidence. `rechecking` are those who
// are asked to check rejected colors again.
pub fn lacking_evidence(
  groups: [Group],
  advice: Suggestion?,
  checks: Checks,
  rechecking: [Vision] = [],
) -> List<Vision> {
  claim every group in groups {
    if group.lacks_evidence(advice, checks, rechecking) { result.has(group.vision) }
  }

  claim every vision in result {
    any group in groups {
      group.vision == vision and group.lacks_evidence(advice, checks, rechecking)
    }
  }

  lacking = groups.filter(group => {
    not is_settled(group.answers, group.estimate)
      or (advice is some(suggestion) and group.is_due_to_check(suggestion.colors, checks))
      or rechecking.has(group.vision)
  })

  Vision.all.filter(vision => lacking.any(group => group.vision == vision))
}

pub spec fn Group.lacks_evidence(
  self,
  advice: Suggestion?,
  checks: Checks,
  rechecking: [Vision],
) -> Bool {
  @answers < 36
    or @estimate is none
    or (advice is some(suggestion) and checks.verdict(@vision, suggestion.colors) is not :confirms)
    or rechecking.has(@vision)
}

fn Group.is_due_to_check(self, suggested: ColorPair, checks: Checks) -> Bool {
  is_settled(@answers, @estimate) and checks.verdict(@vision, suggested) is not :confirms
}

// A check of some colors, and the groups that it's offered to.
pub data Offer { colors: ColorPair, visions: List<Vision> }

// Returns none unless there's a suggestion that some group is ready to check.
pub fn offer(
  submitted: ColorPair,
  groups: [Group],
  checks: Checks,
  rejections: Rejections,
) -> Offer? {
  spec suggested = suggest(submitted, groups, rejections)?.colors
  claim if result is some(offered) { suggested == offered.colors }

  // It goes to just the groups that have enough answers and an estimate, and haven't confirmed it.
  claim every vision: Vision {
    (result is some(offered) and offered.visions.has(vision))
      == (suggested is some(unconfirmed)
        and checks.verdict(vision, unconfirmed) is not :confirms
        and any group in groups {
          group.vision == vision and group.answers >= 36 and group.estimate is not none
        })
  }

  offer_of(try suggest(submitted, groups, rejections)?.colors, groups, checks)
}

// The same, for colors that a palette suggests.
pub fn offer_of(colors: ColorPair, groups: [Group], checks: Checks) -> Offer? {
  claim if result is some(offered) { offered.colors == colors }
  claim every vision: Vision {
    (result is some(offered) and offered.visions.has(vision))
      == (checks.verdict(vision, colors) is not :confirms and any group in groups {
        group.vision == vision and group.answers >= 36 and group.estimate is not none
      })
  }

  ready = groups.filter(group => group.is_due_to_check(colors, checks))
  if ready.is_empty() { return none }
  Offer { colors, visions: ready.map(group => group.vision) }
}

// A group isn't asked again about colors that it still rejects after this many checks.
const conclusive_checks = 6

// What a pair offers while nothing fits its palette. A rejection may be all that's in the way, and
// only more checks of the same colors can undo it.
pub fn recheck(checks: Checks) -> Offer? {
  spec widest = checks.widest_rejected_by_any()
  claim if result is some(offered) { widest == offered.colors }
  claim every vision: Vision {
    (result is some(offered) and offered.visions.has(vision))
      == (widest is some(rejected)
        and checks.verdict(vision, rejected) is :rejects
        and checks.tally(vision, rejected).checks < 6)
  }

  colors = try checks.widest_rejected_by_any()
  visions = Vision.all.filter(vision => {
    checks.verdict(vision, colors) is :rejects
      and checks.tally(vision, colors).checks < conclusive_checks
  })

  if visions.is_empty() { return none }
  Offer { colors, visions }
}

pub data Suggestion {
  colors: ColorPair,
  is_changed: Bool,  // whether they differ from the designer's own
  needed_separation: Separation,
  most_demanding: Vision,
}

// Whether `advice` is what these groups' answers and rejections call for.
pub spec fn is_called_for(
  advice: Suggestion?,
  submitted: ColorPair,
  groups: [Group],
  rejections: Rejections,
) -> Bool {
  suggestion = advice else return is_need(none, submitted, groups, rejections)
  needed = suggestion.needed_separation
  reported = Need { separation: needed, most_demanding: suggestion.most_demanding }
  is_need(reported, submitted, groups, rejections)
    and needed <= suggestion.colors.separation()
    and suggestion.colors == colors_for(submitted, needed)
    and suggestion.is_changed == (submitted.separation() < needed)
    and suggestion.is_changed == (suggestion.colors != submitted)
}

spec fn meets_estimates(separation: Int, groups: [Group]) -> Bool {
  every group in groups {
    if group.answers >= 36 { group.estimate is some(needed) and needed <= separation }
  }
}

// A pair that's far enough apart is kept, and any other gets the colors that trials show.
fn colors_for(submitted: ColorPair, needed: Separation) -> ColorPair {
  claim if submitted.separation() >= needed { result == submitted }
  claim if submitted.separation() < needed { result == submitted.separated_by(needed) }

  if submitted.separation() < needed { submitted.separated_by(needed) } else { submitted }
}

// The suggestion for a pair that was submitted singly, or none while it has no need.
pub fn suggest(submitted: ColorPair, groups: [Group], rejections: Rejections) -> Suggestion? {
  claim is_called_for(result, submitted, groups, rejections)

  needed = try need(submitted, groups, rejections)
  needed.suggestion(colors_for(submitted, needed.separation), submitted)
}

// How far apart a pair has to be, and the group that asks for that.
pub data Need { separation: Separation, most_demanding: Vision }

// A rejection for the pair or a twin rules out all colors that are as close, however far the
// estimates fall. Returns none if no group has enough answers, or if one that has found no
// separation reliable.
pub fn need(submitted: ColorPair, groups: [Group], rejections: Rejections) -> Need? {
  claim is_need(result, submitted, groups, rejections)

  if groups.all(group => group.answers < enough_answers) { return none }

  var widest: Need? = none
  for done, group in groups {
    invariant every earlier in groups[..done] {
      match earlier.ask(submitted, rejections) {
        :nothing => true
        :at_least(asked) => widest is some(found) and asked <= found.separation
        :impossible => false
      }
    }

    invariant if widest is some(found) {
      any asker in groups {
        asker.vision == found.most_demanding
          and asker.asks_for(found.separation, submitted, rejections)
      }
    }

    match group.ask(submitted, rejections) {
      :nothing => {}
      :at_least(separation) => {
        if widest is some(found) and separation <= found.separation { continue }
        widest = Need { separation, most_demanding: group.vision }
      }
      :impossible => return none
    }
  }

  widest
}

// What one group asks of a pair. It's impossible if no separation would do.
type Ask = nothing | at_least(Separation) | impossible

fn Group.ask(self, submitted: ColorPair, rejections: Rejections) -> Ask {
  is_heard = @answers >= enough_answers
  if is_heard and @estimate is none { return :impossible }

  estimate = if is_heard { @estimate } else { none }
  if rejections.widest(submitted, @vision) is some(rejected) {
    step = staircase.step_above(rejected) else return :impossible
    return :at_least(max(step, estimate else step))
  }

  if estimate is some(separation) { :at_least(separation) } else { :nothing }
}

// The suggestion for a pair that has this need, and has been given these colors.
pub fn Need.suggestion(self, colors: ColorPair, submitted: ColorPair) -> Suggestion {
  Suggestion {
    colors,
    is_changed: colors != submitted,
    needed_separation: @separation,
    most_demanding: @most_demanding,
  }
}

// Whether this is the most that any group asks for.
pub spec fn is_need(
  found: Need?,
  submitted: ColorPair,
  groups: [Group],
  rejections: Rejections,
) -> Bool {
  needed = found
    else return (every group in groups { group.answers < 36 }) or any group in groups {
      (group.answers >= 36 and group.estimate is none)
        or rejections.widest(submitted, group.vision) == 100
    }

  meets_estimates(needed.separation, groups)
    and (any group in groups { group.answers >= 36 })
    and (every group in groups {
      if rejections.widest(submitted, group.vision) is some(rejected) {
        staircase.step_above(rejected) is some(step) and step <= needed.separation
      }
    })
    and any group in groups {
      group.vision == needed.most_demanding
        and group.asks_for(needed.separation, submitted, rejections)
    }
}

spec fn Group.asks_for(
  self,
  separation: Int,
  submitted: ColorPair,
  rejections: Rejections,
) -> Bool {
  (@answers >= 36 and @estimate is some(estimate) and estimate == separation)
    or (rejections.widest(submitted, @vision) is some(rejected)
      and staircase.step_above(rejected) is some(step)
      and step == separation)
}
