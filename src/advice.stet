// What the groups' answers say about one pair.
import json { Json }
import ./color { ColorPair, Separation }
import ./staircase { Staircase }
import ./vision { Vision }

// What's known about one kind of vision. The estimate is provisional until it has enough answers.
pub data Group { vision: Vision, answers: Int, estimate: Separation? }
pub Group is Json { writes_null = true }

pub fn Group.new(vision: Vision, staircase: Staircase) -> Group {
  Group { vision, answers: staircase.answer_count(), estimate: staircase.estimate() }
}

// This is three sessions' worth, so no one volunteer speaks for a group.
const enough_answers = 36

// Whether a group has the evidence that it needs.
pub fn is_settled(answers: Int, estimate: Separation?) -> Bool {
  answers >= enough_answers and estimate is not none
}

// Lists each kind of vision once, if any of its groups lacks evidence.
pub fn lacking_evidence(groups: [Group]) -> List<Vision> {
  claim every group in groups {
    if group.answers < 36 or group.estimate is none { result.has(group.vision) }
  }

  claim every vision in result {
    any group in groups {
      group.vision == vision and (group.answers < 36 or group.estimate is none)
    }
  }

  unsettled = groups.filter(group => not is_settled(group.answers, group.estimate))
  Vision.all.filter(vision => unsettled.any(group => group.vision == vision))
}

pub data Suggestion {
  colors: ColorPair,
  is_changed: Bool,  // whether they differ from the designer's own
  needed_separation: Separation,
  most_demanding: Vision,
}

// Whether `advice` is what these groups' answers call for.
pub spec fn is_called_for(advice: Suggestion?, submitted: ColorPair, groups: [Group]) -> Bool {
  suggestion = advice
    else return (every group in groups { group.answers < 36 })
      or (any group in groups { group.answers >= 36 and group.estimate is none })

  // No group with enough answers is given colors that are closer than it needs.
  satisfies_all = every group in groups {
    if group.answers >= 36 {
      group.estimate is some(needed)
        and needed <= suggestion.needed_separation <= suggestion.colors.separation()
    }
  }

  // It asks for no more than one of them needs, and leaves alone a pair that has that already.
  is_needed = any group in groups {
    group.answers >= 36
      and group.vision == suggestion.most_demanding
      and group.estimate == suggestion.needed_separation
  }

  // Changed colors are the ones that volunteers were shown at that separation.
  was_shown = if suggestion.is_changed {
    suggestion.colors == submitted.separated_by(suggestion.needed_separation)
  }

  satisfies_all
    and is_needed
    and was_shown
    and suggestion.is_changed == (submitted.separation() < suggestion.needed_separation)
    and suggestion.is_changed == (suggestion.colors != submitted)
}

// Returns none if no group has enough answers, or if one that has found no separation reliable.
pub fn suggest(submitted: ColorPair, groups: [Group]) -> Suggestion? {
  claim is_called_for(result, submitted, groups)

  heard = groups.filter(group => group.answers >= enough_answers)
  strictest = try heard.max_by(group => group.demand())
  needed_separation = try strictest.estimate
  is_changed = submitted.separation() < needed_separation
  colors = if is_changed { submitted.separated_by(needed_separation) } else { submitted }
  Suggestion { colors, is_changed, needed_separation, most_demanding: strictest.vision }
}

// A group that no separation satisfies is the most demanding of all.
fn Group.demand(self) -> Int {
  if @estimate is some(needed) { needed } else { Int.max_value() }
}
