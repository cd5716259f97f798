// What the groups found when they were shown some colors exactly. More lightness isn't always
// easier, so a staircase can't vouch for colors that it never showed.
import server/store
import ./color { ColorPair, Separation }
import ./staircase { Answer }
import ./vision { Vision }

// One group's counted checks of one set of colors, and their answers.
pub data CheckTally { checks: u32 = 0, right: u32 = 0, wrong: u32 = 0 }

// All the counted checks of one pair.
pub type Checks { tallies: Map<(Vision, ColorPair), CheckTally> = Map() }

pub Checks is store.Row
pub Checks is Equal

pub fn Checks.new() -> Checks { Checks {} }

pub fn Checks.tally(self, vision: Vision, colors: ColorPair) -> CheckTally {
  @tallies.get((vision, colors)) else CheckTally {}
}

pub fn Checks.after(self, vision: Vision, colors: ColorPair, answers: [Answer]) -> Checks {
  // The check counts once, for its own group and colors, and for no others.
  spec earlier = @tally(vision, colors)
  spec later = result.tally(vision, colors)
  claim later.checks == earlier.checks + 1
    and later.right == earlier.right + answers.count(answer => answer.is_right)
    and later.wrong == earlier.wrong + answers.count(answer => not answer.is_right)
  claim every group: Vision {
    every shown: ColorPair {
      (group, shown) == (vision, colors) or result.tally(group, shown) == @tally(group, shown)
    }
  }

  var next = copy self, tally = @tally(vision, colors)
  tally.checks += 1
  tally.right += u32(answers.count(answer => answer.is_right))
  tally.wrong += u32(answers.count(answer => not answer.is_right))
  next.tallies[(vision, colors)] = tally
  next
}

// This is two volunteers, so no one of them speaks for a group.
const enough_checks = 2

pub type Verdict = undecided | confirms | rejects

pub fn Checks.verdict(self, vision: Vision, colors: ColorPair) -> Verdict {
  spec counted = @tally(vision, colors)
  claim (result is :undecided) == (counted.checks < 2)
  claim (result is :confirms)
    == (counted.checks >= 2 and 5 * counted.right > 4 * (counted.right + counted.wrong))

  tally = @tally(vision, colors)
  if tally.checks < enough_checks { return :undecided }
  if tally.right > staircase.wrong_weight * Int(tally.wrong) { :confirms } else { :rejects }
}

// The widest colors that this group rejects.
pub fn Checks.widest_rejected(self, vision: Vision) -> ColorPair? {
  claim @is_widest_rejected(result, vision)

  rejected = @tallies.keys().filter(((_, colors)) => @verdict(vision, colors) is :rejects)
  widest(rejected.map(((_, colors)) => colors))
}

pub spec fn Checks.is_widest_rejected(self, found: ColorPair?, vision: Vision) -> Bool {
  (if found is some(colors) { @verdict(vision, colors) is :rejects }) and every other: ColorPair {
    if @verdict(vision, other) is :rejects {
      found is some(colors) and other.separation() <= colors.separation()
    }
  }
}

// The widest colors that any group rejects.
pub fn Checks.widest_rejected_by_any(self) -> ColorPair? {
  claim if result is some(colors) {
    any vision in Vision.all { @verdict(vision, colors) is :rejects }
  }

  claim every vision: Vision {
    every other: ColorPair {
      if @verdict(vision, other) is :rejects {
        result is some(colors) and other.separation() <= colors.separation()
      }
    }
  }

  rejected = @tallies.keys().filter(((vision, colors)) => @verdict(vision, colors) is :rejects)
  widest(rejected.map(((_, colors)) => colors))
}

// A tie goes to the last in hex order, so that groups who reject the same colors agree on it.
fn widest(all: [ColorPair]) -> ColorPair? { all.max_by(colors => (colors.separation(), colors)) }
