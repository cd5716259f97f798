// The up-and-down search for how much separation one group needs in one pair.
import server/store
import ./color { Separation }

// The separations that a pair is shown at. Each is about a quarter wider than the last, since eyes
// notice ratios. Rungs are saved by position, so changing these would change what old answers mean.
const ladder: [Separation; 18] = [1, 2, 3, 4, 5, 6, 8, 10, 13, 16, 20, 25, 32, 40, 50, 64, 80, 100]

pub const top_rung = 17  // Every pair is black and white here.
pub type Rung = Int where 0 <= it <= top_rung

const first_rung: Rung = 10

// One wrong answer undoes four right ones, so the search settles where four in five are right.
pub const wrong_weight = 4

pub fn separation_at(rung: Rung) -> Separation {
  claim result >= 1  // At 0, two grays would make three identical swatches.

  ladder[rung]
}

// The next wider separation that trials show, or none after the widest.
pub fn step_above(separation: Separation) -> Separation? {
  claim if result is some(step) { step > separation and is_step(step) }
  claim every step: Separation {
    if is_step(step) and step > separation { result is some(next) and next <= step }
  }

  separation_at(try ladder.find_where(step => step > separation))
}

pub spec fn is_step(separation: Int) -> Bool {
  any step in ladder { step == separation }
}

pub data Answer { rung: Rung, is_right: Bool }

pub fn Answer.next_rung(self) -> Rung {
  spec shown = separation_at(@rung)
  claim if @is_right { separation_at(result) < shown or separation_at(result) == 1 }
  claim if not @is_right {
    separation_at(result) > shown or separation_at(result) == 100
  }

  if @is_right { max(@rung - 1, 0) } else { min(@rung + wrong_weight, top_rung) }
}

// The answers that were given at one rung.
data RungTally { right: u32 = 0, wrong: u32 = 0 }

// This is positive if more than four answers in five were right.
fn RungTally.score(self) -> Int { Int(@right) - wrong_weight * Int(@wrong) }

pub type Staircase {
  pub readonly rung: Rung,   // where the next session begins
  tallies: [RungTally; 18],  // by rung
}

pub Staircase is store.Row
pub Staircase is Equal

pub fn Staircase.new() -> Staircase {
  claim result.answer_count() == 0 and separation_at(result.rung) == 20

  Staircase { rung: first_rung, tallies: [RungTally {}; 18] }
}

// Whether `later` has each of these answers once more than `earlier`, at its own rung, and no
// other.
spec fn adds_just(earlier: [RungTally; 18], later: [RungTally; 18], answers: [Answer]) -> Bool {
  every rung in 0..=top_rung {
    later[rung].right
        == earlier[rung].right + answers.count(answer => answer.rung == rung and answer.is_right)
      and later[rung].wrong
        == earlier[rung].wrong
          + answers.count(answer => answer.rung == rung and not answer.is_right)
  }
}

pub fn Staircase.after(self, answers: [Answer]) -> Staircase {
  claim adds_just(@tallies, result.tallies, answers)
  claim result.answer_count() == @answer_count() + answers.size

  // The next session begins where these answers left off.
  claim result.rung == if answers.last() is some(last) { last.next_rung() } else { @rung }

  var next = copy self
  for answer in answers {
    edit tally = next.tallies[answer.rung]
    if answer.is_right { tally.right += 1 } else { tally.wrong += 1 }
    next.rung = answer.next_rung()
  }

  next
}

pub fn Staircase.answer_count(self) -> Int { @tallies.sum(tally => Int(tally.right) + tally.wrong) }

// The separation that the group needs, or none if they weren't reliable even at the widest.
pub fn Staircase.estimate(self) -> Separation? {
  claim result == @lowest_reliable_rung().map(rung => ladder[rung])

  separation_at(try @lowest_reliable_rung())
}

// Finds the rung that best divides reliable answers, at it and above, from unreliable ones below.
// A tie goes to the wider. Unlike the usual average of a staircase's turning points, this doesn't
// depend on the order in which overlapping sessions end.
fn Staircase.lowest_reliable_rung(self) -> Rung? {
  // The group really saw this separation, and was right more than four times in five.
  claim if result is some(rung) { Int(@tallies[rung].right) > 4 * Int(@tallies[rung].wrong) }

  // No other cut does better, and no wider one does as well.
  claim is_best_cut(result, @tallies, 0)

  var best: Rung? = none, best_score = 0, score = 0
  for rung in reverse 0..ladder.size {
    invariant score == margin_from(@tallies, rung) and is_best_cut(best, @tallies, rung)
    invariant best_score == if best is some(cut) { margin_from(@tallies, cut) } else { 0 }

    score += @tallies[rung].score()
    if score > best_score {
      best = rung
      best_score = score
    }
  }

  best
}

// This is positive if, from `rung` up, more than four answers in five were right.
spec fn margin_from(tallies: [RungTally; 18], rung: Int) -> Int {
  range_list(rung, 18).sum(at => tallies[at].right - 4 * tallies[at].wrong)
}

// Whether `best` has the greatest margin of the rungs from `lowest` up. It's none if none has any.
spec fn is_best_cut(best: Rung?, tallies: [RungTally; 18], lowest: Int) -> Bool {
  cut = best else return every rung in lowest..18 { margin_from(tallies, rung) <= 0 }
  margin = margin_from(tallies, cut)
  margin > 0
    and (every rung in lowest..18 { margin_from(tallies, rung) <= margin })
    and (every rung in cut + 1..18 { margin_from(tallies, rung) < margin })
}
