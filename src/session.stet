// One volunteer's run of trials on one pair. An ordinary session climbs a staircase of its own, and
// a check shows the same two colors throughout. Either keeps its answers to itself until it has got
// every black-and-white trial right.
import server/store
import ./color { Color, ColorPair }
import ./staircase { Answer, Rung }
import ./vision { Vision }

// Each block has one control, at a random place, so that attention is tested from start to end.
const blocks = 4
const trials_per_block = 4
pub const trial_count = blocks * trials_per_block

pub type Position = Int where 0 <= it <= 2

data Trial { is_control: Bool, odd_position: Position, is_first_odd: Bool }

// Each position is a fresh draw. Balancing them over a session, or avoiding repeats, would let the
// earlier trials hint at the later ones.
fn draw_trial(is_control: Bool) -> Trial {
  claim Random.below(3) returned result.odd_position

  Trial { is_control, odd_position: Random.below(3), is_first_odd: Random.below(2) == 0 }
}

// What the calls of `Random.below(n)` returned, in order.
spec fn draws_below(n: Int, calls: [CallOf<Random.below>]) -> [Int] {
  calls.filter(call => call.args.n == n).map(call => call.result else -1)
}

spec fn control_count(trials: [Trial]) -> Int { trials.count(trial => trial.is_control) }

fn draw_block() -> List<Trial> {
  claim result.size == 4 and control_count(result) == 1
  claim result.map(trial => Int(trial.odd_position)) == draws_below(3, Random.below.calls)

  control_at = Random.below(trials_per_block)
  var trials = List<Trial>()
  for at in 0..trials_per_block {
    invariant trials.size == at and control_count(trials) == if control_at < at { 1 } else { 0 }
    invariant trials.map(trial => Int(trial.odd_position)) == draws_below(3, Random.below.calls)

    trials.push(draw_trial(at == control_at))
  }

  trials
}

fn draw_trials() -> List<Trial> {
  claim result.size == 16 and control_count(result) == 4
  claim result.map(trial => Int(trial.odd_position)) == draws_below(3, Random.below.calls)

  var trials = List<Trial>()
  for block in 0..blocks {
    invariant trials.size == 4 * block and control_count(trials) == block

    trials.append(draw_block())
  }

  trials
}

// Two colors that can make a trial, since one of three swatches has to be odd.
pub type Contrast = ColorPair where it.first != it.second

// A control is black and white, which is obvious with any kind of vision.
fn Trial.swatches(self, colors: Contrast) -> List<Color> {
  // The swatch that counts as right differs from the other two, which match.
  spec other = result[(@odd_position + 1) % 3]
  claim result.size == 3
    and result[@odd_position] != other
    and result[(@odd_position + 2) % 3] == other

  // Any other trial shows just the colors that it's given.
  claim if not @is_control {
    (result[@odd_position], other) == (colors.first, colors.second)
      or (result[@odd_position], other) == (colors.second, colors.first)
  }

  // A control's swatches are as far apart as colors can be.
  claim if @is_control {
    ColorPair { first: result[@odd_position], second: other }.separation() == 100
  }

  shown: ColorPair = if @is_control { colors.separated_by(100) } else { colors }
  (odd, usual) = if @is_first_odd {
    (shown.first, shown.second)
  } else {
    (shown.second, shown.first)
  }

  List.filled_by(3, position => if position == @odd_position { odd } else { usual })
}

data Answered { trial: Trial, rung: Rung, choice: Position }

fn Answered.answer(self) -> Answer {
  Answer { rung: @rung, is_right: @choice == @trial.odd_position }
}

pub type Session {
  pub readonly id: Text,
  pub readonly pair_id: Text,
  pub readonly vision: Vision,
  pub readonly checked_colors: Contrast? = none,  // This is none unless the session is a check.
  rung: Rung,  // of the next trial that isn't a control. A check makes no use of it.
  answered: List<Answered>,
  waiting: List<Trial>,
  // Every answer sets this. It's false for a session that ended when only a control could fail one,
  // so that such a session keeps its status.
  is_strict: Bool = false,
}
  // Every session has 16 trials, of which four are controls.
  claim @answered.size + @waiting.size == 16
  claim @answered.count(each => each.trial.is_control) + @waiting.count(each => each.is_control)
    == 4

pub Session is store.Row
pub Session is Equal

pub fn Session.new(id: Str, pair_id: Str, vision: Vision, rung: Rung) -> Session {
  claim result.is_new_at(rung) and result.answers().is_empty()
  claim result.has_odd_positions_from(Random.below.calls)

  Session { id, pair_id, vision, rung, answered: [], waiting: draw_trials() }
}

pub fn Session.new_check(id: Str, pair_id: Str, vision: Vision, colors: Contrast) -> Session {
  claim result.is_new_check_of(colors) and result.answers().is_empty()
  claim result.has_odd_positions_from(Random.below.calls)

  waiting = draw_trials()
  Session { id, pair_id, vision, checked_colors: colors, rung: 0, answered: [], waiting }
}

// Whether each waiting trial's odd position is one of these draws, used once and just as it came.
pub spec fn Session.has_odd_positions_from(self, calls: [CallOf<Random.below>]) -> Bool {
  @waiting.map(trial => Int(trial.odd_position)) == draws_below(3, calls)
}

pub type Status = open | passed | failed

// A miss isn't reported until the end, so the status never says how one trial went.
pub fn Session.status(self) -> Status {
  claim if @is_strict {
    (result is :passed) == (@waiting.is_empty() and @saw_black_and_white())
  }

  claim if not @is_strict {
    (result is :passed)
      == (@waiting.is_empty() and every each in @answered {
        if each.trial.is_control { each.choice == each.trial.odd_position }
      })
  }

  // Nobody passes without having got four controls right.
  claim if result is :passed {
    @answered.count(each => each.trial.is_control and each.choice == each.trial.odd_position) == 4
  }

  if not @waiting.is_empty() { return :open }
  has_missed = @answered.any(each => @must_be_right(each) and not each.answer().is_right)
  if has_missed { :failed } else { :passed }
}

// A pair that's shown in black and white looks just like a control.
fn Session.must_be_right(self, answered: Answered) -> Bool {
  is_black_and_white = if @checked_colors is some(colors) {
    colors.is_black_and_white()
  } else {
    answered.rung == staircase.top_rung
  }

  answered.trial.is_control or (@is_strict and is_black_and_white)
}

// The answers that are about the pair, which leaves out the controls.
pub fn Session.answers(self) -> List<Answer> {
  claim if @status() is :passed { result.size == 12 }

  @answered.filter(each => not each.trial.is_control).map(each => each.answer())
}

// All that a volunteer is told about a trial. Its only identifier is its number, counting from 1.
pub data Question { number: Int, swatches: List<Color> }

pub fn Session.question(self, pair: ColorPair) -> Question? {
  claim if result is some(question) { question.number == @answered.size + 1 }

  // It shows the trial that `choose` will mark.
  claim result?.swatches == @waiting.first().map(trial => trial.swatches(@current_colors(pair)))

  trial = try @waiting.first()
  Question { number: @next_number(), swatches: trial.swatches(@current_colors(pair)) }
}

fn Session.current_colors(self, pair: ColorPair) -> Contrast {
  // A check shows just its own colors. Any other session shows the pair at the rung that `choose`
  // will record.
  claim if @checked_colors is some(checked) {
    result == checked
  } else {
    result == pair.separated_by(staircase.separation_at(@rung))
  }

  if @checked_colors is some(checked) { return checked }
  pair.separated_by(staircase.separation_at(@rung))
}

fn Session.next_number(self) -> Int { @answered.size + 1 }

pub type Refusal = session_over | not_current_trial

pub fn Session.choose(edit self, number: Int, choice: Position) {
  // Each trial is answered once, in order.
  claim succeeds == (not (old @waiting).is_empty() and number == (old @answered).size + 1)
  claim if fails { identical(self, old self) }
  claim if succeeds {
    @waiting == (old @waiting)[1..]
      and @answered
        == old @answered + [Answered { trial: (old @waiting)[0], rung: old @rung, choice }]
  }

  // A control adds no answer. Any other trial adds one, at the rung that it was shown at.
  claim if succeeds {
    trial = (old @waiting)[0]
    answer = Answer { rung: old @rung, is_right: choice == trial.odd_position }
    @answers()
      == if trial.is_control { (old self).answers() } else { (old self).answers() + [answer] }
  }

  // Right brings the pair closer and wrong pushes it apart, except in a control or a check.
  claim @checked_colors == old @checked_colors
  claim if succeeds {
    trial = (old @waiting)[0]
    (shown, next) = (staircase.separation_at(old @rung), staircase.separation_at(@rung))
    if trial.is_control or @checked_colors is not none {
      next == shown
    } else if choice == trial.odd_position {
      next < shown or (next == shown == 1)
    } else {
      next > shown or (next == shown == 100)
    }
  }

  // The last answer passes a session just if every black-and-white trial was answered rightly.
  claim if succeeds and @waiting.is_empty() { (@status() is :passed) == @saw_black_and_white() }

  if @waiting.is_empty() { fail Refusal.session_over }
  if number != @next_number() { fail Refusal.not_current_trial }

  latest = Answered { trial: @waiting.remove(0), rung: @rung, choice }
  @answered.push(latest)
  @is_strict = true
  @rung = @rung_after(latest)
}

fn Session.rung_after(self, latest: Answered) -> Rung {
  is_step = @checked_colors is none and not latest.trial.is_control
  if is_step { latest.answer().next_rung() } else { latest.rung }
}

spec fn Session.saw_black_and_white(self) -> Bool {
  every each in @answered {
    is_widest = @checked_colors is none and staircase.separation_at(each.rung) == 100
    is_checked = @checked_colors is some(colors) and colors.is_black_and_white()
    if each.trial.is_control or is_widest or is_checked { each.choice == each.trial.odd_position }
  }
}

// These three are for `State.rules`, which can't see a session's fields.
pub fn Session.is_new_at(self, rung: Rung) -> Bool {
  @answered.is_empty() and @checked_colors is none and @rung == rung
}

pub fn Session.is_new_check_of(self, colors: ColorPair) -> Bool {
  @answered.is_empty() and @checked_colors is some(checked) and checked == colors
}

// Whether this is `earlier`, with its current trial answered and nothing else changed.
pub fn Session.follows(self, earlier: Session) -> Bool {
  trial = earlier.waiting.first() else return false
  choice = @answered.last()?.choice else return false
  latest = Answered { trial, rung: earlier.rung, choice }
  (@id, @pair_id, @vision) == (earlier.id, earlier.pair_id, earlier.vision)
    and @checked_colors == earlier.checked_colors
    and @is_strict
    and @waiting == earlier.waiting[1..]
    and @answered == earlier.answered + [latest]
    and @rung == earlier.rung_after(latest)
}

// Whether the two are at the same point, and have the same next `count` trials. They may differ in
// all that's been answered, and in every later trial.
pub spec fn Session.looks_like(self, other: Session, count: Int) -> Bool {
  (@id, @pair_id, @vision, @rung) == (other.id, other.pair_id, other.vision, other.rung)
    and @checked_colors == other.checked_colors
    and count <= @waiting.size == other.waiting.size
    and every at in 0..count { @waiting[at] == other.waiting[at] }
}

pub spec fn Session.is_at_control(self) -> Bool { @waiting.first()?.is_control == true }

pub spec fn Session.is_at(self, number: Int) -> Bool {
  number == @answered.size + 1 and number <= 16
}

pub spec fn Session.choice_at(self, number: Int) -> Position? { @answered.get(number - 1)?.choice }
