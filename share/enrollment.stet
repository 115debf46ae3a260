// The plan's rules, on plain values. The server decides by these, and the page explains by them.

// A share of someone's pay.
pub type Percent = Int where 1 <= it <= 100, "Enter a whole percentage from 1 to 100."

// What a period asks of everyone.
pub data Terms { limit: Percent, needs_fresh_answers: Bool, minimum: Percent = 1 }
  where minimum <= limit, "The minimum can't be more than the limit."

// Where someone stands for one period. A pause keeps the percentage that they'll come back at.
pub type Standing = out | contributing(Percent) | paused(Percent)

// The percentage that the next period would begin from, or 0 for someone who is out of the plan.
pub table Standing.kept_percent(self) -> Int {
  :out                   => 0
  :contributing(percent) => percent
  :paused(percent)       => percent
}

// The percentage that's really taken from their pay.
pub table Standing.deducted_percent(self) -> Int {
  :contributing(percent) => percent
  else                   => 0
}

// The claims below lean on those two, so a slip in either would otherwise go unnoticed.
claim Standing.out.kept_percent() == 0 and Standing.out.deducted_percent() == 0

claim every percent: Percent {
  Standing.contributing(percent).kept_percent() == percent
    and Standing.contributing(percent).deducted_percent() == percent
    and Standing.paused(percent).kept_percent() == percent
    and Standing.paused(percent).deducted_percent() == 0
}

pub type Answer = contribute(Percent) | pause | leave

pub type Refusal = under_minimum | over_limit | nothing_to_pause | just_paused

// Returns why someone can't give this answer, or none if they can.
pub fn refusal(terms: Terms, before: Standing, answer: Answer) -> Refusal? {
  claim if answer is :contribute(percent) {
    (result is none) == (terms.minimum <= percent <= terms.limit)
  }

  claim if answer is :pause { (result is none) == (before is :contributing(_)) }
  claim if answer is :leave { result is none }

  match (answer, before) {
    (:contribute(percent), _) if percent < terms.minimum => :under_minimum
    (:contribute(percent), _) if percent > terms.limit => :over_limit
    (:pause, :out) => :nothing_to_pause
    (:pause, :paused(_)) => :just_paused
    else => none
  }
}

// One person's part in one period. `before` is where the previous period left them. No code can
// make one whose answer would be refused.
pub data Enrollment {
  terms: Terms,
  before: Standing,
  answer: Answer? = none,
  has_left_company: Bool = false,
} where answer is none or (answer is some(given) and refusal(terms, before, given) is none)

// Whether they come into the period with a percentage that's too small for it.
pub fn Enrollment.is_under_minimum(self) -> Bool { 0 < @before.kept_percent() < @terms.minimum }

// Where they'll stand if they don't reply. A limit cuts a percentage, but a minimum can't lift one,
// since that would take more of their pay than they agreed to. So it stops.
pub fn Enrollment.if_silent(self) -> Standing {
  claim if @terms.needs_fresh_answers
      or @has_left_company
      or @before.kept_percent() < @terms.minimum {
    result is :out
  } else {
    result is :contributing(percent) and percent == min(@before.kept_percent(), @terms.limit)
  }

  if @terms.needs_fresh_answers or @has_left_company or @is_under_minimum() { return :out }
  match @before {
    :out => :out
    :contributing(percent) | :paused(percent) => :contributing(min(percent, @terms.limit))
  }
}

// Where they'll stand if nothing changes before the deadline. After it, that's the result.
pub fn Enrollment.outcome(self) -> Standing {
  // What they're told about silence is what happens, and an answer is followed.
  claim if @answer is none { result == @if_silent() }
  claim if @answer is some(:leave) or @has_left_company { result is :out }
  claim if not @has_left_company and @answer is some(:contribute(percent)) {
    result == :contributing(percent)
  }

  claim if not @has_left_company and @answer is some(:pause) {
    result is :paused(kept) and kept == min(@before.kept_percent(), @terms.limit)
  }

  // Nobody is over the limit, and nobody's percentage rises unless they asked for that.
  claim result.kept_percent() <= @terms.limit
  claim result.kept_percent() <= @before.kept_percent() or @answer is some(:contribute(_))

  // Whoever has money deducted has at least the minimum deducted, and at most the limit.
  claim result.deducted_percent() == 0
    or @terms.minimum <= result.deducted_percent() <= @terms.limit

  // A pause is only ever asked for, and never follows another.
  claim if result is :paused(_) { @answer is some(:pause) and @before is not :paused(_) }

  if @has_left_company { return :out }
  match (@answer, @before) {
    (none, _) => @if_silent()
    (some(:contribute(percent)), _) => :contributing(percent)
    (some(:pause), :contributing(percent)) => :paused(min(percent, @terms.limit))
    (some(:pause), _) => never  // An Enrollment can't have such an answer.
    (some(:leave), _) => :out
  }
}

// What silence would do to someone. `restarts` is the end of a pause, at the kept percentage.
pub type Silence = stays_out | continues | restarts | drops | stops

pub fn Enrollment.silence(self) -> Silence {
  // The headline, the mail's subject and the counts all go by this, so each case has to be true.
  claim match result {
    :stays_out => @before is :out and @if_silent() is :out
    :continues => @before is :contributing(kept) and @if_silent() == :contributing(kept)
    :restarts => @before is :paused(kept) and @if_silent() == :contributing(kept)
    :drops => @if_silent() is :contributing(less) and less < @before.kept_percent()
    :stops => @before is not :out and @if_silent() is :out
  }

  (was, becomes) = (@before.kept_percent(), @if_silent().kept_percent())
  if was == 0 { return :stays_out }
  if becomes == 0 { return :stops }
  if becomes < was { return :drops }
  if @before is :paused(_) { :restarts } else { :continues }
}

pub fn Enrollment.needs_chasing(self) -> Bool {
  // Exactly those are chased who are about to lose some of their percentage without having asked.
  claim result
    == (not @has_left_company
      and @answer is none
      and @outcome().kept_percent() < @before.kept_percent())

  not @has_left_company and @answer is none and @silence() is :drops | :stops
}

// However the limit moves, two silent periods never bring back what the first one cut.
pub proof fn a_cut_stays_cut(before: Standing, first: Terms, second: Terms) {
  spec cut = Enrollment { terms: first, before }.outcome()
  claim Enrollment { terms: second, before: cut }.outcome().kept_percent() <= first.limit
}

// A pause takes nothing from their pay, and is over in the next period, whatever they do then.
pub proof fn a_pause_lasts_one_period(pausing: Enrollment, next: Enrollment) {
  require pausing.answer is some(:pause) and next.before == pausing.outcome()
  require not pausing.has_left_company and not next.has_left_company
  claim pausing.outcome().deducted_percent() == 0
  claim next.outcome() is not :paused(_)
  claim if next.answer is none and not next.terms.needs_fresh_answers {
    if pausing.outcome().kept_percent() >= next.terms.minimum {
      0 < next.outcome().deducted_percent() <= pausing.before.deducted_percent()
    } else {
      next.outcome() is :out and next.needs_chasing()
    }
  }
}

// A minimum never takes more of anyone's pay, and never costs them their place without a chase.
pub proof fn a_minimum_surprises_nobody(terms: Terms, before: Standing) {
  spec with_minimum = Enrollment { terms, before }
  spec without = Enrollment { terms: Terms { ..terms, minimum: 1 }, before }
  claim with_minimum.outcome() == without.outcome()
    or (with_minimum.outcome() is :out and with_minimum.needs_chasing())
}
