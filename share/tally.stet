// How many people silence affects, and how.
import ./enrollment { Enrollment }

// Nobody is counted twice. Those who have left the company, or stay out by silence, aren't counted.
pub data Tally { stopping: Size, dropping: Size, carrying_on: Size, replied: Size }

pub fn Tally.new(everyone: [Enrollment]) -> Tally {
  claim result.stopping + result.dropping == everyone.count(it => it.needs_chasing())

  // Each figure is what really happens to people, whatever `silence` calls it.
  claim result.stopping
    == everyone.count(it => is_silent(it) and it.before is not :out and it.outcome() is :out)
  claim result.dropping == everyone.count(it => {
    is_silent(it) and 0 < it.outcome().deducted_percent() < it.before.kept_percent()
  })

  claim result.carrying_on == everyone.count(it => {
    is_silent(it) and 0 < it.outcome().deducted_percent() == it.before.kept_percent()
  })

  claim result.replied == everyone.count(it => not it.has_left_company and it.answer is not none)

  // The total has everyone who still works here, and either was in the plan or has replied.
  claim result.total() == everyone.count(it => {
    not it.has_left_company and (it.before is not :out or it.answer is not none)
  })

  Tally {
    stopping: everyone.count(it => it.needs_chasing() and it.silence() is :stops),
    dropping: everyone.count(it => it.needs_chasing() and it.silence() is :drops),
    carrying_on: everyone.count(it => {
      it.answer is none and it.silence() is :continues | :restarts
    }),
    replied: everyone.count(it => it.answer is not none and not it.has_left_company),
  }
}

spec fn is_silent(person: Enrollment) -> Bool {
  person.answer is none and not person.has_left_company
}

pub fn Tally.affected(self) -> Int { @stopping + @dropping }
pub fn Tally.total(self) -> Int { @affected() + @carrying_on + @replied }
