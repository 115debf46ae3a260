// How many people silence affects, and how.
import ./enrollment { Enrollment }

// Each person in a period is counted once.
pub data Tally { stopping: Size, dropping: Size, carrying_on: Size, replied: Size }

pub fn Tally.new(everyone: [Enrollment]) -> Tally {
  claim result.stopping + result.dropping == everyone.count(it => it.needs_chasing())

  Tally {
    stopping: everyone.count(it => it.needs_chasing() and it.silence() is :stops),
    dropping: everyone.count(it => it.needs_chasing() and it.silence() is :drops),
    carrying_on: everyone.count(it => {
      it.answer is none and it.silence() is :continues | :restarts
    }),
    replied: everyone.count(it => it.answer is not none and not it.has_left_company),
  }
}

pub fn Tally.affected(self) -> Int { @stopping + @dropping }
pub fn Tally.total(self) -> Int { @affected() + @carrying_on + @replied }
