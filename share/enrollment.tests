fn usual(limit: Percent) -> Terms { Terms { limit, needs_fresh_answers: false } }
fn fresh(limit: Percent) -> Terms { Terms { limit, needs_fresh_answers: true } }

fn silent(terms: Terms, before: Standing) -> (Standing, Silence, Bool) {
  enrollment = Enrollment { terms, before }
  (enrollment.outcome(), enrollment.silence(), enrollment.needs_chasing())
}

test "what silence means, and who is chased for it" {
  expect silent(usual(10), :out) == (:out, :stays_out, false)
  expect silent(usual(15), :contributing(10)) == (:contributing(10), :continues, false)
  expect silent(usual(10), :contributing(10)) == (:contributing(10), :continues, false)
  expect silent(usual(9), :contributing(10)) == (:contributing(9), :drops, true)
  expect silent(usual(10), :paused(10)) == (:contributing(10), :restarts, false)
  expect silent(usual(9), :paused(10)) == (:contributing(9), :drops, true)
  expect silent(fresh(15), :out) == (:out, :stays_out, false)
  expect silent(fresh(15), :contributing(1)) == (:out, :stops, true)
  expect silent(fresh(15), :paused(10)) == (:out, :stops, true)
}

test "each refusal has its own reason" {
  expect refusal(usual(10), :out, :contribute(11)) == some(:over_limit)
  expect refusal(usual(10), :out, :pause) == some(:nothing_to_pause)
  expect refusal(usual(10), :paused(5), :pause) == some(:just_paused)
}

test "a lower limit reaches someone who is paused, and stays" {
  pausing = Enrollment { terms: usual(6), before: :contributing(10), answer: :pause }
  expect pausing.outcome() == :paused(6)
  expect silent(usual(15), pausing.outcome()) == (:contributing(6), :restarts, false)
}

// This follows one person through many periods, as a payroll clerk would with a pencil.
test "any run of periods matches a plain model" (periods: List<(Terms, Answer?)>) {
  var standing = Standing.out, on_file = 0, deducted = 0
  for (terms, wanted) in periods {
    is_allowed = match wanted {
      some(:contribute(percent)) => percent <= terms.limit
      some(:pause) => deducted > 0
      else => true
    }

    if wanted is some(given) {
      expect (refusal(terms, standing, given) is none) == is_allowed
    }

    answer = if is_allowed { wanted } else { none }
    if on_file > terms.limit { on_file = terms.limit }
    if answer is some(:contribute(percent)) { on_file = percent }
    if answer is some(:leave) or (answer is none and terms.needs_fresh_answers) { on_file = 0 }
    deducted = if answer is some(:pause) { 0 } else { on_file }

    standing = Enrollment { terms, before: standing, answer }.outcome()
    expect (standing.kept_percent(), standing.deducted_percent()) == (on_file, deducted)
  }
}
