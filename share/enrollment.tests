fn usual(limit: Percent) -> Terms { Terms { limit, needs_fresh_answers: false } }
fn fresh(limit: Percent) -> Terms { Terms { limit, needs_fresh_answers: true } }
fn between(minimum: Percent, limit: Percent) -> Terms { Terms { ..usual(limit), minimum } }

fn silent(terms: Terms, before: Standing) -> (Standing, Silence, Bool) {
  enrollment = Enrollment { terms, before }
  (enrollment.outcome(), enrollment.silence(), enrollment.needs_chasing())
}

test "what silence means, and who is chased for it" {
  expect silent(usual(10), :out) == (:out, :stays_out, false)
  expect silent(usual(15), :contributing(10)) == (:contributing(10), :continues, false)
  expect silent(usual(10), :contributing(10)) == (:contributing(10), :continues, false)
  expect silent(usual(9), :contributing(10)) == (:contributing(9), :drops, true)
  expect silent(usual(10), :paused(10)) == (:contributing(10), :restarts, false)
  expect silent(usual(9), :paused(10)) == (:contributing(9), :drops, true)
  expect silent(fresh(15), :out) == (:out, :stays_out, false)
  expect silent(fresh(15), :contributing(1)) == (:out, :stops, true)
  expect silent(fresh(15), :paused(10)) == (:out, :stops, true)
}

test "silence stops a percentage that's under the minimum, and never lifts it" {
  expect silent(between(3, 6), :out) == (:out, :stays_out, false)
  expect silent(between(3, 6), :contributing(2)) == (:out, :stops, true)
  expect silent(between(3, 6), :paused(2)) == (:out, :stops, true)
  expect silent(between(3, 6), :contributing(3)) == (:contributing(3), :continues, false)
  expect silent(between(3, 6), :paused(3)) == (:contributing(3), :restarts, false)
  expect silent(between(4, 4), :contributing(10)) == (:contributing(4), :drops, true)
}

test "someone under the minimum can pause, and restarts only if the next minimum allows it" {
  pausing = Enrollment { terms: between(3, 6), before: :contributing(2), answer: :pause }
  expect pausing.outcome() == :paused(2)
  expect silent(between(2, 6), pausing.outcome()) == (:contributing(2), :restarts, false)
  expect silent(between(3, 6), pausing.outcome()) == (:out, :stops, true)
}

test "each refusal has its own reason" {
  expect refusal(between(3, 10), :contributing(2), :contribute(2)) == some(:under_minimum)
  expect refusal(usual(10), :out, :contribute(11)) == some(:over_limit)
  expect refusal(usual(10), :out, :pause) == some(:nothing_to_pause)
  expect refusal(usual(10), :paused(5), :pause) == some(:just_paused)
}

test "a lower limit reaches someone who is paused, and stays" {
  pausing = Enrollment { terms: usual(6), before: :contributing(10), answer: :pause }
  expect pausing.outcome() == :paused(6)
  expect silent(usual(15), pausing.outcome()) == (:contributing(6), :restarts, false)
}

// This follows one person through many periods, as a payroll clerk would with a pencil.
test "any run of periods matches a plain model" (periods: List<(Terms, Answer?)>) {
  var standing = Standing.out, on_file = 0, deducted = 0
  for (terms, wanted) in periods {
    is_allowed = match wanted {
      some(:contribute(percent)) => terms.minimum <= percent <= terms.limit
      some(:pause) => deducted > 0
      else => true
    }

    if wanted is some(given) {
      expect (refusal(terms, standing, given) is none) == is_allowed
    }

    answer = if is_allowed { wanted } else { none }
    if on_file > terms.limit { on_file = terms.limit }
    if answer is some(:contribute(percent)) { on_file = percent }
    if answer is some(:leave) or (answer is none and terms.needs_fresh_answers) { on_file = 0 }
    if answer is none and on_file < terms.minimum { on_file = 0 }
    deducted = if answer is some(:pause) { 0 } else { on_file }

    standing = Enrollment { terms, before: standing, answer }.outcome()
    expect (standing.kept_percent(), standing.deducted_percent()) == (on_file, deducted)
  }
}
