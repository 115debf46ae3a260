// The sentence is worked out here from the bare figures, for every percentage and every limit.
test "the headline has the right words and figures, whatever the percentage and the limit" {
  for was in 1..=100 {
    for limit in 1..=100 {
      (usual, fresh) =
        (Terms { limit, needs_fresh_answers: false }, Terms { limit, needs_fresh_answers: true })
      headlines = [usual, fresh].flat_map(terms => {
        [Standing.out, :contributing(was), :paused(was)].map(before => {
          silence_headline(Enrollment { terms, before })
        })
      })

      expect headlines == [
        "You stay out of the plan.",
        if was > limit {
          "Your contribution drops from {was}% to {limit}%."
        } else {
          "You keep setting aside {was}% of your pay."
        },
        if was > limit {
          "Your pause ends, and you restart at {limit}%, down from {was}%."
        } else {
          "Your pause ends, and you restart at {was}%."
        },
        "You stay out of the plan.",
        "Your {was}% contribution stops.",
        "Your pause ends, but your {was}% doesn't restart.",
      ]
    }
  }
}

test "the reason that's given for silence is the one that applies" {
  (before, limit, needs_fresh_answers, reason) = each(
    (Standing.out, 6, true, "Nothing is taken from your pay unless you choose a percentage."),
    (Standing.contributing(10), 10, false, "Your percentage carries forward"),
    (Standing.paused(10), 10, false, "A pause lasts exactly one period"),
    (Standing.paused(10), 9, false, "This period's limit is 9%."),
    (Standing.paused(10), 9, true, "This period requires a fresh answer"),
  )
  terms = Terms { limit, needs_fresh_answers }
  expect silence_reason(Enrollment { terms, before }).starts_with(reason)
}

test "a stop is put down to the minimum, unless fresh answers are required anyway" {
  (needs_fresh_answers, reason, cause) = each(
    (false, "This period's minimum is 3%,", "Under the minimum"),
    (true, "This period requires a fresh answer", "No fresh answer"),
  )
  (before, headline) = each(
    (Standing.contributing(2), "Your 2% contribution stops."),
    (Standing.paused(2), "Your pause ends, but your 2% doesn't restart."),
  )
  silent = Enrollment { terms: Terms { minimum: 3, limit: 6, needs_fresh_answers }, before }
  expect silence_headline(silent) == headline
  expect silence_reason(silent).starts_with(reason) and cause_label(silent) == cause
}

test "leaving is told apart from staying out" {
  (before, headline, cause) = each(
    (Standing.out, "You'll stay out of the plan.", "Chose to stay out"),
    (Standing.contributing(10), "You'll leave the plan.", "Chose to leave"),
    (Standing.paused(10), "You'll leave the plan.", "Chose to leave"),
  )
  terms = Terms { limit: 6, needs_fresh_answers: each(false, true) }
  leaving = Enrollment { terms, before, answer: :leave }
  expect answer_headline(leaving) == headline and cause_label(leaving) == cause
}

test "what's typed is only taken for a percentage if it has that one number in it" {
  var texts: List<Text> = [""]
  for _ in 0..5 {
    texts = texts.flat_map(text => ["0", "1", "7", "%", " ", ".", ","].map(next => text + next))
    for text in texts {
      numbers = text.replace("%", " ").replace(".", " ").replace(",", " ").words().list()
      if read_percent(text) is some(percent) {
        expect numbers.size == 1 and numbers[0].to_int() == percent
      }
    }
  }
}

test "a percentage can be typed with its sign on either side, or with none" {
  for n in 1..=100 {
    expect ["{n}", "{n}%", " {n} % ", "%{n}"].all(text => read_percent(text) == n)
  }
}
