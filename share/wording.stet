// How an enrollment is put into words, so that the page and the reminders say the same thing.
import ./enrollment { Enrollment, Percent, Refusal, Standing, Terms }

// What happens if they don't reply.
pub fn silence_headline(enrollment: Enrollment) -> Text {
  (was, becomes) = (enrollment.before.kept_percent(), enrollment.if_silent().kept_percent())
  was_paused = enrollment.before is :paused(_)
  match enrollment.silence() {
    :stays_out => "You stay out of the plan."
    :continues => "You keep setting aside {becomes}% of your pay."
    :restarts => "Your pause ends, and you restart at {becomes}%."
    :drops if was_paused => "Your pause ends, and you restart at {becomes}%, down from {was}%."
    :drops => "Your contribution drops from {was}% to {becomes}%."
    :stops if was_paused => "Your pause ends, but your {was}% doesn't restart."
    :stops => "Your {was}% contribution stops."
  }
}

// Why that happens.
pub fn silence_reason(enrollment: Enrollment) -> Text {
  limit = enrollment.terms.limit
  match enrollment.silence() {
    :stays_out => "Nothing is taken from your pay unless you choose a percentage."
    :continues =>
      "Your percentage carries forward, since it's within this period's limit of {limit}%."
    :restarts => "A pause lasts exactly one period, so money is taken from your pay again."
    :drops => "This period's limit is {limit}%. Your percentage won't go back up by itself, even if the limit does."
    :stops if is_stopped_by_minimum(enrollment) => "This period's minimum is {enrollment.terms.minimum}%, and your percentage never rises by itself. You'd be out of the plan until you join again."
    :stops => "This period requires a fresh answer from everyone, so nothing carries forward. You'd be out of the plan until you join again."
  }
}

// If fresh answers are required, they would have stopped anyway.
fn is_stopped_by_minimum(enrollment: Enrollment) -> Bool {
  enrollment.is_under_minimum() and not enrollment.terms.needs_fresh_answers
}

// What their answer does, if they've given one.
pub fn answer_headline(enrollment: Enrollment) -> Text {
  match enrollment.outcome() {
    :contributing(percent) => "You'll set aside {percent}% of your pay."
    :paused(_) => "You'll pause for this period."
    :out if enrollment.before is :out => "You'll stay out of the plan."
    :out => "You'll leave the plan."
  }
}

pub fn after_pause(kept_percent: Int) -> Text {
  "You restart at {kept_percent}% in the next period, unless that {obstacles(kept_percent)}."
}

pub fn after_contributing(percent: Int) -> Text {
  "That carries forward, unless the next period {obstacles(percent)}."
}

fn obstacles(percent: Int) -> Text {
  "has a lower limit, has a minimum above {percent}% or requires fresh answers"
}

pub fn refusal_text(refusal: Refusal, terms: Terms) -> Text {
  match refusal {
    :under_minimum => "The minimum for this period is {terms.minimum}%."
    :over_limit => "The limit for this period is {terms.limit}%."
    :nothing_to_pause => "You weren't contributing last period, so there's nothing to pause."
    :just_paused => "A pause lasts one period, and you paused the last one."
  }
}

pub fn standing_label(standing: Standing) -> Text {
  match standing {
    :out => "Not in the plan"
    :contributing(percent) => "{percent}%"
    :paused(percent) => "Paused at {percent}%"
  }
}

// Why a period ends as it does for someone.
pub fn cause_label(enrollment: Enrollment) -> Str {
  if enrollment.has_left_company { return "Left the company" }
  match (enrollment.answer, enrollment.silence()) {
    (some(:contribute(_)), _) => "Chose a percentage"
    (some(:pause), _) => "Chose to pause"
    (some(:leave), :stays_out) => "Chose to stay out"
    (some(:leave), _) => "Chose to leave"
    (none, :stays_out) => "No reply"
    (none, :continues) => "Carried forward"
    (none, :restarts) => "Pause ended"
    (none, :drops) => "Cut to the limit"
    (none, :stops) if is_stopped_by_minimum(enrollment) => "Under the minimum"
    (none, :stops) => "No fresh answer"
  }
}

pub fn terms_text(terms: Terms) -> Text {
  choices = if terms.needs_fresh_answers {
    "Everyone has to answer afresh, or they stop."
  } else if terms.minimum > 1 {
    "Earlier choices carry forward, but anyone under the minimum stops unless they reply."
  } else {
    "Earlier choices carry forward."
  }

  if terms.minimum == 1 { return "The limit is {terms.limit}% of pay. {choices}" }
  "The minimum is {terms.minimum}% of pay, and the limit is {terms.limit}%. {choices}"
}

// The percentages that someone may choose.
pub fn range_text(terms: Terms) -> Text {
  if terms.minimum == terms.limit { return "Exactly {terms.limit}%" }
  "From {terms.minimum}% to {terms.limit}%"
}

// For when what they've typed isn't a percentage at all.
pub fn percent_prompt(terms: Terms) -> Text {
  if terms.minimum == terms.limit {
    return "Enter {terms.limit}, which is this period's only percentage."
  }

  "Enter a whole percentage from {terms.minimum} to {terms.limit}."
}

// For a table's Limit column.
pub fn limit_label(terms: Terms) -> Text {
  if terms.minimum == 1 { "{terms.limit}%" } else { "{terms.limit}% (minimum {terms.minimum}%)" }
}

// Reads what someone has typed, with or without the sign.
pub fn read_percent(typed: Str) -> Percent? {
  text = typed.trim()
  number = text.strip_suffix("%") else text.strip_prefix("%") else text
  Percent.of(try number.trim().to_int())
}

expect read_percent(" 7 %") == 7 and read_percent("7.5") is none and read_percent("0") is none
