// Choosing a percentage, a pause or to leave.
import browser
import calls
import locale
import unicode
import widgets/toasts
import ../../share/enrollment { Answer, Enrollment, Percent, Terms }
import ../../share/wording
import ../../src/answers { Question }
import ./paycheck { Money }

type Choice = contribute | pause | leave

pub view AnswerForm(question: Question) {
  live decision = calls.deciding_on(question)
  live current = question.enrollment
  var choice = choice_of(question.enrollment.answer)
  var percent = first_percent(question.enrollment).map(it => "{it}") else ""

  fn chosen_answer() -> Answer {
    match @choice {
      :contribute => :contribute(
        wording.read_percent(@percent)
          else fail calls.invalid(wording.percent_prompt(@current.terms))
      )
      :pause => :pause
      :leave => :leave
    }
  }

  <form
    class="card answer"
    on.submit={
      await Server.answers.give(@decision.seen, chosen_answer())
      toasts.show("Your answer is saved.", kind: :success)
    }
  >
    <h2>
      if @current.answer is none { "Reply" } else { "Change your answer" }
    </h2>
    <Option title="Set aside part of my pay" option={:contribute} choice={edit @choice}>
      <p>"{wording.range_text(@current.terms)}, to buy company shares."</p>
      if @choice is :contribute {
        <PercentFields percent={edit @percent} terms={@current.terms}/>
      }
    </Option>
    <PauseOption current={@current} choice={edit @choice}/>
    <Option
      title={if @current.before is :out { "Stay out of the plan" } else { "Leave the plan" }}
      option={:leave}
      choice={edit @choice}
    >
      <p>"Nothing is taken from your pay. You can join in any later period."</p>
    </Option>
    <button class="primary">"Send my answer"</button>
  </form>
}

table choice_of(answer: Answer?) -> Choice {
  some(:pause) => :pause
  some(:leave) => :leave
  else         => :contribute
}

// This is blank for a newcomer, and for someone under the minimum, so that the form doesn't suggest
// how much of their pay to give up.
fn first_percent(current: Enrollment) -> Percent? {
  if current.answer is some(:contribute(percent)) { return percent }
  if current.is_under_minimum() { return none }
  Percent.of(min(current.before.kept_percent(), current.terms.limit))
}

view PauseOption(current: Enrollment, edit choice: Choice) {
  live refusal = enrollment.refusal(current.terms, current.before, :pause)

  <Option
    title="Pause for one period"
    option={:pause}
    choice={edit @choice}
    disabled={@refusal is not none}
  >
    <p>
      match @refusal {
        some(reason) => "{wording.refusal_text(reason, current.terms)}"
        none => "{wording.after_pause(Enrollment { ..current, answer: :pause }.outcome().kept_percent())}"
      }
    </p>
  </Option>
}

view Option(
  title: Str,
  option: Choice,
  edit choice: Choice,
  disabled: Bool = false,
  children: view(),
) {
  <div class="option">
    <label>
      <input
        type="radio"
        name="choice"
        checked={@choice == option}
        disabled={disabled}
        on.change={@choice = option}
      />
      {title}
    </label>
    children()
  </div>
}

view PercentFields(edit percent: Text, terms: Terms) {
  var pay_text = ""
  var has_decimal_comma = false
  live pay = paycheck.read(@pay_text, @has_decimal_comma)
  live typed = wording.read_percent(@percent)

  // `locale` goes by the page's language, which is English, and people type in their own.
  task learn_decimal_mark {
    numbers = NumberFormat(navigator.language) catch _ { return }
    @has_decimal_comma = numbers.format(0.5).has(',')
  }

  <div class="amounts">
    <div>
      <label>
        "Percent of pay" <input inputmode="numeric" autocomplete="off" value={edit @percent}/>
      </label>
    </div>
    <div>
      <label>
        "Your paycheck"
        <input
          inputmode="decimal"
          autocomplete="off"
          data-never-store=""
          aria-describedby="paycheck-hint"
          value={edit @pay_text}
        />
      </label>
      <small id="paycheck-hint" class="muted" aria-live="polite">
        if @pay is none and not unicode.trim(@pay_text).is_empty() {
          "Enter an amount such as 2,450.50."
        }
      </small>
    </div>
  </div>
  <p class="estimate" role="status">
    if @typed is some(chosen) and chosen < terms.minimum {
      <span class="danger">"That's under the minimum of {terms.minimum}%."</span>
    } else if @typed is some(chosen) and chosen > terms.limit {
      <span class="danger">"That's over the limit of {terms.limit}%."</span>
    } else if @typed is some(chosen) and @pay is some(whole) {
      "That's about {locale.number(Money.units(whole.units * chosen / 100), decimals: 2)} from each paycheck."
    } else {
      "Add your paycheck for an estimate. It isn't sent or saved."
    }
  </p>
}
