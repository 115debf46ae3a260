// The card that tells an employee what will happen at the deadline, or what did.
import calls
import icons { Icon }
import locale
import ../../share/enrollment { Enrollment, Silence, Standing }
import ../../share/wording
import ../../src/answers { Question }
import ../../src/history { PastPeriod }

table tone_of(silence: Silence) -> Literal {
  :stops => "stopping"
  :drops => "dropping"
  else   => "steady"
}

pub view SilenceCard(enrollment: Enrollment) {
  <div class="outcome {tone_of(enrollment.silence())}">
    <h2 class="eyebrow">"If you don't reply"</h2>
    <p class="headline">{wording.silence_headline(enrollment)}</p>
    <p class="reason">{wording.silence_reason(enrollment)}</p>
    <Comparison enrollment={enrollment}/>
    <p class="verdict">
      if enrollment.needs_chasing() {
        <Icon name={icons.bell_ring}/>
        "This affects you, so you're on our reminder list until you reply."
      } else {
        <Icon name={icons.bell_off}/>
        "If that suits you, there's nothing to do. We won't chase you."
      }
    </p>
  </div>
}

pub view AnswerCard(question: Question, answered_at: Moment) {
  live decision = calls.deciding_on(question)
  live enrollment = question.enrollment

  <div class="outcome answered">
    <h2 class="eyebrow">"You replied on {locale.date_time(answered_at)}"</h2>
    <p class="headline">{wording.answer_headline(@enrollment)}</p>
    <p class="reason">
      if @enrollment.outcome() is :paused(kept) { "{wording.after_pause(kept)} " }
      "You can change your answer until the deadline."
    </p>
    <Comparison enrollment={@enrollment}/>
    <div class="verdict">
      <p>"Without your answer: {wording.silence_headline(@enrollment)}"</p>
      <button class="small" on.click={await Server.answers.take_back(@decision.seen)}>
        "Take back my answer"
      </button>
    </div>
  </div>
}

// How the latest period ended, for the time until the next one opens.
pub view ResultCard(period: PastPeriod) {
  <div class="outcome steady">
    <h2 class="eyebrow">"Your result for {period.name}"</h2>
    match period.enrollment.outcome() {
      :contributing(percent) => {
        <p class="headline">"You set aside {percent}% of your pay."</p>
        <p class="reason">{wording.after_contributing(percent)}</p>
      }
      :paused(kept) => {
        <p class="headline">"You're paused for one period."</p>
        <p class="reason">{wording.after_pause(kept)}</p>
      }
      :out => {
        <p class="headline">"You aren't in the plan."</p>
        <p class="reason">"You can join when the next period opens."</p>
      }
    }
    <Comparison enrollment={period.enrollment}/>
  </div>
}

// Where a roster has them start, for the time until the first period opens.
pub view StartCard(start: Standing) {
  <div class="outcome steady">
    <h2 class="eyebrow">"From the company's records"</h2>
    if start is :paused(kept) {
      <p class="headline">"You're paused at {kept}%."</p>
      <p class="reason">{wording.after_pause(kept)}</p>
    } else {
      <p class="headline">"You set aside {start.deducted_percent()}% of your pay."</p>
      <p class="reason">{wording.after_contributing(start.deducted_percent())}</p>
    }
    <p class="verdict">
      "That's your starting point. If it's wrong, tell your plan administrator."
    </p>
  </div>
}

// Last period and this one as two bars, with a line across them at the limit.
view Comparison(enrollment: Enrollment) {
  live limit = enrollment.terms.limit
  live scale = max(@limit, enrollment.before.kept_percent())

  <div class="comparison">
    <Bar label="Last period" standing={enrollment.before} scale={@scale}/>
    <Bar label="This period" standing={enrollment.outcome()} scale={@scale}/>
    <div class="limit" style.width="{@limit * 100 / @scale}%"><span>"Limit {@limit}%"</span></div>
  </div>
}

view Bar(label: Str, standing: Standing, scale: Int) {
  <div class="bar">
    <span>{label}</span>
    <div class="track">
      <div
        class="fill"
        class.paused={standing is :paused(_)}
        style.width="{standing.kept_percent() * 100 / scale}%"
      ></div>
    </div>
    <strong>{wording.standing_label(standing)}</strong>
  </div>
}
