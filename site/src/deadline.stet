// A period's deadline, in the reader's own time zone.
import calls
import locale
import time
import widgets/relative_time { RelativeTime }
import ./layout { Field }

pub fn deadline_text(deadline: Moment) -> Text {
  "{locale.moment_date(deadline, :full)} at {locale.moment_time(deadline)}"
}

pub view Countdown(deadline: Moment) {
  <span class="deadline">
    "Closes " <RelativeTime at={deadline}/> ", on {deadline_text(deadline)}"
  </span>
}

// A form passes these two fields to `local_moment`.
pub view DeadlineFields() {
  <div class="deadline-fields">
    <Field label="Deadline" name="day" type="date" required/>
    <Field label="Time" name="time_of_day" type="time" value="17:00" required/>
    <small class="muted">"That's in your time zone. Everyone sees it in their own."</small>
  </div>
}

pub fn local_moment(day: time.Date, time_of_day: time.TimeOfDay) -> Moment {
  locale.moment_at(day, time_of_day)
    else fail calls.invalid("This browser doesn't know its time zone.")
}
