// A period's deadline, in the reader's own time zone.
import locale
import widgets/relative_time { RelativeTime }

pub fn deadline_text(deadline: Moment) -> Text {
  "{locale.moment_date(deadline, :full)} at {locale.moment_time(deadline)}"
}

// Draw this while a period is open. Nothing is saved when it closes, so nothing else would tell the
// screen to catch up.
pub view Countdown(deadline: Moment) {
  task close_on_time {
    restart on deadline

    loop {
      // The server may disagree about the time, so this keeps asking until the view goes.
      await sleep(min(max(deadline - Clock.now(), 2s), 10m))
      if Clock.now() >= deadline { Server.refresh() }
    }
  }

  <span class="deadline">
    "Closes " <RelativeTime at={deadline}/> ", on {deadline_text(deadline)}"
  </span>
}
