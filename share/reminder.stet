// When someone may be reminded. The server decides by this, and the page offers its buttons by it.

// The latest reminder to one person in one period.
pub data Reminder { queued_at: Moment, is_sent: Bool = false }

// Nobody gets more than one a day, however many administrators press the button, and however long
// the last was held up.
pub fn is_too_soon(latest: Reminder?, mailed_at: Moment?, now: Moment) -> Bool {
  (latest is some(reminder) and now < reminder.queued_at + 24h)
    or (mailed_at is some(time) and now < time + 24h)
}
