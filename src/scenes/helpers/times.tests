// The times that scenes give their posts.
import time { Date }
import server/scenarios { day }

// The start of a day, such as "2027-03-02".
pub fn start_of(date: Str) -> Moment {
  (Date.parse(date) else panic("that isn't a date")).start_of_day()
}

pub fn noon_on(date: Str) -> Moment { start_of(date) + 12h }

pub fn days_ago(days: Int) -> Text { "{time.date(Clock.now() - days * day)}" }
