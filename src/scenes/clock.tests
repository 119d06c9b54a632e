// Helpers for the scene's days.
import time { Date }
import server/scenarios { day, kill, start, wait }

pub fn from_today(days: Int) -> Date {
  time.date(Clock.now()).plus_days(days) else panic("in the calendar")
}

// Time passes quickest while the server is off.
pub fn let_days_pass(days: Int) {
  kill()
  wait(day * days)
  start([])
}
