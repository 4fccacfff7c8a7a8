// What the tests of several modules share.
import time

// Midnight UTC at the start of this day of January 2027.
pub fn january(day: Int) -> Moment {
  (time.Date.of(2027, 1, day) else panic("the test gives a day of January")).start_of_day()
}
