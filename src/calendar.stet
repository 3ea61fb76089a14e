import time
import tzdata

// The office is in Norway, so that's where "today" is, wherever the server or a buyer may be.
pub fn today(now: Moment) -> time.Date {
  norway = tzdata.load("Europe/Oslo") else panic("that zone is built in")
  norway.to_local(now).date
}
