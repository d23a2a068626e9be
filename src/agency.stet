// An agency that answers public-records requests.
import time
import tzdata

pub type AgencyName = Text
  where not it.is_blank() and it.char_count() <= 200, "must have 1 to 200 characters"

pub type ZoneName = Text
  where tzdata.load(it) is not none, "must name a time zone, such as America/Chicago"

pub type WorkingDays = Int where 1 <= it <= 1_000
pub type Holidays = List<time.Date> where it.size <= 1_000, "can have at most 1,000 dates"

pub data Agency {
  name: AgencyName,
  time_zone: ZoneName,
  closes_at: time.TimeOfDay,
  days_to_answer: WorkingDays,
  holidays: Holidays,
}
