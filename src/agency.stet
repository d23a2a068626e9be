// An agency that answers public-records requests, and its local time.
import time
import tzdata
import zone
import ./calendar { Calendar, Day }

// A name goes in a mail's subject, which can't have a line break.
pub type AgencyName = Text
  where not it.is_blank() and it.char_count() <= 200 and it.bytes.all(b => b >= ' ' and b != 127),
    "must be one line of 1 to 200 characters"

pub type ZoneName = Text
  where tzdata.load(it) is not none, "must name a time zone, such as America/Chicago"

pub type WorkingDays = Int where 1 <= it <= 1_000
pub type Holidays = List<time.Date> where it.size <= 1_000, "can have at most 1,000 dates"

pub data Agency {
  name: AgencyName,
  time_zone: ZoneName,
  closes_at: time.TimeOfDay,
  days_to_answer: WorkingDays,
  holidays: Holidays,
  version: Int = 1,  // It goes up with each edit.
}

// The settings that a request takes from its agency as it's entered.
pub data Terms { closes_at: time.TimeOfDay, days_to_answer: WorkingDays }

pub fn Agency.terms(self) -> Terms {
  Terms { closes_at: @closes_at, days_to_answer: @days_to_answer }
}

pub fn zone_named(name: Str) -> zone.Zone {
  tzdata.load(name) else panic("a zone's name is checked before it's saved")
}

// From 1970 to the start of 9999, since local dates stop at the end of that year.
pub spec fn is_in_range(now: Moment) -> Bool { 0 <= now.ms() <= 253_370_764_800_000 }

// An agency's name, calendar and time zone, and the day that it is there.
pub data AgencyDay { name: Text, time_zone: Text, calendar: Calendar, zone: zone.Zone, today: Day }

pub fn Agency.at(self, now: Moment) -> AgencyDay {
  claim result.name == @name and result.time_zone == @time_zone
  claim tzdata.load(@time_zone) is some(named) and identical(result.zone, named)
  claim every day: Day {
    result.calendar.holidays.has(day) == @holidays.any(date => date.day_number() == day)
  }

  // Today is the day that the agency's clocks are in, by their offset from UTC at this moment.
  claim if is_in_range(now) {
    result.today == (now.ms() + 1_000 * result.zone.offset_at(now).seconds).floor_div(86_400_000)
  }

  claim result.today == result.zone.to_local(now).date.day_number()

  local_zone = zone_named(@time_zone)
  AgencyDay {
    name: @name,
    time_zone: @time_zone,
    calendar: Calendar.of(@holidays),
    zone: local_zone,
    today: local_zone.to_local(now).date.day_number(),
  }
}

pub const notice_days = 2

// When to remind a reporter of this deadline, which may be in the past.
pub fn AgencyDay.reminder_time(self, deadline: Day) -> Moment {
  spec day = @calendar.working_days_before(deadline, 2)
  claim @calendar.works_on(day) and @calendar.days_worked(day, deadline) == 2
  claim result == @zone.start_of_day(time.Date.from_day_number(day))

  @zone.start_of_day(
    time.Date.from_day_number(@calendar.working_days_before(deadline, notice_days))
  )
}

// When the next chase mail goes, of those whose day hasn't begun.
pub fn AgencyDay.next_chase_time(self, chase_day: Day) -> Moment {
  spec day = @calendar.next_fifth_day(chase_day, @today)
  claim day > @today and day >= chase_day
  claim result == @zone.start_of_day(time.Date.from_day_number(day))

  @zone.start_of_day(time.Date.from_day_number(@calendar.next_fifth_day(chase_day, @today)))
}
