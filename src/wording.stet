// Words that the pages and the mail share.
import time
import zone

pub fn working_days(count: Int) -> Text { count.with_noun("working day", "working days") }

pub fn days_left(days: Int) -> Text {
  claim result.starts_with("Overdue") == (days < 0)
  claim (result == "Due today") == (days == 0)
  claim if days > 0 {
    result.starts_with(decimal_with_commas(days) + " working day")
  }

  claim if days < 0 {
    result.starts_with("Overdue by " + decimal_with_commas(-days) + " working day")
  }

  if days < 0 { return "Overdue by {working_days(-days)}" }
  if days == 0 { "Due today" } else { "{working_days(days)} left" }
}

pub fn date(day: time.Date) -> Text { zone.format("%a %-d %b %Y", day.start_of_day()) }

pub fn promise(day: time.Date) -> Text { "The agency promised to answer by {date(day)}." }

pub fn date_and_time(at: zone.LocalTime) -> Text { "{date(at.date)} at {clock(at.time)}" }

pub fn clock(at: time.TimeOfDay) -> Text {
  if at.second == 0 and at.ms == 0 {
    "{at.hour.zero_pad(2)}:{at.minute.zero_pad(2)}"
  } else {
    "{at}"
  }
}

expect [2, 1, 0, -1].map(days => days_left(days))
  == ["2 working days left", "1 working day left", "Due today", "Overdue by 1 working day"]
