// Words that the pages and the mail share.
import time
import zone

pub fn days_left(days: Int) -> Text {
  if days < 0 {
    return "Overdue by {(-days).with_noun("working day", "working days")}"
  }

  if days == 0 { "Due today" } else { "{days.with_noun("working day", "working days")} left" }
}

pub fn date(day: time.Date) -> Text { zone.format("%a %-d %b %Y", day.start_of_day()) }

expect [2, 1, 0, -1].map(days => days_left(days))
  == ["2 working days left", "1 working day left", "Due today", "Overdue by 1 working day"]
