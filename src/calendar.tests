fn date(text: Str) -> time.Date { time.Date.parse(text) else panic("that's a date") }
fn day(text: Str) -> Day { date(text).day_number() }
fn clock(text: Str) -> time.TimeOfDay { time.TimeOfDay.parse(text) else panic("that's a time") }

// Friday and Monday are holidays, and so is a Saturday, which changes nothing.
fn easter() -> Calendar {
  Calendar.of([date("2027-03-29"), date("2027-03-26"), date("2027-03-27")])
}

test "the day of receipt" {
  for (delivered, at, received) in [
    ("2027-03-01", "00:00", "2027-03-01"),
    ("2027-03-01", "17:00", "2027-03-01"),
    ("2027-03-01", "17:00:01", "2027-03-02"),
    ("2027-03-05", "17:01", "2027-03-08"),
    ("2027-03-06", "10:00", "2027-03-08"),
    ("2027-03-07", "23:00", "2027-03-08"),  // Being late on a Sunday doesn't cost Monday too.
    ("2027-03-25", "18:00", "2027-03-30"),
    ("2027-03-29", "09:00", "2027-03-30"),
  ] {
    expect easter().receipt_day(day(delivered), clock(at), clock("17:00")) == day(received)
  }
}

test "only a closing time of just 23:59 takes in the rest of its minute" {
  monday = day("2027-03-01")
  for (closes_at, at, is_late) in [
    ("23:59", "23:59:59.999", false),
    ("23:58", "23:58:00.001", true),
    ("22:59", "22:59:30", true),
    ("23:59:30", "23:59:31", true),
  ] {
    expect easter().receipt_day(monday, clock(at), clock(closes_at)) == monday + Int(is_late)
  }
}

test "a deadline skips weekends and holidays" {
  expect easter().working_days_after(day("2027-03-01"), 4) == day("2027-03-05")
  expect easter().working_days_after(day("2027-03-01"), 5) == day("2027-03-08")
  expect easter().working_days_after(day("2027-03-01"), 20) == day("2027-03-31")
  expect easter().working_days_after(day("2028-02-28"), 2) == day("2028-03-01")
}

test "the countdown stands still on days off, and is negative once the deadline day has ended" {
  days = date("2027-03-24").through(date("2027-04-06")).map(each => Int(each.day_number()))
  expect days.map(today => easter().days_left(today, day("2027-04-02")))
    == [5, 4, 4, 4, 4, 4, 3, 2, 1, 0, -1, -1, -1, -2]
}

// The claims take weekends from day numbers, so this checks them against the library's dates.
test "deadlines match a list of working dates" (offset: u16, count: u8, days_off: List<u8>) {
  start = time.Date.from_day_number(Int(offset) - 1_000)
  dates = start.through(start.plus_days(800) else panic("that's before 9999"))[1..].map(it => it)
  holidays = days_off.map(index => dates[index])
  working = dates.filter(each => each.weekday() <= 5 and not holidays.has(each))

  calendar = Calendar.of(holidays)
  deadline = calendar.working_days_after(start.day_number(), Int(count) + 1)
  expect deadline == working[count].day_number()
  expect calendar.days_left(start.day_number(), deadline) == Int(count) + 1
}

test "every fifth working day is counted from the first, whichever day it is now" {
  for (today, next) in [
    ("2027-03-01", "2027-03-18"),
    ("2027-03-17", "2027-03-18"),
    ("2027-03-18", "2027-03-25"),
    ("2027-03-24", "2027-03-25"),
    ("2027-03-25", "2027-04-05"),
    ("2027-03-28", "2027-04-05"),
    ("2027-04-04", "2027-04-05"),
    ("2037-04-07", "2037-04-13"),
  ] {
    expect easter().next_fifth_day(day("2027-03-18"), day(today)) == day(next)
  }
}
