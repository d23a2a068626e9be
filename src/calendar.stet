// Counting an agency's working days. Nothing here knows about time zones: each day and each time is
// already on the agency's own clock.
import time

// A day, counted from Thursday 1970-01-01 as `time.Date.day_number` does.
pub type Day = Int

pub data Calendar { holidays: Set<Day> }

pub fn Calendar.of(holidays: [time.Date]) -> Calendar {
  claim every day: Day {
    result.holidays.has(day) == holidays.any(date => date.day_number() == day)
  }

  Calendar { holidays: Set.of(holidays.map(date => Int(date.day_number()))) }
}

// The claims are written with these two definitions, which the code doesn't use. Day 2 was a
// Saturday, and day 3 a Sunday.
pub spec fn Calendar.works_on(self, day: Int) -> Bool {
  day.floor_mod(7) != 2 and day.floor_mod(7) != 3 and not @holidays.has(day)
}

// How many working days there are after `start`, up to and including `end`.
pub spec fn Calendar.days_worked(self, start: Int, end: Int) -> Int {
  claim result >= 0
  decreases end - start

  if end <= start { 0 } else { @days_worked(start, end - 1) + Int(@works_on(end)) }
}

fn is_weekday(day: Day) -> Bool { (day + 3).floor_mod(7) < 5 }

// The number of weekdays up to and including `day`, from an arbitrary Monday.
fn weekdays_through(day: Day) -> Int { (day + 3).floor_div(7) * 5 + min((day + 3).floor_mod(7), 4) }

fn Calendar.first_working_day_from(self, start: Day) -> Day {
  claim result >= start and @works_on(result)
  claim every day in start..result { not @works_on(day) }

  var day = start
  while not is_weekday(day) or @holidays.has(day) { day += 1 }

  day
}

pub const end_of_day = time.TimeOfDay { hour: 23, minute: 59, second: 0, ms: 0 }

// The day on which a request counts as received. One that arrives just as the agency closes is
// still in time, and an agency that closes at 23:59 is open all day.
pub fn Calendar.receipt_day(self, day: Day, at: time.TimeOfDay, closes_at: time.TimeOfDay) -> Day {
  spec is_open_all_day = closes_at == time.TimeOfDay { hour: 23, minute: 59, second: 0, ms: 0 }
  claim if @works_on(day) and (at <= closes_at or is_open_all_day) {
    result == day
  } else {
    result > day
      and @works_on(result)
      and every skipped in day + 1..result { not @works_on(skipped) }
  }

  is_late = at > closes_at and closes_at != end_of_day
  @first_working_day_from(if is_late { day + 1 } else { day })
}

// The day that is `count` working days after `start`.
pub fn Calendar.working_days_after(self, start: Day, count: Int) -> Day {
  require count >= 1
  claim result > start and @works_on(result) and @days_worked(start, result) == count

  // A week has at most five working days, so skipping whole weeks can't pass the answer.
  var day = start, counted = 0
  while count - counted > 50 {
    invariant day >= start and counted == @days_worked(start, day) and counted < count

    later = day + (count - counted - 1) / 5 * 7
    proof days_add_up(self, start, day, later)  // The skipped days add to those before them.
    counted += @count_working_days(day, later)
    day = later
  }

  while counted < count {
    // `counted` is always the number of working days that have been stepped over.
    invariant day >= start and counted == @days_worked(start, day) and counted <= count

    day += 1
    if is_weekday(day) and not @holidays.has(day) { counted += 1 }
  }

  day
}

// The working day that has `count` more after it, up to and including `end`.
pub fn Calendar.working_days_before(self, end: Day, count: Int) -> Day {
  require count >= 1
  claim result < end and @works_on(result) and @days_worked(result, end) == count

  var day = end, counted = 0
  loop {
    // `counted` is always the number of working days that have been stepped over.
    invariant day <= end and counted == @days_worked(day, end) and counted <= count

    if is_weekday(day) and not @holidays.has(day) {
      if counted == count { return day }
      counted += 1
    }

    day -= 1
  }
}

// The first day after `today` that's either `start`, or a multiple of five working days after it.
pub fn Calendar.next_fifth_day(self, start: Day, today: Day) -> Day {
  claim result > today
  claim if today < start {
    result == start
  } else {
    @works_on(result) and @days_worked(start, result) % 5 == 0 and @days_worked(today, result) <= 5
  }

  if today < start { return start }
  next = @working_days_after(today, 5 - @count_working_days(start, today) % 5)
  proof days_add_up(self, start, today, next)  // The days to come fill up the present five.
  next
}

// Takes no longer for a request that has been overdue for years.
fn Calendar.count_working_days(self, start: Day, end: Day) -> Int {
  require start <= end
  claim result == @days_worked(start, end) by { counts_agree(self, start, end) }

  days_off = @holidays.count(day => start < day <= end and is_weekday(day))
  weekdays_through(end) - weekdays_through(start) - days_off
}

// The working days that are left after `today`. It's 0 on the deadline day, and -1 from the end of
// that day until the end of the next working day.
pub fn Calendar.days_left(self, today: Day, deadline: Day) -> Int {
  claim if today <= deadline {
    result == @days_worked(today, deadline)
  } else {
    result == -1 - @days_worked(deadline, today - 1)
  }

  claim (result < 0) == (today > deadline)

  if today <= deadline { return @count_working_days(today, deadline) }
  -1 - @count_working_days(deadline, today - 1)
}

pub proof fn time_never_adds_days(calendar: Calendar, earlier: Day, later: Day, deadline: Day) {
  require earlier <= later
  claim calendar.days_left(later, deadline) <= calendar.days_left(earlier, deadline)
}

pub proof fn days_add_up(calendar: Calendar, start: Int, middle: Int, end: Int) {
  require start <= middle <= end
  claim calendar.days_worked(start, end)
    == calendar.days_worked(start, middle) + calendar.days_worked(middle, end)
  decreases end - middle

  if middle < end { days_add_up(calendar, start, middle, end - 1) }
}

spec fn weekdays_up_to(day: Int) -> Int {
  (day + 3).floor_div(7) * 5 + min((day + 3).floor_mod(7), 4)
}

proof fn counts_agree(calendar: Calendar, start: Int, end: Int) {
  require start <= end
  claim calendar.days_worked(start, end)
    == weekdays_up_to(end)
      - weekdays_up_to(start)
      - calendar.holidays.keys().count(day => start < day <= end and (day + 3).floor_mod(7) < 5)
  decreases end - start

  if start < end { counts_agree(calendar, start, end - 1) }
}
