// A request's day of receipt, deadline and days left.
part of filing

fn Event.added_days(self) -> Size {
  if self is :extended(days) { days } else { 0 }
}

// The working days from receipt to the deadline.
pub fn Filing.days_allowed(self) -> Int {
  claim result
    == @days_to_answer
      + @history.sum(entry => if entry.event is :extended(days) { days } else { 0 })

  @days_to_answer + @history.sum(entry => entry.event.added_days())
}

pub data Countdown { received: Day, deadline: Day, days_left: Int }

pub fn Countdown.is_overdue(self) -> Bool { @days_left < 0 }

pub fn Filing.countdown(self, agency: AgencyDay) -> Countdown {
  spec local = @present_delivery().local_time(agency.zone)
  claim result.received
    == agency.calendar.receipt_day(local.date.day_number(), local.time, @closes_at)
  claim agency.calendar.works_on(result.deadline)
  claim agency.calendar.days_worked(result.received, result.deadline) == @days_allowed()
  claim result.days_left == agency.calendar.days_left(agency.today, result.deadline)
  claim result.is_overdue() == (agency.today > result.deadline)

  @countdown_from(@present_delivery(), agency)
}

// What the countdown would be with this delivery.
fn Filing.countdown_from(self, delivery: Delivery, agency: AgencyDay) -> Countdown {
  AgencyDay { calendar, today, .. } = agency
  delivered = delivery.local_time(agency.zone)
  received = calendar.receipt_day(delivered.date.day_number(), delivered.time, @closes_at)
  deadline = calendar.working_days_after(received, @days_allowed())
  Countdown { received, deadline, days_left: calendar.days_left(today, deadline) }
}

pub fn Filing.timeline(self, agency: AgencyDay, countdown: Countdown) -> Timeline {
  Timeline {
    agency: agency.name,
    time_zone: agency.time_zone,
    delivered_at: @present_delivery().local_time(agency.zone),
    received_on: time.Date.from_day_number(countdown.received),
    deadline: time.Date.from_day_number(countdown.deadline),
  }
}

// Call this as a request closes.
pub fn Filing.keep_timeline(edit self, agency: AgencyDay) {
  require not @is_pending()

  @final_timeline = @timeline(agency, @countdown(agency))
}

// However much later it is, and whatever else has been recorded, only an extension adds days.
// `State.rules` sees to it that a correction adds none on the day that it's made.
pub proof fn only_extensions_add_days(
  before: Filing,
  after: Filing,
  added: [Entry],
  earlier: AgencyDay,
  later: AgencyDay,
) {
  require identical(earlier.calendar, later.calendar) and identical(earlier.zone, later.zone)
  require earlier.today <= later.today
  require after == Filing { ..before, history: after.history }
  require after.history.value == before.history.value + added
  require every entry in added { entry.event is not :extended(_) }
  require added.all(entry => entry.event is not :delivery_corrected(_))
    or after.countdown(earlier).days_left <= before.countdown(earlier).days_left
  claim after.countdown(later).days_left <= before.countdown(earlier).days_left

  // The request has gained nothing by the earlier day, and after that only the date differs.
  time_never_adds_days(
    later.calendar,
    earlier.today,
    later.today,
    after.countdown(earlier).deadline,
  )
}

// Whatever a follow-up promises, the request stays pending, and has the same countdown on any day.
// So it's overdue just when it would have been, and its reminder has the same time.
pub proof fn follow_ups_move_nothing(before: Filing, after: Filing, entry: Entry, day: AgencyDay) {
  require entry.event is :followed_up(_)
  require after == Filing { ..before, history: after.history }
  require after.history.value == before.history.value + [entry]
  claim after.status() == before.status() and after.is_pending() == before.is_pending()
  claim after.countdown(day) == before.countdown(day)
}
