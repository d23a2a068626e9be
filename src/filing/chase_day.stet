// The day from which a pending request needs chasing.
part of filing

const days_to_wait_after_follow_up = 5

// A pending request's chase day, and what its follow-ups say. The dates are on the agency's clock.
pub data Chasing { day: Day, last_followed_up_on: time.Date?, promised_on: time.Date? }

fn Filing.last_follow_up(self) -> read Entry? {
  claim if result is some(found) {
    any at in 0..@history.size {
      found == @history[at]
        and found.event is :followed_up(_)
        and every later in at + 1..@history.size { @history[later].event is not :followed_up(_) }
    }
  } else {
    every entry in @history { entry.event is not :followed_up(_) }
  }

  @history.last_where(entry => entry.event is :followed_up(_))
}

// A promise stands until a later follow-up gives another.
fn Filing.standing_promise(self) -> time.Date? {
  claim if result is some(date) {
    any at in 0..@history.size {
      @history[at].event == :followed_up(some(date)) and every later in at + 1..@history.size {
        @history[later].event is not :followed_up(some(_))
      }
    }
  } else {
    every entry in @history { entry.event is not :followed_up(some(_)) }
  }

  (try @history.last_where(entry => entry.event.promise() is not none)).event.promise()
}

pub fn Filing.chasing(self, agency: AgencyDay, deadline: Day) -> Chasing {
  claim result.promised_on == @standing_promise()
  claim result.last_followed_up_on == @last_follow_up().map(it => agency.zone.to_local(it.at).date)

  // It's the latest of the days that apply.
  spec after_deadline = agency.calendar.working_days_after(deadline, 1)
  spec after_promise = if result.promised_on is some(date) {
    agency.calendar.working_days_after(date.day_number(), 1)
  } else {
    after_deadline
  }

  spec after_call = if @last_follow_up() is some(it) and it.event is :followed_up(none) {
    agency.calendar.working_days_after(agency.zone.to_local(it.at).date.day_number(), 5)
  } else {
    after_deadline
  }

  claim result.day == max(after_deadline, max(after_promise, after_call))

  // Nobody chases an agency that's closed that day, or still has time by the law or its promise.
  claim agency.calendar.works_on(result.day) and result.day > deadline
  claim if result.promised_on is some(date) { result.day > date.day_number() }

  AgencyDay { calendar, .. } = agency
  var day = calendar.working_days_after(deadline, 1)
  latest = @last_follow_up()
    else return Chasing { day, last_followed_up_on: none, promised_on: none }

  (followed_up_on, promised_on) = (agency.zone.to_local(latest.at).date, @standing_promise())
  if promised_on is some(date) {
    day = max(day, calendar.working_days_after(date.day_number(), 1))
  }

  if latest.event.promise() is none {
    day = max(
      day,
      calendar.working_days_after(followed_up_on.day_number(), days_to_wait_after_follow_up),
    )
  }

  Chasing { day, last_followed_up_on: followed_up_on, promised_on }
}

pub fn Filing.chase_day(self, agency: AgencyDay) -> Day {
  @chasing(agency, @countdown(agency).deadline).day
}
