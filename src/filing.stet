// A public-records request, its history and its countdown. The code calls it a filing, to tell it
// from an HTTP request.
import time
import zone
import server/store
import ./agency { AgencyDay, Terms, WorkingDays, is_in_range }
import ./calendar { Day, end_of_day, time_never_adds_days }

pub type Subject = Text
  where not it.is_blank() and it.char_count() <= 500, "must have 1 to 500 characters"

pub type Note = Text where it.char_count() <= 1_000, "can have at most 1,000 characters"

pub table Method | title: Str {
  email          | "email"
  portal         | "online portal"
  mail           | "mail"
  fax            | "fax"
  in_person      | "hand"
}

pub type GainedDays = Int where it >= 1

// Only earlier releases saved `gained_by_calendar` and `extended_by_calendar`, for what's now a
// `Recount`. Those days come from the calendar, so the events themselves add none.
pub type Event =
  | acknowledged
  | extended(WorkingDays)
  | gained_by_calendar(GainedDays)
  | extended_by_calendar
  | answered
  | withdrawn
  | followed_up(promised_on: time.Date?)
  | delivery_corrected(Delivery)

pub data Entry { at: Moment, author_id: Text, event: Event, note: Note }

pub data DeadlineChange { before: time.Date, after: time.Date }  // They may be the same.

// What an edit of its agency did to a pending request's countdown, if it moved the deadline or
// raised the days left. It's shown in the history, after the entries that were there at the time.
pub data Recount {
  at: Moment,
  editor_id: Text,
  earlier_entries: Size,
  days_left_before: Int,
  days: Int,                         // how far the days left rose, which is negative if they fell
  deadline: DeadlineChange? = none,  // Earlier releases left it out, and only recorded rises.
}

fn Event.added_days(self) -> Size {
  if self is :extended(days) { days } else { 0 }
}

pub fn Event.promise(self) -> time.Date? {
  if self is :followed_up(promised_on) { promised_on } else { none }
}

// A delivery is kept as it was entered, so that correcting the agency's time zone can't falsify it.
pub type Delivery = at_moment(Moment) | on_agency_clock(zone.LocalTime)

pub fn Delivery.local_time(self, agency_zone: zone.Zone) -> zone.LocalTime {
  claim if self is :on_agency_clock(typed) { result == typed }
  claim if self is :at_moment(at) and is_in_range(at) {
    result.date.at(result.time).ms() == at.ms() + 1_000 * agency_zone.offset_at(at).seconds
  }

  match self {
    :at_moment(moment) => agency_zone.to_local(moment)
    :on_agency_clock(local) => local
  }
}

// All that's shown of a request that depends on its agency's settings, apart from the countdown.
pub data Timeline {
  agency: Text,
  time_zone: Text,
  delivered_at: zone.LocalTime,
  received_on: time.Date,
  deadline: time.Date,
}

// `closes_at` and `days_to_answer` are the agency's as they were when the request was entered, so
// that new hours or a new law don't move older deadlines. An editor may correct them, so read a
// request with `State.filing`. A pending request's deadline isn't stored, so it can't disagree with
// the agency's holidays. A closed one's is, so that it never changes.
pub data Filing {
  agency_id: Text,
  subject: Subject,
  reporter_id: Text,
  method: Method,
  delivery: Delivery,  // as it was first entered, so count from `present_delivery`
  closes_at: time.TimeOfDay,
  days_to_answer: WorkingDays,
  history: Frozen<List<Entry>> = Frozen.of([]),  // It may take 1.3 MB, so copies share it.
  final_timeline: Timeline? = none,
} where @final_timeline is none or not is_open(@history)

fn is_open(history: [Entry]) -> Bool {
  not history.any(entry => entry.event is :answered | :withdrawn)
}

pub Filing is store.Row {
  version = 2
  fn upgrade(take old: FilingV1) -> Filing {
    Filing {
      agency_id: old.agency_id,
      subject: old.subject,
      reporter_id: old.reporter_id,
      method: old.method,
      delivery: :on_agency_clock(zone.LocalTime { date: old.delivered_on, time: old.delivered_at }),
      closes_at: old.closes_at,
      days_to_answer: old.days_to_answer,
      history: Frozen.of(old.history),
    }
  }
}

// The first release kept every delivery as a time on the agency's clock.
data FilingV1 {
  agency_id: Text,
  subject: Subject,
  reporter_id: Text,
  method: Method,
  delivered_on: time.Date,
  delivered_at: time.TimeOfDay,
  closes_at: time.TimeOfDay,
  days_to_answer: WorkingDays,
  history: List<Entry> = [],
}

pub FilingV1 is store.Row

pub fn Filing.terms(self) -> Terms {
  Terms { closes_at: @closes_at, days_to_answer: @days_to_answer }
}

pub fn Filing.with_terms(self, terms: Terms) -> Filing {
  Filing { ..self, closes_at: terms.closes_at, days_to_answer: terms.days_to_answer }
}

// The closing time and the days are each corrected only if they're the ones being replaced.
pub fn Filing.corrected(self, replaced: Terms, right: Terms) -> Filing {
  @with_terms(Terms {
    closes_at: if @closes_at == replaced.closes_at { right.closes_at } else { @closes_at },
    days_to_answer: if @days_to_answer == replaced.days_to_answer {
      right.days_to_answer
    } else {
      @days_to_answer
    },
  })
}

pub type Status = filed | acknowledged | answered | withdrawn

pub fn Filing.status(self) -> Status {
  if @history.any(entry => entry.event is :answered) { return :answered }
  if @history.any(entry => entry.event is :withdrawn) { return :withdrawn }
  if @history.any(entry => entry.event is :acknowledged) { :acknowledged } else { :filed }
}

pub fn Filing.is_pending(self) -> Bool {
  claim result == every entry in @history {
    entry.event is not :answered and entry.event is not :withdrawn
  }

  is_open(@history)
}

fn Filing.extension_count(self) -> Int { @history.count(entry => entry.event is :extended(_)) }

fn Filing.follow_up_count(self) -> Int { @history.count(entry => entry.event is :followed_up(_)) }

fn Filing.correction_count(self) -> Int {
  @history.count(entry => entry.event is :delivery_corrected(_))
}

// The delivery as it stood after this many entries: the latest correction's, or else the first.
pub spec fn Filing.delivery_after(self, entries: Int) -> Delivery {
  decreases entries

  if entries <= 0 or entries > @history.size { return @delivery }
  if @history[entries - 1].event is :delivery_corrected(corrected) { return corrected }
  @delivery_after(entries - 1)
}

pub fn Filing.present_delivery(self) -> Delivery {
  claim result == @delivery_after(@history.size)

  latest = @history.last_where(entry => entry.event is :delivery_corrected(_))
  if latest?.event is some(:delivery_corrected(delivery)) { delivery } else { @delivery }
}

// The working days from receipt to the deadline.
pub fn Filing.days_allowed(self) -> Int {
  claim result
    == @days_to_answer
      + @history.sum(entry => if entry.event is :extended(days) { days } else { 0 })

  @days_to_answer + @history.sum(entry => entry.event.added_days())
}

pub type Refusal =
  | closed
  | already_acknowledged
  | extended_too_far
  | too_many_follow_ups
  | too_many_corrections

const max_corrections = 20
const max_follow_ups = 200
const max_extensions = 100
const max_days_allowed = 2_500  // about ten years

fn Filing.refusal(self, event: Event) -> Refusal? {
  if not @is_pending() { return :closed }
  match event {
    :acknowledged if @status() is :acknowledged => :already_acknowledged
    :extended(days)
      if @extension_count() >= max_extensions or @days_allowed() + days > max_days_allowed =>
        :extended_too_far
    :followed_up(_) if @follow_up_count() >= max_follow_ups => :too_many_follow_ups
    :delivery_corrected(_) if @correction_count() >= max_corrections => :too_many_corrections
    :acknowledged
      | :extended(_)
      | :followed_up(_)
      | :delivery_corrected(_)
      | :gained_by_calendar(_)
      | :extended_by_calendar
      | :answered
      | :withdrawn => none
  }
}

pub fn Filing.record(edit self, entry: Entry) {
  claim if fails { self == old self }
  claim if succeeds {
    self == Filing { ..old self, history: @history }
      and @history.value == old @history.value + [entry]
  }

  claim if not (old self).is_pending() { fails }
  claim if (old self).is_pending() and entry.event is :answered | :withdrawn {
    succeeds and not @is_pending()
  }

  // An extension adds exactly its days, and nothing else adds any.
  claim if succeeds {
    @days_allowed() - (old self).days_allowed()
      == if entry.event is :extended(days) { days } else { 0 }
  }

  // A correction gives the request its delivery, and nothing else changes that.
  claim if succeeds {
    @present_delivery()
      == if entry.event is :delivery_corrected(corrected) {
        corrected
      } else {
        (old self).present_delivery()
      }
  }

  if @refusal(entry.event) is some(reason) { fail reason }
  @history.edit_value(entries => entries.push(entry))
}

pub data Countdown { received: Day, deadline: Day, days_left: Int }

pub fn Countdown.is_overdue(self) -> Bool { @days_left < 0 }

pub fn Filing.countdown(self, agency: AgencyDay) -> Countdown {
  spec local = @present_delivery().local_time(agency.zone)
  claim result.received
    == agency.calendar.receipt_day(local.date.day_number(), local.time, @closes_at)
  claim agency.calendar.works_on(result.deadline)
  claim agency.calendar.days_worked(result.received, result.deadline) == @days_allowed()
  claim result.days_left == agency.calendar.days_left(agency.today, result.deadline)
  claim result.is_overdue() == (agency.today > result.deadline)

  AgencyDay { calendar, today, .. } = agency
  delivered = @present_delivery().local_time(agency.zone)
  received = calendar.receipt_day(delivered.date.day_number(), delivered.time, @closes_at)
  deadline = calendar.working_days_after(received, @days_allowed())
  Countdown { received, deadline, days_left: calendar.days_left(today, deadline) }
}

const days_to_wait_after_follow_up = 5

// A pending request's chase day, and what its follow-ups say. The dates are on the agency's clock.
pub data Chasing { day: Day, last_followed_up_on: time.Date?, promised_on: time.Date? }

fn Filing.last_follow_up(self) -> read Entry? {
  claim if result is some(found) {
    any at in 0..@history.size {
      found == @history[at]
        and found.event is :followed_up(_)
        and every later in at + 1..@history.size { @history[later].event is not :followed_up(_) }
    }
  } else {
    every entry in @history { entry.event is not :followed_up(_) }
  }

  @history.last_where(entry => entry.event is :followed_up(_))
}

// A promise stands until a later follow-up gives another.
fn Filing.standing_promise(self) -> time.Date? {
  claim if result is some(date) {
    any at in 0..@history.size {
      @history[at].event == :followed_up(some(date)) and every later in at + 1..@history.size {
        @history[later].event is not :followed_up(some(_))
      }
    }
  } else {
    every entry in @history { entry.event is not :followed_up(some(_)) }
  }

  (try @history.last_where(entry => entry.event.promise() is not none)).event.promise()
}

pub fn Filing.chasing(self, agency: AgencyDay, deadline: Day) -> Chasing {
  claim result.promised_on == @standing_promise()
  claim result.last_followed_up_on == @last_follow_up().map(it => agency.zone.to_local(it.at).date)

  // It's the latest of the days that apply.
  spec after_deadline = agency.calendar.working_days_after(deadline, 1)
  spec after_promise = if result.promised_on is some(date) {
    agency.calendar.working_days_after(date.day_number(), 1)
  } else {
    after_deadline
  }

  spec after_call = if @last_follow_up() is some(it) and it.event is :followed_up(none) {
    agency.calendar.working_days_after(agency.zone.to_local(it.at).date.day_number(), 5)
  } else {
    after_deadline
  }

  claim result.day == max(after_deadline, max(after_promise, after_call))

  // Nobody chases an agency that's closed that day, or still has time by the law or its promise.
  claim agency.calendar.works_on(result.day) and result.day > deadline
  claim if result.promised_on is some(date) { result.day > date.day_number() }

  AgencyDay { calendar, .. } = agency
  var day = calendar.working_days_after(deadline, 1)
  latest = @last_follow_up()
    else return Chasing { day, last_followed_up_on: none, promised_on: none }

  (followed_up_on, promised_on) = (agency.zone.to_local(latest.at).date, @standing_promise())
  if promised_on is some(date) {
    day = max(day, calendar.working_days_after(date.day_number(), 1))
  }

  if latest.event.promise() is none {
    day = max(
      day,
      calendar.working_days_after(followed_up_on.day_number(), days_to_wait_after_follow_up),
    )
  }

  Chasing { day, last_followed_up_on: followed_up_on, promised_on }
}

pub fn Filing.chase_day(self, agency: AgencyDay) -> Day {
  @chasing(agency, @countdown(agency).deadline).day
}

pub fn Filing.timeline(self, agency: AgencyDay, countdown: Countdown) -> Timeline {
  Timeline {
    agency: agency.name,
    time_zone: agency.time_zone,
    delivered_at: @present_delivery().local_time(agency.zone),
    received_on: time.Date.from_day_number(countdown.received),
    deadline: time.Date.from_day_number(countdown.deadline),
  }
}

pub fn Filing.lacks_final_timeline(self) -> Bool { not @is_pending() and @final_timeline is none }

// What a request that the first release closed was showing, since its dates weren't saved. That
// release took a delivery after 23:59:00 to be late, just as any earlier closing time does.
pub fn Filing.first_release_timeline(self, agency: AgencyDay) -> Timeline {
  is_last_minute = @present_delivery().local_time(agency.zone).time > end_of_day
  closes_at = if is_last_minute and @closes_at == end_of_day {
    end_of_day.plus(-1m)
  } else {
    @closes_at
  }

  @timeline(agency, Filing { ..self, closes_at }.countdown(agency))
}

// Call this as a request closes.
pub fn Filing.keep_timeline(edit self, agency: AgencyDay) {
  require not @is_pending()

  @final_timeline = @timeline(agency, @countdown(agency))
}

// However much later it is, and whatever else has been recorded, only an extension adds days.
// `State.rules` sees to it that a correction adds none on the day that it's made.
pub proof fn only_extensions_add_days(
  before: Filing,
  after: Filing,
  added: [Entry],
  earlier: AgencyDay,
  later: AgencyDay,
) {
  require identical(earlier.calendar, later.calendar) and identical(earlier.zone, later.zone)
  require earlier.today <= later.today
  require after == Filing { ..before, history: after.history }
  require after.history.value == before.history.value + added
  require every entry in added { entry.event is not :extended(_) }
  require added.all(entry => entry.event is not :delivery_corrected(_))
    or after.countdown(earlier).days_left <= before.countdown(earlier).days_left
  claim after.countdown(later).days_left <= before.countdown(earlier).days_left

  // The request has gained nothing by the earlier day, and after that only the date differs.
  time_never_adds_days(
    later.calendar,
    earlier.today,
    later.today,
    after.countdown(earlier).deadline,
  )
}

// Whatever a follow-up promises, the request stays pending, and has the same countdown on any day.
// So it's overdue just when it would have been, and its reminder has the same time.
pub proof fn follow_ups_move_nothing(before: Filing, after: Filing, entry: Entry, day: AgencyDay) {
  require entry.event is :followed_up(_)
  require after == Filing { ..before, history: after.history }
  require after.history.value == before.history.value + [entry]
  claim after.status() == before.status() and after.is_pending() == before.is_pending()
  claim after.countdown(day) == before.countdown(day)
}

// Whether an edit of a request's agency, which took its countdown from `was` to `is_now`, has left
// a true record if it had to, and none otherwise.
pub spec fn is_recount_right(recount: Recount?, was: Countdown, is_now: Countdown) -> Bool {
  is_needed = is_now.deadline != was.deadline or is_now.days_left > was.days_left
  recorded = recount else return not is_needed
  is_needed
    and recorded.days_left_before == was.days_left
    and recorded.days_left_before + recorded.days == is_now.days_left
    and recorded.deadline is some(dates)
    and dates.before.day_number() == was.deadline
    and dates.after.day_number() == is_now.deadline
}

pub fn records_edit(recount: Recount?, was: Countdown, is_now: Countdown) -> Bool {
  claim result == is_recount_right(recount, was, is_now)

  rise = is_now.days_left - was.days_left
  if is_now.deadline == was.deadline and rise <= 0 { return recount is none }
  Recount { days_left_before, days, deadline: some(dates), .. } = recount else return false
  (days_left_before, days) == (was.days_left, rise)
    and (dates.before.day_number(), dates.after.day_number()) == (was.deadline, is_now.deadline)
}

// So an edit of an agency never leaves a request with more days than its record accounts for, or
// with a deadline that its record doesn't give.
pub proof fn edits_are_never_hidden(recount: Recount?, was: Countdown, is_now: Countdown) {
  require records_edit(recount, was, is_now)
  claim is_now.days_left - was.days_left <= (recount?.days else 0)
  claim is_now.deadline
    == if recount is some(it) and it.deadline is some(dates) {
      dates.after.day_number()
    } else {
      was.deadline
    }
}
