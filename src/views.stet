// What the newsroom is shown of a request.
import error
import json { Json }
import time
import zone
import server/members { Members }
import ./agency { Agency, AgencyDay, zone_named }
import ./state { State }
import ./filing { Chasing, Delivery, Entry, Filing, Method, Status }
import ./recount { DeadlineChange, Recount }

pub type EventName =
  | acknowledged
  | extended
  | extended_by_calendar
  | deadline_moved
  | deadline_unchanged
  | followed_up
  | delivery_corrected
  | answered
  | withdrawn

pub data DeliveryChange { before: zone.LocalTime, after: zone.LocalTime }  // They may be the same.

pub data EntryView {
  at: Moment,
  by: Text,
  event: EventName,
  days: Int? = none,                     // of an extension
  deadline: DeadlineChange? = none,      // for an edit of the agency
  promised_on: time.Date? = none,        // of a follow-up
  delivered_at: DeliveryChange? = none,  // for a correction
  note: Text,
}

// A request that's no longer pending has no `days_left`, isn't overdue, and has nothing to chase.
pub data RequestView {
  id: Text,
  agency_id: Text,
  agency: Text,
  time_zone: Text,
  subject: Text,
  reporter: Text,
  method: Method,
  delivered_at: zone.LocalTime,
  received_on: time.Date,
  deadline: time.Date,
  status: Status,
  days_left: Int?,
  is_overdue: Bool,
  chase_on: time.Date?,
  needs_chasing: Bool,
  last_followed_up_on: time.Date?,
  promised_on: time.Date?,
}

pub RequestView is Json

pub fn RequestView.pending_days_left(self) -> Int {
  @days_left else panic("only a pending request is on the board")
}

pub fn RequestView.pending_chase_on(self) -> time.Date {
  @chase_on else panic("only a pending request is on the board")
}

pub data RequestDetails { request: RequestView, history: List<EntryView> }
pub RequestDetails is Json

fn email_of(people: Members, id: Str) -> Text {
  people.get(id)?.name else panic("accounts are never removed")
}

// Whether the view has the countdown and chase day that this request has today, or its final dates.
spec fn RequestView.shows(self, filing: Filing, day: AgencyDay) -> Bool {
  opaque
  if filing.is_pending() {
    countdown = filing.countdown(day)
    chasing = filing.chasing(day, countdown.deadline)
    return @days_left == some(countdown.days_left)
      and @is_overdue == (day.today > countdown.deadline)
      and @received_on.day_number() == countdown.received
      and @deadline.day_number() == countdown.deadline
      and @delivered_at == filing.present_delivery().local_time(day.zone)
      and @time_zone == day.time_zone
      and @chase_on is some(date)
      and date.day_number() == chasing.day
      and @needs_chasing == (day.today >= chasing.day)
      and (@last_followed_up_on, @promised_on) == (chasing.last_followed_up_on, chasing.promised_on)
  }

  if @chase_on is not none or @needs_chasing { return false }

  kept = filing.final_timeline else return @days_left is none and not @is_overdue
  @days_left is none
    and not @is_overdue
    and (@agency, @time_zone, @delivered_at) == (kept.agency, kept.time_zone, kept.delivered_at)
    and (@received_on, @deadline) == (kept.received_on, kept.deadline)
}

// The same, for the saved request with the view's id, at this moment in its own agency.
spec fn RequestView.is_right(self, state: State, now: Moment) -> Bool {
  opaque
  state.filing(@id) is some(filing)
    and state.agencies.row(filing.agency_id) is some(agency)
    and @shows(filing, agency.at(now))
}

fn request(id: Str, filing: Filing, day: AgencyDay, people: Members) -> RequestView {
  claim result.id == id and result.shows(filing, day)

  countdown = filing.countdown(day)
  timeline = filing.final_timeline else filing.timeline(day, countdown)
  chasing: Chasing? = if filing.is_pending() {
    filing.chasing(day, countdown.deadline)
  } else {
    none
  }

  RequestView {
    id,
    agency_id: filing.agency_id,
    agency: timeline.agency,
    time_zone: timeline.time_zone,
    subject: filing.subject,
    reporter: email_of(people, filing.reporter_id),
    method: filing.method,
    delivered_at: timeline.delivered_at,
    received_on: timeline.received_on,
    deadline: timeline.deadline,
    status: filing.status(),
    days_left: if filing.is_pending() { countdown.days_left } else { none },
    is_overdue: filing.is_pending() and countdown.is_overdue(),
    chase_on: chasing.map(it => time.Date.from_day_number(it.day)),
    needs_chasing: chasing is some(it) and day.today >= it.day,
    last_followed_up_on: chasing?.last_followed_up_on,
    promised_on: chasing?.promised_on,
  }
}

// `delivered` is the request's delivery as it stood before this entry.
fn entry_view(
  entry: Entry,
  delivered: Delivery,
  agency_zone: zone.Zone,
  people: Members,
) -> EntryView {
  event: EventName = match entry.event {
    :acknowledged => :acknowledged
    :extended(_) => :extended
    :gained_by_calendar(_) | :extended_by_calendar => :extended_by_calendar
    :followed_up(_) => :followed_up
    :delivery_corrected(_) => :delivery_corrected
    :answered => :answered
    :withdrawn => :withdrawn
  }

  days: Int? = if entry.event is :extended(added) { added } else { none }
  delivered_at: DeliveryChange? = if entry.event is :delivery_corrected(corrected) {
    DeliveryChange {
      before: delivered.local_time(agency_zone),
      after: corrected.local_time(agency_zone),
    }
  } else {
    none
  }

  by = email_of(people, entry.author_id)
  EntryView {
    at: entry.at,
    by,
    event,
    days,
    promised_on: entry.event.promise(),
    delivered_at,
    note: entry.note,
  }
}

// Whether the view of the entry at this position names its author, and shows any change that it
// made to the delivery.
spec fn EntryView.tells_of(
  self,
  filing: Filing,
  at: Int,
  agency_zone: zone.Zone,
  people: Members,
) -> Bool {
  entry = filing.history.get(at) else return false
  (before, after) = (filing.delivery_after(at), filing.delivery_after(at + 1))
  if people.get(entry.author_id)?.name != some(@by) { return false }
  if entry.event is not :delivery_corrected(_) { return @delivered_at is none and after == before }
  @event is :delivery_corrected
    and @delivered_at is some(times)
    and (times.before, times.after)
      == (before.local_time(agency_zone), after.local_time(agency_zone))
}

fn entry_views(filing: Filing, agency_zone: zone.Zone, people: Members) -> List<EntryView> {
  claim result.size == filing.history.size
  claim every at in 0..result.size { result[at].tells_of(filing, at, agency_zone, people) }

  var entries = List<EntryView>(), delivered = filing.delivery
  for done, entry in filing.history {
    invariant entries.size == done and delivered == filing.delivery_after(done)

    entries.push(entry_view(entry, delivered, agency_zone, people))
    if entry.event is :delivery_corrected(corrected) { delivered = corrected }
  }

  entries
}

fn recount_view(recount: Recount, people: Members) -> EntryView {
  claim result.deadline == recount.deadline

  // An entry never calls an edit an extension unless the deadline is later, or hides that it moved.
  claim if recount.deadline is some(dates) {
    (result.event is :deadline_unchanged) == (dates.after == dates.before)
      and (result.event is not :extended_by_calendar or dates.after > dates.before)
  }

  Recount { at, editor_id, days_left_before, days, deadline, .. } = recount
  event: EventName = match deadline {
    none => :extended_by_calendar
    some(dates) if dates.after == dates.before => :deadline_unchanged
    some(dates) if dates.after > dates.before and days > 0 => :extended_by_calendar
    some(_) => :deadline_moved
  }

  note = if days == 0 {
    "Days left stayed at {days_left_before}."
  } else {
    "Days left went from {days_left_before} to {days_left_before + days}."
  }

  EntryView { at, by: email_of(people, editor_id), event, deadline, note }
}

fn history(
  state: State,
  id: Str,
  filing: Filing,
  agency_zone: zone.Zone,
  people: Members,
) -> List<EntryView> {
  var entries = entry_views(filing, agency_zone, people)
  for recount in state.recounts.all().under(id).reversed().values() {
    entries.insert(recount.earlier_entries, recount_view(recount, people))
  }

  entries
}

// Fails with 404 if there's no such request.
pub fn details(state: State, people: Members, now: Moment, id: Str) -> RequestDetails {
  claim fails == (state.filing(id) is none)
  claim if succeeds {
    result.request.id == id and result.request.is_right(state, now)
  }

  filing = error.found(state.filing(id))
  shown = request(id, filing, state.agency(filing.agency_id).at(now), people)
  agency_zone = zone_named(shown.time_zone)  // A closed request keeps the one that it closed with.
  RequestDetails { request: shown, history: history(state, id, filing, agency_zone, people) }
}

fn is_wanted(filing: Filing, reporter_id: Text?) -> Bool {
  claim result == (reporter_id is none or reporter_id == some(filing.reporter_id))

  filing.reporter_id == (reporter_id else return true)
}

// The pending requests, or just this reporter's, with the most urgent first.
pub fn pending(
  state: State,
  people: Members,
  now: Moment,
  reporter_id: Text? = none,
) -> List<RequestView> {
  claim every row in result { row.is_right(state, now) and row.days_left is not none }
  claim every row in result {
    state.filing(row.id) is some(it) and is_wanted(it, reporter_id)
  }

  // No pending request is left off the board.
  claim every id: Text {
    if state.filing(id) is some(filing)
        and filing.is_pending()
        and is_wanted(filing, reporter_id)
        and state.agencies.row(filing.agency_id) is not none {
      result.any(row => row.id == id)
    }
  }

  agency_ids = state.agencies.all().keys()
  var rows = List<RequestView>()
  for done, agency_id in agency_ids {
    invariant every row in rows { row.is_right(state, now) and row.days_left is not none }
    invariant every row in rows {
      state.filing(row.id) is some(it) and is_wanted(it, reporter_id)
    }

    invariant every id: Text {
      if state.filing(id) is some(filing)
          and filing.is_pending()
          and is_wanted(filing, reporter_id)
          and agency_ids[..done].has(filing.agency_id) {
        rows.any(row => row.id == id)
      }
    }

    rows.append(pending_with(state, agency_id, people, now, reporter_id))
  }

  rows.sort_by(row => (row.pending_days_left(), row.deadline, row.id[..]))
  rows
}

fn pending_with(
  state: State,
  agency_id: Str,
  people: Members,
  now: Moment,
  reporter_id: Text?,
) -> List<RequestView> {
  claim every row in result { row.is_right(state, now) and row.days_left is not none }
  claim every row in result {
    state.filing(row.id) is some(it) and is_wanted(it, reporter_id)
  }

  claim every id: Text {
    if state.filing(id) is some(filing)
        and filing.is_pending()
        and is_wanted(filing, reporter_id)
        and filing.agency_id == agency_id {
      result.any(row => row.id == id)
    }
  }

  var filings = state.pending_with(agency_id)
  filings.retain(((_, filing)) => is_wanted(filing, reporter_id))
  if filings.is_empty() { return [] }

  day = state.agency(agency_id).at(now)
  filings.map(((id, filing)) => request(id, filing, day, people))
}

// Nobody is told that a request is overdue before the day after its deadline has begun at the
// agency.
pub proof fn never_overdue_early(
  filing: Filing,
  agency: Agency,
  now: Moment,
  people: Members,
  next_day: time.Date,
) {
  spec view = request("", filing, agency.at(now), people)

  require next_day.day_number() == view.deadline.day_number() + 1 and 0 < next_day.year < 9999

  claim if view.is_overdue or (view.days_left else 0) < 0 {
    now >= zone_named(agency.time_zone).start_of_day(next_day)
  }
}

// Nobody is told to chase a request that's closed or isn't overdue, or before its chase day has
// begun at the agency.
pub proof fn never_chased_early(filing: Filing, agency: Agency, now: Moment, people: Members) {
  spec view = request("", filing, agency.at(now), people)

  require view.needs_chasing

  claim filing.is_pending() and view.is_overdue and (view.days_left else 0) < 0
  claim view.chase_on is some(date)
    and (not (0 < date.year < 9999) or now >= zone_named(agency.time_zone).start_of_day(date))
}
