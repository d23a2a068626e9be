// What the newsroom is shown of a request.
import error
import json { Json }
import time
import zone
import server/members { Members }
import ./agency { AgencyDay }
import ./state { State }
import ./filing { Entry, Filing, Method, Status }

pub type EventName = acknowledged | extended | extended_by_calendar | answered | withdrawn
pub data EntryView { at: Moment, by: Text, event: EventName, days: Int?, note: Text }

// A request that's no longer pending has no `days_left`, and isn't overdue.
pub data RequestView {
  id: Text,
  agency_id: Text,
  agency: Text,
  time_zone: Text,
  subject: Text,
  reporter: Text,
  method: Method,
  delivered_at: zone.LocalTime,
  received_on: time.Date,
  deadline: time.Date,
  status: Status,
  days_left: Int?,
  is_overdue: Bool,
}

pub RequestView is Json

pub fn RequestView.pending_days_left(self) -> Int {
  @days_left else panic("only a pending request is on the board")
}

pub data RequestDetails { request: RequestView, history: List<EntryView> }
pub RequestDetails is Json

fn email_of(people: Members, id: Str) -> Text {
  people.get(id)?.name else panic("accounts are never removed")
}

fn request(id: Str, filing: Filing, day: AgencyDay, people: Members) -> RequestView {
  countdown = filing.countdown(day)
  timeline = filing.final_timeline else filing.timeline(day, countdown)
  RequestView {
    id,
    agency_id: filing.agency_id,
    agency: timeline.agency,
    time_zone: timeline.time_zone,
    subject: filing.subject,
    reporter: email_of(people, filing.reporter_id),
    method: filing.method,
    delivered_at: timeline.delivered_at,
    received_on: timeline.received_on,
    deadline: timeline.deadline,
    status: filing.status(),
    days_left: if filing.is_pending() { countdown.days_left } else { none },
    is_overdue: filing.is_pending() and countdown.is_overdue(),
  }
}

fn entry_view(entry: Entry, people: Members) -> EntryView {
  event: EventName = match entry.event {
    :acknowledged => :acknowledged
    :extended(_) => :extended
    :gained_by_calendar(_) | :extended_by_calendar => :extended_by_calendar
    :answered => :answered
    :withdrawn => :withdrawn
  }

  days: Int? = if entry.event is :extended(added) { added } else { none }
  EntryView { at: entry.at, by: email_of(people, entry.author_id), event, days, note: entry.note }
}

// Fails with 404 if there's no such request.
pub fn details(state: State, people: Members, now: Moment, id: Str) -> RequestDetails {
  filing = error.found(state.filings.get(id))
  RequestDetails {
    request: request(id, filing, state.agency(filing.agency_id).at(now), people),
    history: filing.history.map(entry => entry_view(entry, people)),
  }
}

// The pending requests, with the most urgent first.
pub fn pending(state: State, people: Members, now: Moment) -> List<RequestView> {
  var rows = List<RequestView>()
  for agency_id in state.agencies.all().keys() {
    filings = state.pending_with(agency_id)
    if filings.is_empty() { continue }

    day = state.agency(agency_id).at(now)
    for (id, filing) in filings { rows.push(request(id, filing, day, people)) }
  }

  rows.sort_by(row => (row.pending_days_left(), row.deadline, row.id[..]))
  rows
}
