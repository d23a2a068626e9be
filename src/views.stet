// What the newsroom is shown of a request.
import json { Json }
import time
import zone
import server/members { Members }
import ./agency { Agency, AgencyDay }
import ./filing { Filing, Method }

pub data RequestView {
  id: Text,
  agency_id: Text,
  agency: Text,
  time_zone: Text,
  subject: Text,
  reporter: Text,
  method: Method,
  delivered_at: zone.LocalTime,
  received_on: time.Date,
  deadline: time.Date,
  days_left: Int,
  is_overdue: Bool,
}

pub RequestView is Json

fn email_of(people: Members, id: Str) -> Text {
  people.get(id)?.name else panic("accounts are never removed")
}

pub fn request(
  id: Str,
  filing: Filing,
  agency: Agency,
  day: AgencyDay,
  people: Members,
) -> RequestView {
  countdown = filing.countdown(day)
  RequestView {
    id,
    agency_id: filing.agency_id,
    agency: agency.name,
    time_zone: agency.time_zone,
    subject: filing.subject,
    reporter: email_of(people, filing.reporter_id),
    method: filing.method,
    delivered_at: zone.LocalTime { date: filing.delivered_on, time: filing.delivered_at },
    received_on: time.Date.from_day_number(countdown.received),
    deadline: time.Date.from_day_number(countdown.deadline),
    days_left: countdown.days_left,
    is_overdue: countdown.is_overdue(),
  }
}
