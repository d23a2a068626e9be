// A public-records request, and its countdown. The code calls it a filing, to tell it from an HTTP
// request.
import time
import ./agency { AgencyDay, WorkingDays }
import ./calendar { Day }

pub type Subject = Text
  where not it.is_blank() and it.char_count() <= 500, "must have 1 to 500 characters"

pub table Method | title: Str {
  email          | "email"
  portal         | "online portal"
  mail           | "mail"
  fax            | "fax"
  in_person      | "hand"
}

// The delivery is on the agency's clock. `closes_at` and `days_to_answer` are the agency's as they
// were when the request was entered, so that new hours or a new law don't move older deadlines.
// The deadline itself isn't stored, so it can't disagree with the agency's holidays.
pub data Filing {
  agency_id: Text,
  subject: Subject,
  reporter_id: Text,
  method: Method,
  delivered_on: time.Date,
  delivered_at: time.TimeOfDay,
  closes_at: time.TimeOfDay,
  days_to_answer: WorkingDays,
}

pub data Countdown { received: Day, deadline: Day, days_left: Int }

pub fn Countdown.is_overdue(self) -> Bool { @days_left < 0 }

pub fn Filing.countdown(self, agency: AgencyDay) -> Countdown {
  claim result.received
    == agency.calendar.receipt_day(@delivered_on.day_number(), @delivered_at, @closes_at)
  claim agency.calendar.works_on(result.deadline)
  claim agency.calendar.days_worked(result.received, result.deadline) == @days_to_answer
  claim result.days_left == agency.calendar.days_left(agency.today, result.deadline)
  claim result.is_overdue() == (agency.today > result.deadline)

  AgencyDay { calendar, today } = agency
  received = calendar.receipt_day(@delivered_on.day_number(), @delivered_at, @closes_at)
  deadline = calendar.working_days_after(received, @days_to_answer)
  Countdown { received, deadline, days_left: calendar.days_left(today, deadline) }
}
