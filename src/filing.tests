import ./agency { Agency }

fn filing_with(days_to_answer: WorkingDays) -> Filing {
  noon = time.TimeOfDay { hour: 12, minute: 0, second: 0, ms: 0 }
  Filing {
    agency_id: "clerk",
    subject: "Contracts",
    reporter_id: "ann",
    method: :email,
    delivery: :at_moment(Moment.epoch()),
    closes_at: noon,
    days_to_answer,
  }
}

fn record_event(edit filing: Filing, event: Event) {
  Terms { closes_at, days_to_answer } = filing.terms()
  clerk = Agency { name: "Clerk", time_zone: "UTC", closes_at, days_to_answer, holidays: [] }
  entry = Entry { at: Moment.epoch(), author_id: "ann", event, note: "" }
  filing.record(entry, clerk.at(entry.at))
}

test "a request can have 100 extensions, and then still be answered" {
  var filing = filing_with(5)
  for _ in 0..100 { record_event(edit filing, :extended(1)) }
  expect record_event(edit filing, :extended(1)) fails :extended_too_far
  record_event(edit filing, :answered)
}

test "a request can have 2,500 working days in all" {
  var filing = filing_with(500)
  for _ in 0..2 { record_event(edit filing, :extended(1_000)) }
  expect record_event(edit filing, :extended(1)) fails :extended_too_far
}
