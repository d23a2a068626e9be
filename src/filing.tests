fn filing_with(days_to_answer: WorkingDays) -> Filing {
  noon = time.TimeOfDay { hour: 12, minute: 0, second: 0, ms: 0 }
  Filing {
    agency_id: "clerk",
    subject: "Contracts",
    reporter_id: "ann",
    method: :email,
    delivery: :at_moment(Moment.epoch()),
    closes_at: noon,
    days_to_answer,
  }
}

fn entry_for(event: Event) -> Entry {
  Entry { at: Moment.epoch(), author_id: "ann", event, note: "" }
}

test "a request can have 100 extensions, and then still be answered" {
  var filing = filing_with(5)
  for _ in 0..100 { filing.record(entry_for(:extended(1))) }
  expect filing.record(entry_for(:extended(1))) fails :extended_too_far
  filing.record(entry_for(:answered))
}

test "a request can have 2,500 working days in all" {
  var filing = filing_with(500)
  for _ in 0..2 { filing.record(entry_for(:extended(1_000))) }
  expect filing.record(entry_for(:extended(1))) fails :extended_too_far
}
