// These tests break each rule in `State.rules` on purpose. The routes never do, so nothing else
// would notice if a rule were weakened or removed.
import tasks
import time
import ./agency { WorkingDays }
import ./filing { Entry, Event }
import ./recount { DeadlineChange }

const now = Moment.from_seconds(1_803_913_200)  // Monday 2027-03-01, 15:00 UTC
const thursday = now + 57h  // 00:00, which is when the reminder of "contracts" is due

fn agency_named(name: Str) -> Agency {
  closes_at = time.TimeOfDay { hour: 17, minute: 0, second: 0, ms: 0 }
  Agency { name, time_zone: "UTC", closes_at, days_to_answer: 5, holidays: [] }
}

fn filing_with(agency_id: Str) -> Filing {
  Filing {
    agency_id,
    subject: "Contracts",
    reporter_id: "ann",
    method: :email,
    delivery: :at_moment(now),
    closes_at: agency_named("Clerk").closes_at,
    days_to_answer: 5,
  }
}

fn filing_after(events: [Event]) -> Filing {
  history = events.map(event => Entry { at: now, author_id: "ann", event, note: "" })
  Filing { ..filing_with("clerk"), history: Frozen.of(history) }
}

fn closed(take filing: Filing, agency: Agency = agency_named("Clerk")) -> Filing {
  var kept = filing
  kept.keep_timeline(agency.at(now))
  kept
}

fn start_state() -> State {
  var state = State {}
  state.agencies.insert("clerk", agency_named("Clerk"))
  state.filings.insert("contracts", filing_after([:acknowledged]))
  state.filings.insert("closed", closed(filing_after([:answered])))
  state.filings.insert("closed long ago", filing_after([:answered]))
  state.recounts.insert(("contracts", 1), recount_of(1))
  state.reminders.insert("contracts", thursday)
  state.invitations.insert(("ann", "bo"), now)
  state.saved_forms.insert(uuid.nil, now)
  set_chases(edit state, now)
  state
}

fn set_chases(edit state: State, at: Moment) {
  agency = (state.agencies.get("clerk") else return).at(at)
  for (id, filing) in state.pending_with("clerk") {
    day = filing.chase_day(agency)
    state.chases.put(id, Chase { day, next_at: agency.next_chase_time(day) })
  }
}

fn set_reminders(edit state: State, at: Moment) {
  day = (state.agencies.get("clerk") else return).at(at)
  for (id, filing) in state.pending_with("clerk") {
    state.reminders.put(id, day.reminder_time(filing.countdown(day).deadline))
  }
}

fn rules_pass(role: Role, at: Moment, make_edit: fn(edit State)) -> Bool {
  before = start_state()
  var after = copy before, tx = saved_state.fake_tx("ann", at, role.rank)
  make_edit(edit after)
  saved_state.run_rules(before, after, edit tx)
  tx.broken_rule is none
}

// Returns whether the rules let someone with this role make the edit. It sets the reminders and
// chase mail as a route would, so that their rules can't be the ones that refuse it.
fn is_allowed(role: Role, at: Moment = now, make_edit: fn(edit State)) -> Bool {
  rules_pass(role, at, state => {
    make_edit(edit state)
    set_reminders(edit state, at)
    set_chases(edit state, at)
  })
}

test "only an editor can change an agency" {
  expect is_allowed(:editor, state => state.agencies.put("clerk", agency_named("Mayor")))
  expect not is_allowed(:reporter, state => state.agencies.put("clerk", agency_named("Mayor")))
  expect not is_allowed(:reporter, state => state.agencies.put("mayor", agency_named("Mayor")))
}

test "a request's agency exists" {
  expect is_allowed(:reporter, state => state.filings.put("new", filing_with("clerk")))
  expect not is_allowed(:reporter, state => state.filings.put("new", filing_with("mayor")))
  expect not is_allowed(:editor, state => state.agencies.remove("clerk"))
}

fn may_become(id: Str, filing: Filing) -> Bool {
  is_allowed(:editor, state => state.filings.put(id, filing))
}

test "a new request has its agency's closing time and days" {
  filing = filing_with("clerk")
  noon = time.TimeOfDay { ..filing.closes_at, hour: 12 }
  expect may_become("new", filing)
  expect not may_become("new", Filing { ..filing, closes_at: noon })
  expect not may_become("new", Filing { ..filing, days_to_answer: 4 })
}

test "a request is never removed or rewritten" {
  expect may_become("contracts", filing_after([:acknowledged, :extended(3)]))
  expect not may_become("contracts", filing_after([]))
  expect not may_become("contracts", closed(filing_after([:answered])))
  expect not may_become("contracts", Filing { ..filing_after([:acknowledged]), days_to_answer: 4 })
  expect not may_become("closed", closed(filing_after([:answered, :extended(3)])))
  expect not may_become("closed long ago", closed(filing_after([:answered, :extended(3)])))
  expect not is_allowed(:editor, state => state.filings.remove("closed"))
}

test "a corrected delivery never adds days left, and doesn't replace the first" {
  // The agency closes two hours after "contracts" was delivered.
  (shift, adds_days) = each((-72h, false), (0s, false), (2h, false), (2h + 1ms, true), (24h, true))
  corrected = filing_after([:acknowledged, :delivery_corrected(:at_moment(now + shift))])
  expect may_become("contracts", corrected) != adds_days
  expect not may_become("contracts", Filing { ..corrected, delivery: :at_moment(now - 1h) })
}

test "a request keeps the dates that it closed with" {
  answered = filing_after([:acknowledged, :answered])
  moved = Agency { ..agency_named("Clerk"), holidays: [time.date(now + 24h)] }
  expect may_become("contracts", closed(answered))
  expect not may_become("contracts", answered)
  expect not may_become("contracts", closed(answered, moved))
  expect not may_become("closed", filing_after([:answered]))
  expect may_become("closed long ago", closed(filing_after([:answered])))
  expect not is_allowed(:editor, state => {
    state.agencies.put("clerk", moved)
    state.filings.put("closed", closed(filing_after([:answered]), moved))
  })
}

// The deadline of "contracts" starts as Monday 2027-03-08.
fn moved_by(days: Int) -> DeadlineChange {
  DeadlineChange { before: time.date(now + 24h * 7), after: time.date(now + 24h * (7 + days)) }
}

fn recount_of(
  days: Int,
  days_left_before: Int = 5,
  deadline: DeadlineChange? = moved_by(1),
) -> Recount {
  Recount { at: now, editor_id: "ann", earlier_entries: 1, days_left_before, days, deadline }
}

fn with_holidays(holidays: [Moment]) -> Agency {
  Agency { ..agency_named("Clerk"), holidays: holidays.map(at => time.date(at)), version: 2 }
}

test "days left only rise by a recorded extension" {
  closed_today = with_holidays([now])
  expect not is_allowed(:editor, state => state.agencies.put("clerk", closed_today))

  // The request gains one day, and only a record of just that excuses it.
  right = recount_of(1)
  recount = each(
    right,
    recount_of(2),
    recount_of(1, 4),
    recount_of(1, deadline: none),
    recount_of(1, deadline: moved_by(0)),
    recount_of(1, deadline: DeadlineChange { ..moved_by(1), before: time.date(now) }),
    Recount { ..right, earlier_entries: 2 },
    Recount { ..right, editor_id: "bo" },
    Recount { ..right, at: now - 1ms },
  )

  expect (recount == right) == is_allowed(:editor, state => {
    state.agencies.put("clerk", closed_today)
    state.recounts.put(("contracts", 2), recount)
  })

  event =
    each(Event.gained_by_calendar(1), :gained_by_calendar(2), :extended_by_calendar, :extended(1))
  expect not is_allowed(:editor, state => {
    state.agencies.put("clerk", closed_today)
    state.filings.put("contracts", filing_after([:acknowledged, event]))
  })
}

test "a record of fewer days than a request gains doesn't excuse them" {
  // On Tuesday, both that day and the Monday of delivery are made holidays.
  days = each(1, 2)
  expect (days == 2) == is_allowed(:editor, at: now + 24h, state => {
    state.agencies.put("clerk", with_holidays([now, now + 24h]))
    state.recounts.put(("contracts", 2), Recount {
      ..recount_of(days, 4, moved_by(2)),
      at: now + 24h,
    })
  })
}

test "an edit that moves a deadline is recorded, though it adds no days left" {
  closed_tomorrow = with_holidays([now + 24h])
  expect not is_allowed(:editor, state => state.agencies.put("clerk", closed_tomorrow))
  expect is_allowed(:editor, state => {
    state.agencies.put("clerk", closed_tomorrow)
    state.recounts.put(("contracts", 2), recount_of(0))
  })
}

test "only an agency's edit records a recount, which then stays" {
  expect not is_allowed(:editor, state => state.recounts.put(("contracts", 2), recount_of(1)))
  expect not is_allowed(:editor, state => state.recounts.put(("contracts", 1), recount_of(2)))
  expect not is_allowed(:editor, state => state.recounts.remove(("contracts", 1)))

  // This edit gives no days, and moves no deadline.
  expect is_allowed(:editor, state => state.agencies.put("clerk", with_holidays([])))
  expect not is_allowed(:editor, state => {
    state.agencies.put("clerk", with_holidays([]))
    state.recounts.put(
      (each("contracts", "closed", "nothing"), each(2, 3)),
      each(recount_of(1), recount_of(0, deadline: moved_by(0))),
    )
  })
}

test "an earlier recount doesn't excuse a new one" {
  unversioned = Agency { ..with_holidays([now]), version: 1 }
  expect not is_allowed(:editor, state => state.agencies.put("clerk", unversioned))
}

// The agency's days go from 5 to 6, unless it's left as it is.
fn may_correct(id: Str, days: WorkingDays, recount: Recount?, edits_agency: Bool = true) -> Bool {
  is_allowed(:editor, state => {
    agency = Agency { ..with_holidays([]), days_to_answer: 6 }
    if edits_agency { state.agencies.put("clerk", agency) }
    state.corrected_terms.put(id, Terms { ..agency.terms(), days_to_answer: days })
    if recount is some(it) { state.recounts.put((id, 2), it) }
  })
}

test "a pending request's terms only change with its agency's, and that's recorded" {
  expect may_correct("contracts", 6, recount_of(1))
  expect not may_correct("contracts", 6, none)
  expect not may_correct("contracts", 7, recount_of(2, deadline: moved_by(2)))
  expect not may_correct("contracts", 6, none, edits_agency: false)
  expect not may_correct(each("closed", "closed long ago", "nothing"), 6, none)
}

test "an edit of an agency saves none of its requests" {
  expect not is_allowed(:editor, state => {
    state.agencies.put("clerk", with_holidays([]))
    state.filings.put("contracts", filing_after([:acknowledged, :extended(1)]))
  })
}

fn with_reminder(at: Moment, reminder: Moment?, make_edit: fn(edit State)) -> Bool {
  rules_pass(:editor, at, state => {
    make_edit(edit state)
    set_chases(edit state, at)
    if reminder is some(time) {
      state.reminders.put("contracts", time)
    } else {
      state.reminders.remove("contracts")
    }
  })
}

test "a reminder can't be moved, or removed before its day" {
  expect not with_reminder(thursday - 1ms, none, _ => {}) and with_reminder(thursday, none, _ => {})
  expect not with_reminder(now, thursday + each(-1ms, 1ms), _ => {})
  expect not with_reminder(thursday, thursday + 1ms, _ => {})
}

test "a new request, an extension and an agency's edit each have to set the reminder" {
  expect not with_reminder(now, thursday, state => state.filings.put("new", filing_with("clerk")))

  (reminder, is_right) =
    each<(Moment?, Bool)>((some(thursday + 24h), true), (some(thursday), false), (none, false))
  extended = filing_after([:acknowledged, :extended(1)])
  expect with_reminder(now, reminder, state => state.filings.put("contracts", extended)) == is_right

  expect is_right == with_reminder(now, reminder, state => {
    state.agencies.put("clerk", with_holidays([now + 24h]))
    state.recounts.put(("contracts", 2), recount_of(0))
  })
}

// 00:00 on 2027-03-09, which is when the chase day of "contracts" begins
const tuesday = now + 177h

fn chase_from(begins: Moment, next_at: Moment) -> Chase {
  Chase { day: time.date(begins).day_number(), next_at }
}

fn with_chase(at: Moment, chase: Chase?, make_edit: fn(edit State)) -> Bool {
  rules_pass(:editor, at, state => {
    make_edit(edit state)
    set_reminders(edit state, at)
    if chase is some(row) {
      state.chases.put("contracts", row)
    } else {
      state.chases.remove("contracts")
    }
  })
}

test "a chase mail can't be removed, moved or made due before its day, or put off past the next" {
  week = 24h * 7
  expect not with_chase(each(now, tuesday, tuesday + week), none, _ => {})
  expect not with_chase(now, chase_from(tuesday, each(now, tuesday - 1ms, tuesday + 1ms)), _ => {})
  expect not with_chase(tuesday - 1ms, chase_from(tuesday, tuesday + week), _ => {})
  expect with_chase(tuesday, chase_from(tuesday, tuesday + week), _ => {})
  expect not with_chase(tuesday, chase_from(tuesday, tuesday + week * 2), _ => {})
  expect not with_chase(tuesday, chase_from(tuesday - week, tuesday + week), _ => {})
}

test "a new request, an entry and an agency's edit each have to set the chase mail" {
  unmoved = chase_from(tuesday, tuesday)
  expect not with_chase(now, unmoved, state => state.filings.put("new", filing_with("clerk")))

  (chase, is_right) = each((chase_from(tuesday + 24h, tuesday + 24h), true), (unmoved, false))
  longer = filing_after([:acknowledged, each(Event.extended(1), :followed_up(time.date(tuesday)))])
  expect with_chase(now, chase, state => state.filings.put("contracts", longer)) == is_right
  expect with_chase(now, chase, state => state.agencies.put("clerk", with_holidays([tuesday])))
    == is_right
}

test "who sent an invitation is never lost or forged" {
  expect is_allowed(:editor, state => state.invitations.put(("ann", "cy"), now))
  expect not is_allowed(:editor, state => state.invitations.put(("bo", "cy"), now))
  expect not is_allowed(:editor, state => state.invitations.remove(("ann", "bo")))
}

test "a form that has saved something is never forgotten" {
  expect is_allowed(:reporter, state => state.saved_forms.put(uuid.max_value, now))
  expect not is_allowed(:reporter, state => state.saved_forms.put(uuid.nil, now + 1s))
  expect not is_allowed(:reporter, state => state.saved_forms.remove(uuid.nil))
}

fn add_agencies(edit state: State, count: Int) {
  for i in 0..count { state.agencies.insert("{i}", agency_named("{i}")) }
}

test "there are at most 5,000 agencies" {
  expect is_allowed(:editor, state => add_agencies(edit state, 4_999))
  expect not is_allowed(:editor, state => add_agencies(edit state, 5_000))
}

fn add_filings(edit state: State, count: Int) {
  for i in 0..count { state.filings.insert("{i}", filing_with("clerk")) }
}

test "at most 10,000 requests are pending" {
  expect is_allowed(:reporter, state => add_filings(edit state, 9_999))
  expect not is_allowed(:reporter, state => add_filings(edit state, 10_000))
}

// The board and the rules each hold all of an agency's pending requests at once.
test "holding a request takes no memory for its history" {
  longest = Entry {
    at: now,
    author_id: "ann",
    event: :extended(1),
    note: "\u{1f4f0}".repeat(1_000),
  }

  var state = start_state(), filing = filing_with("clerk")
  for _ in 0..100 { filing.record(longest, agency_named("Clerk").at(now)) }
  for i in 0..50 { state.filings.insert("{i}", filing) }  // 20 MB of notes

  held = tasks.isolated(limits: tasks.Limits { memory: 1 << 20 }, () => {
    (state.pending_with("clerk").size, state.filings.all().values().size)
  })

  expect held == (51, 53)
}
