// The rules only see what a change edits. So as the server starts, this brings the rows that an
// earlier release saved up to them.
import server/rules
import ./agency { AgencyDay }
import ./filing { Filing }
import ./mail/request_mail
import ./state { State, database }
import ./state_rules { is_chase_waiting, is_reminder_waiting }

pub fn run() {
  for id in closed_without_timeline(database.state()) {
    database.change(rules.no_caller(), (state, tx) => keep_timeline(edit state, id, tx.now))
  }

  for id in with_misplaced_mail(database.state(), Clock.now()) {
    database.change(rules.no_caller(), (state, tx) => reschedule(edit state, id, tx.now))
  }

  // No mail has gone yet, so a start that's cut short before this can safely do it all again.
  if not database.state().has_mended_23_59 {
    database.change(rules.no_caller(), (state, _) => state.has_mended_23_59 = true)
  }
}

fn closed_without_timeline(state: State) -> List<Text> {
  var ids = List<Text>()
  for row in state.filings.all() {
    if row.value().lacks_final_timeline() { ids.push(row.key()) }
  }

  ids
}

// What it showed as it closed wasn't saved, so it keeps what it last showed.
fn keep_timeline(edit state: State, id: Str, now: Moment) {
  var filing = state.filing(id) else panic("a request is never removed")
  if not filing.lacks_final_timeline() { return }
  filing.final_timeline = filing.first_release_timeline(state.agency(filing.agency_id).at(now))
  state.filings.put(id, filing)
}

// Whether this start gives a pending request an earlier deadline. The first six releases took a
// delivery in the minute after 23:59:00 to be too late for that closing time.
fn has_new_deadline(state: State, filing: Filing, day: AgencyDay) -> Bool {
  if state.has_mended_23_59 { return false }
  delivered = filing.present_delivery().local_time(day.zone)
  delivered.time > filing.closes_at
    and filing.countdown(day).received == delivered.date.day_number()
}

// The first release could leave a reminder out, and the first four had no chase mail. Newer time
// zone rules can move either.
fn with_misplaced_mail(state: State, now: Moment) -> List<Text> {
  var ids = List<Text>()
  for agency_id in state.agencies.all().keys() {
    filings = state.pending_with(agency_id)
    if filings.is_empty() { continue }

    day = state.agency(agency_id).at(now)
    for (id, filing) in filings {
      is_right = is_reminder_waiting(state.reminders.get(id), filing, day, now)
        and is_chase_waiting(state.chases.get(id), filing, day, now)
      if not is_right or has_new_deadline(state, filing, day) { ids.push(id) }
    }
  }

  ids
}

fn reschedule(edit state: State, id: Str, now: Moment) {
  filing = state.filing(id) else panic("a request is never removed")
  day = state.agency(filing.agency_id).at(now)
  has_moved = has_new_deadline(state, filing, day)
  request_mail.schedule(edit state, id, filing, day, now, has_moved)
}
