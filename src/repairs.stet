// The rules only see what a change edits. So as the server starts, this brings the rows that an
// earlier release saved up to them.
import server/rules
import ./chases
import ./reminders
import ./state { State, database, is_chase_waiting, is_on_time }

pub fn run() {
  for id in closed_without_timeline(database.state()) {
    database.change(rules.no_caller(), (state, tx) => keep_timeline(edit state, id, tx.now))
  }

  for id in with_misplaced_mail(database.state(), Clock.now()) {
    database.change(rules.no_caller(), (state, tx) => reschedule(edit state, id, tx.now))
  }
}

fn closed_without_timeline(state: State) -> List<Text> {
  var ids = List<Text>()
  for row in state.filings.all() {
    if row.value().lacks_final_timeline() { ids.push(row.key()) }
  }

  ids
}

// What it showed as it closed wasn't saved, so it keeps what it shows now.
fn keep_timeline(edit state: State, id: Str, now: Moment) {
  var filing = state.filing(id) else panic("a request is never removed")
  if not filing.lacks_final_timeline() { return }
  filing.keep_timeline(state.agency(filing.agency_id).at(now))
  state.filings.put(id, filing)
}

// The first release could leave a reminder out, and the first four had no chase mail. Newer time
// zone rules can move either.
fn with_misplaced_mail(state: State, now: Moment) -> List<Text> {
  var ids = List<Text>()
  for agency_id in state.agencies.all().keys() {
    filings = state.pending_with(agency_id)
    if filings.is_empty() { continue }

    day = state.agency(agency_id).at(now)
    for (id, filing) in filings {
      is_right = is_on_time(state.reminders.get(id), filing, day, now)
        and is_chase_waiting(state.chases.get(id), filing, day, now)
      if not is_right { ids.push(id) }
    }
  }

  ids
}

fn reschedule(edit state: State, id: Str, now: Moment) {
  filing = state.filing(id) else panic("a request is never removed")
  day = state.agency(filing.agency_id).at(now)
  reminders.schedule(edit state, id, filing, day, now, has_new_deadline: false)
  chases.schedule(edit state, id, filing, day, now)
}
