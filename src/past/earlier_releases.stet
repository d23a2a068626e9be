// What today's program does only for the sake of earlier releases. test/releases/README.md says
// what each of them saved, and first_filing.stet reads the first one's requests.
import server/http { Request }
import server/jobs
import server/rules
import ../agency { AgencyDay }
import ../filing { Filing }
import ../mail/request_mail
import ../state { Role, State, database }

// Call this as the server starts, since the rules only see what a change edits.
pub fn upgrade_data() {
  for id in closed_without_timeline(database.state()) {
    database.change(rules.no_caller(), (state, tx) => keep_timeline(edit state, id, tx.now))
  }

  if not database.state().has_mended_23_59 { mend_23_59() }
}

fn closed_without_timeline(state: State) -> List<Text> {
  var ids = List<Text>()
  for row in state.filings.all() {
    if row.value().lacks_final_timeline() { ids.push(row.key()) }
  }

  ids
}

// The first release didn't save what a request showed as it closed, so it keeps what it last
// showed.
fn keep_timeline(edit state: State, id: Str, now: Moment) {
  var filing = state.filing(id) else panic("a request is never removed")
  if not filing.lacks_final_timeline() { return }
  filing.final_timeline = filing.first_release_timeline(state.agency(filing.agency_id).at(now))
  state.filings.put(id, filing)
}

// The first six releases took a delivery in the minute after 23:59:00 to be too late for that
// closing time. Such a request now has an earlier deadline, which needs a reminder of its own.
fn mend_23_59() {
  ids = database.state()
    .pending_ids_where(Clock.now(), (_, filing, day) => is_in_time_after_closing(filing, day))
  for id in ids { request_mail.reschedule(id, has_new_deadline: true) }

  // No mail has gone yet, so a start that's cut short before this can safely do it all again.
  database.change(rules.no_caller(), (state, _) => state.has_mended_23_59 = true)
}

fn is_in_time_after_closing(filing: Filing, day: AgencyDay) -> Bool {
  delivered = filing.present_delivery().local_time(day.zone)
  delivered.time > filing.closes_at
    and filing.countdown(day).received == delivered.date.day_number()
}

// The first three releases saved just the request's id as a reminder's job, where later ones save
// JSON.
pub fn bare_request_id(job: jobs.SavedJson) -> Text? {
  if job.text().starts_with("\{") { none } else { job.text() }
}

// A People page that one of the first six releases drew may still be open, and doesn't say what it
// showed. Only its Referer tells it from a script, which needn't say.
pub fn is_from_old_people_page(request: Request, was_role: Role?) -> Bool {
  page = request.header("referer") else return false
  page.cut('?').0.ends_with("/people") and was_role is none
}
