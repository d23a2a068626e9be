// The two kinds of mail about a pending request, which are its reminder and its chase mail. The
// rest of the program only uses this module, so it can't see to one kind and forget the other.
import server/http
import ../agency { AgencyDay }
import ../filing { Filing }
import ../mailing { Mailing }
import ../state { State }
import ./chases
import ./reminders

// Call this after any change to a pending request or its agency.
pub fn schedule(
  edit state: State,
  id: Str,
  filing: Filing,
  agency: AgencyDay,
  now: Moment,
  has_new_deadline: Bool,
) {
  reminders.schedule(edit state, id, filing, agency, now, has_new_deadline)
  chases.schedule(edit state, id, filing, agency, now)
}

// Call this as a request closes. A job that's already queued ends at its next try.
pub fn cancel(edit state: State, id: Str) {
  state.reminders.remove(id)
  state.chases.remove(id)
}

pub fn add_work(edit router: http.Router<Text>, mailing: Mailing) {
  reminders.add_work(edit router, mailing)
  chases.add_work(edit router, mailing)
}
