// The two kinds of mail about a pending request, which are its reminder and its chase mail. The
// rest of the program only uses this module, so it can't see to one kind and forget the other.
import error
import server/http
import server/jobs
import server/rules
import ../agency { AgencyDay }
import ../filing { Filing }
import ../mailing { Mailing }
import ../state { State, database }
import ../state_rules { MailKind }
import ./chases
import ./notices { MailJob }
import ./reminders

// Call this after any change to a pending request or its agency.
pub fn schedule(
  edit state: State,
  id: Str,
  filing: Filing,
  agency: AgencyDay,
  now: Moment,
  has_new_deadline: Bool,
) {
  reminders.schedule(edit state, id, filing, agency, now, has_new_deadline)
  chases.schedule(edit state, id, filing, agency, now)
}

// Call this as a request closes. A job that's already queued ends at its next try.
pub fn cancel(edit state: State, id: Str) {
  state.reminders.remove(id)
  state.chases.remove(id)
}

// Call this as the server starts. Mail may be missing or set for the wrong time if the clock was
// wrong, if the time zone rules are newer, or if an earlier release saved the request.
pub fn reschedule_misplaced() {
  for id in with_misplaced_mail(database.state(), Clock.now()) {
    reschedule(id, has_new_deadline: false)
  }
}

fn with_misplaced_mail(state: State, now: Moment) -> List<Text> {
  state.pending_ids_where(now, (id, filing, day) => {
    not MailKind.all.all(kind => kind.is_waiting(state, id, filing, day, now))
  })
}

// Schedules a pending request's mail again, in a change of its own.
pub fn reschedule(id: Str, has_new_deadline: Bool) {
  database.change(rules.no_caller(), (state, tx) => {
    filing = state.filing(id) else panic("a request is never removed")
    day = state.agency(filing.agency_id).at(tx.now)
    schedule(edit state, id, filing, day, tx.now, has_new_deadline)
  })
}

// Each kind has a row that waits for its time and then becomes a job, and a queue that sends those.
pub fn add_work(edit router: http.Router<Text>, mailing: Mailing) {
  router.background(
    () => jobs.when_due(database, s => s.reminders.times(it => it.due), reminders.queue_mail)
  )
  router.background(
    () => run(reminders.Mails {}, job => reminders.send(mailing, job.value, job.added_at))
  )
  router.background(
    () => jobs.when_due(database, s => s.chases.times(it => it.due), chases.queue_mail)
  )
  router.background(
    () => run(chases.Mails {}, job => chases.send(mailing, job.value, job.added_at))
  )
}

// `send` returns the next job, if there is one. A job outlasts any outage of the relay, but ends at
// its next try once it's no longer wanted.
inline fn run<Q: jobs.Queue of MailJob>(
  queue: Q,
  send: concurrent fn(jobs.Job<MailJob>) -> MailJob? fails error.Error,
) {
  queue.run(
    database,
    :one_peer,
    send,
    (_, tx, _, rest) => {
      if rest is some(next) { queue.add(edit tx, next.request_id, next) }
    },
    jobs.Options { give_up: :not_ever },
  )
}
