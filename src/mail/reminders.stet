// Mails a request's reporter as the day begins, at the agency, that's two working days before the
// deadline, or the editors if the reporter can't be mailed. A row in `State.reminders` waits for
// that time, and then becomes a job, which is tried until the mail has gone.
import json { Json }
import server/http
import server/jobs
import server/mail
import server/saved_state { Tx }
import ../agency { AgencyDay }
import ../filing { Filing }
import ../mailing { Mailing }
import ./notices { Notice, Progress }
import ../past/earlier_releases
import ../state { State, database }
import ../state_rules { is_reminder_waiting }
import ../views { RequestView }
import ../wording

// A job mails one person, and leaves another job if more may be waiting. Its owner is the request's
// id, and its last two fields are its `Progress`.
data Reminder { request_id: Text, mailed_ids: List<Text> = [], is_taken: Bool = false }
Reminder is Json { is_saved = true }

data Mails {}

Mails is jobs.Queue {
  name = "reminders"
  Value = Reminder

  fn read(saved: jobs.SavedJson) -> Reminder {
    request_id = earlier_releases.bare_request_id(saved) else return saved.read<Reminder>()
    Reminder { request_id }
  }
}

internal fn add_work(edit router: http.Router<Text>, mailing: Mailing) {
  router.background(() => jobs.when_due(database, s => s.reminders.times(it => it.due), queue_mail))

  // A job outlasts any outage of the relay, but ends at its next try once its request has closed.
  router.background(
    () => Mails {}.run(
      database,
      :one_peer,
      job => send(mailing, job.value, job.added_at),
      queue_rest,
      jobs.Options { give_up: :not_ever },
    )
  )
}

// A reminder whose day has passed goes at once, if it's still waiting, or if the deadline is new
// and hasn't passed too.
internal fn schedule(
  edit state: State,
  id: Str,
  filing: Filing,
  agency: AgencyDay,
  now: Moment,
  has_new_deadline: Bool,
) {
  claim is_reminder_waiting(state.reminders.row(id), filing, agency, now)
  claim if has_new_deadline and not filing.countdown(agency).is_overdue() {
    state.reminders.row(id) is not none
  }

  claim if (old state).reminders.row(id) is not none { state.reminders.row(id) is not none }
  claim state.reminders.differs_only_at(old state.reminders, id)

  countdown = filing.countdown(agency)
  at = agency.reminder_time(countdown.deadline)
  if at > now or state.reminders.has(id) or (has_new_deadline and not countdown.is_overdue()) {
    state.reminders.put(id, at)
  }
}

// The time of a pending request's reminder, if that's still ahead.
fn upcoming(state: State, id: Str, now: Moment) -> Moment? {
  filing = state.filing(id) else panic("a request is never removed")
  if not filing.is_pending() { return none }

  agency = state.agency(filing.agency_id).at(now)
  at = agency.reminder_time(filing.countdown(agency).deadline)
  if at > now { at } else { none }
}

fn queue_mail(edit state: State, edit tx: Tx, id: Str) {
  // A reminder only stops waiting by becoming a job. Only this request's older jobs are removed.
  claim if succeeds and state.reminders.row(id) is none { jobs.Queue.add called }
  claim before jobs.Queue.remove_for(_, _, owner) { owner == id and jobs.Queue.add never called }

  // The clock may have been set back since this came due.
  if upcoming(state, id, tx.now) is some(at) { return state.reminders.put(id, at) }

  state.reminders.remove(id)
  Mails {}.remove_for(edit tx, id)  // A mail about an earlier deadline may not have gone yet.
  Mails {}.add(edit tx, id, Reminder { request_id: id })
}

// The request and the people may have changed while the job waited, so each try reads them again.
// Returns the next job, if anyone may still have to be mailed.
fn send(mailing: Mailing, reminder: Reminder, queued_at: Moment) -> Reminder? {
  claim never uses network except [notices.send_next]
  claim never uses mail.Transport

  Reminder { request_id: id, mailed_ids, is_taken } = reminder
  (state, people) = (database.state(), database.members())
  request = views.details(state, people, Clock.now(), id).request
  if request.days_left is none { return none }  // It's no longer pending.
  if state.reminders.has(id) { return none }    // Its reminder has moved to a later day.

  earlier = Progress { done_ids: mailed_ids, is_taken }
  next = try notices.send_next(mailing, state, people, notice(request), earlier, queued_at)
  Reminder { request_id: id, mailed_ids: next.done_ids, is_taken: next.is_taken }
}

fn queue_rest(edit _state: State, edit tx: Tx, _done: Reminder, rest: Reminder?) {
  if rest is some(next) { Mails {}.add(edit tx, next.request_id, next) }
}

fn notice(request: RequestView) -> Notice {
  Notice {
    request,
    headline: wording.days_left(request.pending_days_left()),
    news: "Its deadline is the end of {wording.date(request.deadline)}, {request.time_zone} time.",
  }
}
