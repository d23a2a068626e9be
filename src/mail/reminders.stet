// Mails a request's reporter as the day begins, at the agency, that's two working days before the
// deadline, or the editors if the reporter can't be mailed. A row in `State.reminders` waits for
// that time, and then becomes a job, which is tried until the mail has gone.
import server/jobs
import server/mail
import server/saved_state { Tx }
import ../agency { AgencyDay }
import ../filing { Filing }
import ../mailing { Mailing }
import ./notices { MailJob, Notice }
import ../past/earlier_releases
import ../state { State, database }
import ../state_rules { is_reminder_waiting }
import ../views { RequestView }
import ../wording

internal data Mails {}

pub Mails is jobs.Queue {
  name = "reminders"
  Value = MailJob

  fn read(saved: jobs.SavedJson) -> MailJob {
    request_id = earlier_releases.bare_request_id(saved) else return saved.read<MailJob>()
    MailJob { request_id }
  }
}

// A reminder whose day has passed goes at once, if it's still waiting, or if the deadline is new
// and hasn't passed too.
internal fn schedule(
  edit state: State,
  id: Str,
  filing: Filing,
  agency: AgencyDay,
  now: Moment,
  has_new_deadline: Bool,
) {
  claim is_reminder_waiting(state.reminders.row(id), filing, agency, now)
  claim if has_new_deadline and not filing.countdown(agency).is_overdue() {
    state.reminders.row(id) is not none
  }

  claim if (old state).reminders.row(id) is not none { state.reminders.row(id) is not none }
  claim state.reminders.differs_only_at(old state.reminders, id)

  countdown = filing.countdown(agency)
  at = agency.reminder_time(countdown.deadline)
  if at > now or state.reminders.has(id) or (has_new_deadline and not countdown.is_overdue()) {
    state.reminders.put(id, at)
  }
}

// The time of a pending request's reminder, if that's still ahead.
fn upcoming(state: State, id: Str, now: Moment) -> Moment? {
  filing = state.filing(id) else panic("a request is never removed")
  if not filing.is_pending() { return none }

  agency = state.agency(filing.agency_id).at(now)
  at = agency.reminder_time(filing.countdown(agency).deadline)
  if at > now { at } else { none }
}

internal fn queue_mail(edit state: State, edit tx: Tx, id: Str) {
  // A reminder only stops waiting by becoming a job. Only this request's older jobs are removed.
  claim if succeeds and state.reminders.row(id) is none { jobs.Queue.add called }
  claim before jobs.Queue.remove_for(_, _, owner) { owner == id and jobs.Queue.add never called }

  // The clock may have been set back since this came due.
  if upcoming(state, id, tx.now) is some(at) { return state.reminders.put(id, at) }

  state.reminders.remove(id)
  Mails {}.remove_for(edit tx, id)  // A mail about an earlier deadline may not have gone yet.
  Mails {}.add(edit tx, id, MailJob { request_id: id })
}

// The request and the people may have changed while the job waited, so each try reads them again.
// Returns the next job, if anyone may still have to be mailed.
internal fn send(mailing: Mailing, job: MailJob, queued_at: Moment) -> MailJob? {
  claim never uses network except [notices.send_next]
  claim never uses mail.Transport

  (state, people) = (database.state(), database.members())
  request = views.details(state, people, Clock.now(), job.request_id).request
  if request.days_left is none { return none }            // It's no longer pending.
  if state.reminders.has(job.request_id) { return none }  // Its reminder has moved to a later day.

  notices.send_next(mailing, state, people, notice(request), job, queued_at)
}

fn notice(request: RequestView) -> Notice {
  Notice {
    request,
    headline: wording.days_left(request.pending_days_left()),
    news: "Its deadline is the end of {wording.date(request.deadline)}, {request.time_zone} time.",
  }
}
