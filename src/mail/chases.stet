// Mails about a late request as its chase day begins at the agency, and as every fifth working day
// after that begins. A row in `State.chases` always waits for the next of those times, and
// then adds a job, which is tried until the mail has gone.
import server/jobs
import server/mail
import server/saved_state { Tx }
import ../agency { AgencyDay }
import ../filing { Filing }
import ../mailing { Mailing }
import ./notices { MailJob, Notice }
import ../state { Chase, State, database }
import ../state_rules { is_chase_waiting }
import ../views { RequestDetails }
import ../wording

internal data Mails {}

pub Mails is jobs.Queue {
  name = "chases"
  Value = MailJob
}

internal fn schedule(edit state: State, id: Str, filing: Filing, agency: AgencyDay, now: Moment) {
  spec chase_day = filing.chase_day(agency)
  claim is_chase_waiting(state.chases.row(id), filing, agency, now)
  claim state.chases.differs_only_at(old state.chases, id)

  // A mail that has come due is kept for just as long as its chase day stands, and none is added.
  claim state.chases.row(id) is some(chase)
    and if (old state).chases.row(id) is some(was) and was.day == chase_day <= agency.today {
      chase.last_due == was.last_due
        and chase.next_at
          == if was.next_at <= now { was.next_at } else { agency.next_chase_time(chase_day) }
    } else {
      chase.last_due is none and chase.next_at == agency.next_chase_time(chase_day)
    }

  day = filing.chase_day(agency)
  var chase = Chase { day, next_at: agency.next_chase_time(day) }
  if state.chases.get(id) is some(saved) and saved.day == day and day <= agency.today {
    chase.last_due = saved.last_due
    if saved.next_at <= now { chase.next_at = saved.next_at }
  }

  state.chases.put(id, chase)
}

// However many days were missed, this adds one job, in place of any that hasn't gone yet.
internal fn queue_mail(edit state: State, edit tx: Tx, id: Str) {
  // A mail that's due becomes a job, so long as its chase day stands and has begun.
  claim if succeeds
      and (old state).chases.row(id) is some(was)
      and was.next_at <= tx.now
      and state.chases.row(id) is some(chase)
      and chase.day == was.day
      and state.filing(id) is some(pending)
      and state.agencies.row(pending.agency_id) is some(its_agency)
      and chase.day <= its_agency.at(tx.now).today {
    jobs.Queue.add called and chase.last_due == some(was.next_at)
  }

  claim before jobs.Queue.remove_for(_, _, owner) { owner == id and jobs.Queue.add never called }

  filing = state.filing(id) else panic("a request is never removed")
  agency = state.agency(filing.agency_id).at(tx.now)

  // The clock may have been set back since this came due.
  schedule(edit state, id, filing, agency, tx.now)
  Chase { day, next_at: due_at, .. } = state.chases.get(id) else panic("it was just scheduled")
  if due_at > tx.now { return }

  state.chases.put(id, Chase { day, next_at: agency.next_chase_time(day), last_due: due_at })
  Mails {}.remove_for(edit tx, id)
  Mails {}.add(edit tx, id, MailJob { request_id: id, due_at })
}

// The request and the people may have changed while the job waited, so each try reads them again.
// Returns the next job, if anyone may still have to be mailed.
internal fn send(mailing: Mailing, job: MailJob, queued_at: Moment) -> MailJob? {
  claim before notices.send_next(_, _, _, sent, _, _) { sent.request.needs_chasing }
  claim before views.details(_, _, at, _) { Clock.now returned at }
  claim never uses network except [notices.send_next]
  claim never uses mail.Transport

  (state, people, now) = (database.state(), database.members(), Clock.now())
  details = views.details(state, people, now, job.request_id)
  if not details.request.needs_chasing { return none }

  chase = state.chases.get(job.request_id) else panic("a pending request has a chase mail waiting")
  due_at = job.due_at else panic("a chase mail's job has its time")

  // Its chase day has moved, or it's replaced.
  if chase.last_due != some(due_at) { return none }
  if chase.next_at <= now { return none }  // It's about to be replaced.

  notices.send_next(mailing, state, people, notice(details), job, queued_at)
}

fn notice(details: RequestDetails) -> Notice {
  RequestDetails { request, history } = details
  var lines: List<Text> = [
    "Its deadline was the end of {wording.date(request.deadline)}, {request.time_zone} time.",
    "{wording.days_left(request.pending_days_left())}.",
  ]

  if request.promised_on is some(date) { lines.push(wording.promise(date)) }
  if request.last_followed_up_on is some(date)
      and history.last_where(entry => entry.event is :followed_up) is some(entry) {
    lines.push("It was last followed up on {wording.date(date)}, by {entry.by}.")
    if not entry.note.is_blank() { lines.push("Their note: {entry.note}") }
  } else {
    lines.push("Nobody has recorded a follow-up.")
  }

  Notice { request, headline: "Time to chase", news: lines.join("\n") }
}
