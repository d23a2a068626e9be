// Mails a request's reporter as the day begins, at the agency, that's two working days before the
// deadline. A row in `State.reminders` waits for that time, and then becomes a job, which is tried
// until the mail has gone.
import error
import smtp
import time
import server/http
import server/jobs
import server/mail
import server/saved_state { Tx }
import ./agency { AgencyDay }
import ./calendar { Day, days_add_up }
import ./filing { Countdown }
import ./mailing { Mailing }
import ./state { State, database }
import ./views { RequestView }
import ./wording

pub const notice_days = 2

// Each job's owner and value are both the request's id.
data Mails {}
Mails is jobs.Queue { name = "reminders" }

pub fn add_work(edit router: http.Router<Text>, mailing: Mailing) {
  router.background(() => jobs.when_due(database, s => s.reminders.times(it => it.due), queue_mail))
  router.background(() => Mails {}.run_calls(database, :one_peer, job => send(mailing, job.value)))
}

// The first day, from today on, that has no more than two working days left after it.
fn reminder_day(agency: AgencyDay, deadline: Day) -> Day {
  claim if agency.calendar.days_worked(agency.today, deadline) <= 2 {
    result == agency.today
  } else {
    result > agency.today
      and agency.calendar.works_on(result)
      and agency.calendar.days_worked(result, deadline) == 2
  }

  AgencyDay { calendar, today, .. } = agency
  days_left = calendar.days_left(today, deadline)
  if days_left <= notice_days { return today }

  day = calendar.working_days_after(today, days_left - notice_days)
  proof days_add_up(calendar, today, min(day, deadline), max(day, deadline))
  day
}

// Call this when a pending request gets a new deadline. One that has already passed gets no
// reminder, unless its reporter is still waiting for one.
pub fn schedule(edit state: State, id: Str, agency: AgencyDay, countdown: Countdown) {
  if countdown.is_overdue() and not state.reminders.has(id) { return }
  day = time.Date.from_day_number(reminder_day(agency, countdown.deadline))
  state.reminders.put(id, agency.zone.start_of_day(day))
}

fn queue_mail(edit state: State, edit tx: Tx, id: Str) {
  state.reminders.remove(id)
  Mails {}.remove_for(edit tx, id)  // A mail about an earlier deadline may not have gone yet.
  Mails {}.add(edit tx, id, id)
}

// The request may have changed while the job waited, so each try reads it again.
fn send(mailing: Mailing, id: Str) {
  (state, people) = (database.state(), database.members())
  request = views.details(state, people, Clock.now(), id).request
  days_left = request.days_left else return  // It's no longer pending.
  if state.reminders.has(id) { return }      // It has a new deadline, with a reminder of its own.

  reporter = people.get(error.found(state.filings.get(id)).reporter_id)
    else panic("accounts are never removed")
  if reporter.disabled { return }
  address = smtp.Address.parse_international(reporter.name)
    else fail jobs.give_up(error.other("the reporter's address can't be mailed"))
  jobs.require_sent(mail.try_send("", message(mailing, address, request, days_left)))
}

fn message(
  mailing: Mailing,
  address: smtp.Address,
  request: RequestView,
  days_left: Int,
) -> smtp.Mail {
  smtp.Mail {
    sender: smtp.Mailbox { name: "Request board", address: mailing.sender },
    to: [smtp.Mailbox { name: "", address }],
    subject: "{wording.days_left(days_left)}: your request to {request.agency}",
    text: """
      Your request to {request.agency} has no answer on record:

      {request.subject}

      Its deadline is the end of {wording.date(request.deadline)}, {request.time_zone} time.

      {mailing.site}/requests/{request.id}
      """,
  }
}
