// Mail about a pending request, which goes to its reporter, or to the editors if the reporter has
// left or the relay refuses their mail.
import error
import json { Json }
import settings
import smtp
import server/jobs
import server/mail
import server/members { Member, Members }
import ../mailing { Mailing }
import ../state { Role, State }
import ../views { RequestView }

// `headline` begins the subject, and `news` comes between the request and its link.
pub data Notice { request: RequestView, headline: Text, news: Text }

// A queued job for a reminder or a chase mail. It mails one person, and leaves another job if more
// may be waiting. Its owner is the request's id.
pub data MailJob {
  request_id: Text,
  due_at: Moment? = none,     // of a chase mail, to tell it from the request's others
  done_ids: List<Text> = [],  // the people whose copy was taken, or was given up
  is_taken: Bool = false,     // whether the relay has taken anyone's
}

// `done_ids` keeps the name that it was first saved under.
pub MailJob is Json {
  is_saved = true
  done_ids as "mailed_ids"
}

// Why someone is mailed.
type Reason = is_reporter | reporter_has_left | reporter_was_refused

// Those who are mailed in a reporter's place.
fn stand_ins(people: Members) -> List<Member> {
  claim every person in result {
    person.role >= 1 and not person.disabled and not person.invited
  }

  claim every person in people.list().items {
    result.has(person) == (person.role >= 1 and not person.disabled and not person.invited)
  }

  people.list().items
    .filter(it => it.role >= Role.editor.rank and not it.disabled and not it.invited)
}

// Makes one try, which mails one person at most. It returns the next job, or none if the notice is
// done. A try that fails saves nothing, so the next begins with the reporter again.
internal fn send_next(
  mailing: Mailing,
  state: State,
  people: Members,
  notice: Notice,
  job: MailJob,
  queued_at: Moment,
) -> MailJob? {
  claim before send_to(_, recipient, _, _) { not recipient.disabled }
  claim never uses network except [send_to]
  claim never uses mail.Transport

  // Anyone but the reporter is an editor, and is only mailed if the reporter can't be.
  claim before send_to(_, recipient, _, _) {
    state.filing(notice.request.id) is some(filing)
      and people.get(filing.reporter_id) is some(owner)
      and (recipient == owner
        or (recipient.role >= 1
          and not recipient.invited
          and (owner.disabled
            or job.done_ids.has(owner.id)
            or send_to(recipient: owner) returned false)))
  }

  // Once the reporter is refused, each editor is offered a copy, unless a next job takes over.
  claim not (send_to(reason: :is_reporter) returned false)
    or (succeeds and result is not none)
    or every editor in stand_ins(people) {
      job.done_ids.has(editor.id)
        or any send_to(_, offered, _, _) returned _ { offered.id == editor.id }
        or any send_to(_, offered, _, _) failed { offered.id == editor.id }
    }

  // Nobody's copy is given up, and the notice doesn't end, until the relay has taken one.
  claim if succeeds { job.is_taken or send_to returned true }
  claim jobs.give_up never called

  reporter_id = error.found(state.filing(notice.request.id)).reporter_id
  reporter = people.get(reporter_id) else panic("accounts are never removed")
  var done_ids = job.done_ids
  if not reporter.disabled and not done_ids.has(reporter.id) {
    if send_to(mailing, reporter, notice, :is_reporter) { return none }
    done_ids.push(reporter.id)
  }

  // One person's mail that's put off or refused doesn't keep the notice from the others.
  reason: Reason = if reporter.disabled { :reporter_has_left } else { :reporter_was_refused }
  var failure: error.Error? = none
  editors = stand_ins(people)
  for at, editor in editors {
    invariant every id in done_ids {
      job.done_ids.has(id) or any send_to(_, offered, _, _) returned _ { offered.id == id }
    }

    invariant every tried in editors[..at] {
      done_ids.has(tried.id) or any send_to(_, offered, _, _) failed { offered.id == tried.id }
    }

    if done_ids.has(editor.id) { continue }
    is_taken = send_to(mailing, editor, notice, reason) catch e {
      failure = e
      continue
    }

    done_ids.push(editor.id)
    if is_taken or job.is_taken { return MailJob { ..job, done_ids, is_taken: true } }
  }

  if failure is some(e) { fail e }
  if job.is_taken { return none }

  // Everyone's copy was refused. The waits double as they do after a failure, but a failure would
  // make the queue try fewer jobs at once, and so hold up other mail.
  fail jobs.again_in(min(max(Clock.now() - queued_at, 1s), 10m))
}

// Returns true if the relay takes the mail, and false if it's refused for good. Otherwise it fails.
fn send_to(mailing: Mailing, recipient: Member, notice: Notice, reason: Reason) -> Bool {
  claim if succeeds and result { mail.send returned :accepted(_) }
  claim if succeeds and not result { mail.send never called or is_refusal returned true }
  claim if is_refusal returned true { succeeds and not result }

  address = smtp.Address.parse_international(recipient.name) else {
    log_refusal(recipient, notice, error.other("that address can't be mailed"))
    return false
  }

  // A try has a minute, so it can't wait the usual five for a relay that has gone quiet.
  sent = mail.send(
    settings.Given<mail.Relay>.get(),
    message(mailing, address, notice, reason),
    mail.Options { command_timeout: 20s },
  )
  is_refused = is_refusal(sent)

  // The library has its own idea of a refusal, so its verdict only says why, and how long to wait.
  match mail.verdict(sent) {
    :give_up(e, _) | :retry(e) | :busy(e) if is_refused => {
      log_refusal(recipient, notice, e)
      false
    }
    :give_up(e, _) => fail e
    verdict => {
      jobs.require_sent(verdict)
      true
    }
  }
}

// Whether this person's copy is refused for good, and isn't just put off or held up by the relay.
fn is_refusal(sent: mail.SendResult) -> Bool {
  :rejected(receipt) | :retry(receipt) = sent else return false
  match receipt.stage {
    // Unlike `receipt.code`, the recipient's is kept if the relay hangs up after refusing them.
    :recipients | :data | :body | :end_of_data => receipt.recipients.any(it => 500 <= it.code < 600)
    // The copy can't be offered at all, as when the relay only takes ASCII addresses.
    :invalid | :hello => sent is :rejected(_)
    else => false
  }
}

fn log_refusal(recipient: Member, notice: Notice, why: error.Error) {
  Log.line("couldn't mail {recipient.id} about request {notice.request.id}: {why}")
}

fn message(mailing: Mailing, address: smtp.Address, notice: Notice, reason: Reason) -> smtp.Mail {
  Notice { request, headline, news } = notice
  whose = if reason is :is_reporter { "your" } else { "{request.reporter}'s" }
  because = "This comes to the editors because {request.reporter} entered the request"
  opening = match reason {
    :is_reporter => "Your request"
    :reporter_has_left => "{because}, and they no longer have access.\n\nTheir request"
    :reporter_was_refused => "{because}, and their mail was refused.\n\nTheir request"
  }

  smtp.Mail {
    sender: smtp.Mailbox { name: "Request board", address: mailing.sender },
    to: [smtp.Mailbox { name: "", address }],
    subject: "{headline}: {whose} request to {request.agency}",
    text: """
      {opening} to {request.agency} has no answer on record:

      {request.subject}

      {news}

      {mailing.site}/requests/{request.id}
      """,
  }
}
