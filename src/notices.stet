// Mail about a pending request, which goes to its reporter, or to the editors if the reporter has
// left or the relay refuses their mail.
import error
import smtp
import server/jobs
import server/mail
import server/members { Member, Members }
import ./mailing { Mailing }
import ./state { Role, State }
import ./views { RequestView }

// `headline` begins the subject, and `news` comes between the request and its link.
pub data Notice { request: RequestView, headline: Text, news: Text }

// How far a notice has got. `done_ids` are the people whose copy was taken, or was given up.
pub data Progress { done_ids: List<Text>, is_taken: Bool }

// Why someone is mailed.
type Reason = is_reporter | reporter_has_left | reporter_was_refused

// Those who are mailed in a reporter's place.
fn stand_ins(people: Members) -> List<Member> {
  claim every person in result {
    person.role >= 1 and not person.disabled and not person.invited
  }

  claim every person in people.list().items {
    result.has(person) == (person.role >= 1 and not person.disabled and not person.invited)
  }

  people.list().items
    .filter(it => it.role >= Role.editor.rank and not it.disabled and not it.invited)
}

// Makes one try, which mails one person at most. It returns the progress for the next job, or none
// if the notice is done. A try that fails saves nothing, so the next begins with the reporter
// again.
pub fn send_next(
  mailing: Mailing,
  state: State,
  people: Members,
  notice: Notice,
  earlier: Progress,
  queued_at: Moment,
) -> Progress? {
  claim before send_to(_, recipient, _, _) { not recipient.disabled }
  claim never uses mail.Transport except [send_to]

  // Anyone but the reporter is an editor, and is only mailed if the reporter can't be.
  claim before send_to(_, recipient, _, _) {
    state.filing(notice.request.id) is some(filing)
      and people.get(filing.reporter_id) is some(owner)
      and (recipient == owner
        or (recipient.role >= 1
          and not recipient.invited
          and (owner.disabled
            or earlier.done_ids.has(owner.id)
            or send_to(recipient: owner) returned false)))
  }

  // Nobody's copy is given up, and the notice doesn't end, until the relay has taken one.
  claim if succeeds { earlier.is_taken or send_to returned true }
  claim jobs.give_up never called

  reporter_id = error.found(state.filing(notice.request.id)).reporter_id
  reporter = people.get(reporter_id) else panic("accounts are never removed")
  var done_ids = earlier.done_ids
  if not reporter.disabled and not done_ids.has(reporter.id) {
    if send_to(mailing, reporter, notice, :is_reporter) { return none }
    done_ids.push(reporter.id)
  }

  // One person's mail that's put off or refused doesn't keep the notice from the others.
  reason: Reason = if reporter.disabled { :reporter_has_left } else { :reporter_was_refused }
  var failure: error.Error? = none
  for editor in stand_ins(people) {
    if done_ids.has(editor.id) { continue }
    is_taken = send_to(mailing, editor, notice, reason) catch e {
      failure = e
      continue
    }

    done_ids.push(editor.id)
    if is_taken or earlier.is_taken { return Progress { done_ids, is_taken: true } }
  }

  if failure is some(e) { fail e }
  if earlier.is_taken { return none }

  // Everyone's copy was refused. The waits double as they do after a failure, but a failure would
  // make the queue try fewer jobs at once, and so hold up other mail.
  fail jobs.again_in(min(max(Clock.now() - queued_at, 1s), 10m))
}

// Returns true if the relay takes the mail, and false if it's refused for good. Otherwise it fails.
fn send_to(mailing: Mailing, recipient: Member, notice: Notice, reason: Reason) -> Bool {
  claim if succeeds and result { mail.try_send returned :done(_) }
  claim if succeeds and not result {
    mail.try_send never called or mail.try_send returned :give_up(_, _)
  }

  verdict: error.Verdict<Text> = match smtp.Address.parse_international(recipient.name) {
    some(address) => mail.try_send("", message(mailing, address, notice, reason))
    none => :give_up(error.other("that address can't be mailed"), none)
  }

  if verdict is :give_up(e, _) {
    Log.line("couldn't mail {recipient.id} about request {notice.request.id}: {e}")
    return false
  }

  jobs.require_sent(verdict)
  true
}

fn message(mailing: Mailing, address: smtp.Address, notice: Notice, reason: Reason) -> smtp.Mail {
  Notice { request, headline, news } = notice
  whose = if reason is :is_reporter { "your" } else { "{request.reporter}'s" }
  because = "This comes to the editors because {request.reporter} entered the request"
  opening = match reason {
    :is_reporter => "Your request"
    :reporter_has_left => "{because}, and they no longer have access.\n\nTheir request"
    :reporter_was_refused => "{because}, and their mail was refused.\n\nTheir request"
  }

  smtp.Mail {
    sender: smtp.Mailbox { name: "Request board", address: mailing.sender },
    to: [smtp.Mailbox { name: "", address }],
    subject: "{headline}: {whose} request to {request.agency}",
    text: """
      {opening} to {request.agency} has no answer on record:

      {request.subject}

      {news}

      {mailing.site}/requests/{request.id}
      """,
  }
}
