// Mail about a pending request, which goes to its reporter, or to the editors if the reporter has
// left.
import error
import smtp
import server/jobs
import server/mail
import server/members { Member, Members }
import ./mailing { Mailing }
import ./state { Role, State }
import ./views { RequestView }

// `headline` begins the subject, and `news` comes between the request and its link.
pub data Notice { request: RequestView, headline: Text, news: Text }

fn recipients(reporter: Member, people: Members) -> List<Member> {
  claim every person in result { not person.disabled }
  claim if reporter.disabled {
    every person in people.list().items {
      result.has(person) == (person.role >= 1 and not person.disabled and not person.invited)
    }
  } else {
    result == [reporter]
  }

  if not reporter.disabled { return [reporter] }
  people.list().items
    .filter(it => it.role >= Role.editor.rank and not it.disabled and not it.invited)
}

// Mails one person who isn't in `mailed_ids`. If more are waiting, it returns the ids for the next
// job.
pub fn send_next(
  mailing: Mailing,
  state: State,
  people: Members,
  notice: Notice,
  mailed_ids: [Text],
) -> List<Text>? {
  claim before send_to(_, recipient, _, _) { not recipient.disabled }
  claim never uses mail.Transport except [send_to]

  // The first job only ends once the relay has taken someone's copy.
  claim if succeeds { not mailed_ids.is_empty() or jobs.require_sent returned _ }

  id = notice.request.id
  reporter =
    people.get(error.found(state.filing(id)).reporter_id) else panic("accounts are never removed")
  waiting = recipients(reporter, people).filter(person => not mailed_ids.has(person.id))

  // One person's mail that's put off or refused doesn't keep the notice from the others.
  var failure: error.Error? = none
  for recipient in waiting {
    send_to(mailing, recipient, notice, reporter.disabled) catch e {
      if e.server_kind() is not :given_up or waiting.size == 1 {
        failure = e
        continue
      }

      Log.line("gave up on reminding {recipient.id} of request {id}: {e}")
    }

    if waiting.size == 1 { return none }
    return mailed_ids + [recipient.id]
  }

  if failure is some(e) { fail e }
  none
}

fn send_to(mailing: Mailing, recipient: Member, notice: Notice, reporter_has_left: Bool) {
  address = smtp.Address.parse_international(recipient.name)
    else fail jobs.give_up(error.other("that address can't be mailed"))
  jobs.require_sent(mail.try_send("", message(mailing, address, notice, reporter_has_left)))
}

fn message(
  mailing: Mailing,
  address: smtp.Address,
  notice: Notice,
  reporter_has_left: Bool,
) -> smtp.Mail {
  Notice { request, headline, news } = notice
  whose = if reporter_has_left { "{request.reporter}'s" } else { "your" }
  opening = if reporter_has_left {
    """
      This comes to the editors because {request.reporter} entered the request, and they no longer have access.

      Their request
      """
  } else {
    "Your request"
  }

  smtp.Mail {
    sender: smtp.Mailbox { name: "Request board", address: mailing.sender },
    to: [smtp.Mailbox { name: "", address }],
    subject: "{headline}: {whose} request to {request.agency}",
    text: """
      {opening} to {request.agency} has no answer on record:

      {request.subject}

      {news}

      {mailing.site}/requests/{request.id}
      """,
  }
}
