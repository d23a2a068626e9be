// Helpers for every test of reminders and chase mail. A new test belongs in:
// - reminders.tests or chases.tests, if it's about when that kind of mail goes, or what it says
// - refused_mail.tests, if it's about what follows once a copy is refused or put off
// - relay_answers.tests, if it's about which of a relay's answers count as a refusal
//
// A scene's server uses the library's relay, which `simulate` can make fail, until it's started
// with `scripted_relay.settings`. A `MailWatch` sees the mail that either relay takes, so a file
// that uses one says `with Relay = Script.new()`.
import server/scenarios {
  Behavior, Checkpoint, OutgoingCall, checkpoint, last_as_reply, move_clock, set_peer_behavior,
  wait,
}
import ../newsroom {
  clerk_in_january, hire, log_in, new_agency, noon_on_7_january, set_clock, with_machine,
}
import ./scripted_relay { Mail, Relay }

pub const editors: List<Text> = ["chief", "ed", "eve"]

// Runs a scene from noon on 7 January, and gives it the agency's id. Ann and Bob are reporters, and
// Ed and Eve are editors.
pub fn with_staff(scene: fn(Str)) {
  with_machine(autostart: true, beside: scripted_relay.serve, () => {
    set_clock(noon_on_7_january)
    chief = log_in("chief")
    for name in ["ann", "bob"] { _ = hire(chief, name) }
    for name in ["ed", "eve"] { _ = hire(chief, name, "editor") }
    scene(new_agency(chief, clerk_in_january))
  })
}

// Has the library's relay give this answer to one person's address, until `set_peer` mends it.
pub fn answer_for(name: Str, status: Int) {
  set_peer_behavior(
    "smtp",
    Behavior { response: :status(status), path: "{name}@example.com" },
    optional: true,
  )
}

// Tries are at most ten minutes apart.
pub fn let_it_retry() {
  move_clock(11m)
  wait(5s)
}

// When this day begins in New York, in winter.
pub fn midnight(date: Str) -> Text { "{date}T00:00:00-05:00" }

// Picks out some of the mail that a relay has taken. It looks again each time that it's asked.
pub data MailWatch {
  since: Checkpoint = Checkpoint {},
  scripted_before: Size = 0,  // how many mails the scripted relay had taken by then
  recipient: Text? = none,
  link: Text = "",
  headline: Text = "",
}

// All the mail from now on.
pub fn watch_mail() -> MailWatch {
  MailWatch { since: checkpoint(), scripted_before: Relay.taken().size }
}

// All the mail, past and future, about the request with this path in the API.
pub fn mail_about(path: Str) -> MailWatch { MailWatch {}.about(path) }

pub fn MailWatch.about(self, path: Str) -> MailWatch {
  MailWatch { ..self, link: path.trim_prefix("/api") }
}

pub fn MailWatch.to(self, name: Str) -> MailWatch { MailWatch { ..self, recipient: name } }

// Those whose subject begins with these words.
pub fn MailWatch.headed(self, headline: Str) -> MailWatch { MailWatch { ..self, headline } }

pub fn MailWatch.chases(self) -> MailWatch { @headed("Time to chase") }

fn mail_of(call: OutgoingCall) -> Mail {
  decoded = last_as_reply([call])
  to = call.text.trim_prefix("MAIL ").cut_text("@example.com ").0
  Mail { to, subject: decoded.header("subject"), body: decoded.body }
}

pub fn MailWatch.mails(self) -> List<Mail> {
  taken =
    @since.outgoing_calls("MAIL").map(call => mail_of(call)) + Relay.taken()[@scripted_before..]
  taken.filter(mail => {
    mail.to == (@recipient else mail.to)
      and mail.body.contains(@link)
      and mail.subject.starts_with(@headline)
  })
}

pub fn MailWatch.count(self) -> Int { @mails().size }

// A name for each mail, in alphabetical order.
pub fn MailWatch.names(self) -> List<Text> { @mails().map(mail => mail.to).sorted() }

// Checks that there's just one mail, and returns it.
pub fn MailWatch.only(self) -> Mail {
  mails = @mails()
  expect mails.size == 1
  mails[0]
}

// Moves the clock past this time. It checks that the watch sees nothing until a few seconds before
// then, and nothing more from a few seconds after.
pub fn MailWatch.sent_at(self, at: Str) -> MailWatch {
  set_clock(at, early_by: 10s)
  wait(8s)
  expect @mails().is_empty()

  wait(8s)
  sent = @mails()
  wait(10s)
  expect @mails() == sent
  self
}

pub fn MailWatch.expect_one_at(self, at: Str) -> ignorable Mail { @sent_at(at).only() }

// Checks that there's one mail for each editor and none for anyone else, and that each has this
// headline and says that the reporter's was refused.
pub fn MailWatch.expect_editors_were_told(self, reporter: Str, headline: Str) {
  expect @names() == editors
  for mail in @mails() {
    expect mail.subject == "{headline}: {reporter}@example.com's request to City Clerk"
    expect mail.body.contains(
      "{reporter}@example.com entered the request, and their mail was refused"
    )
    expect not mail.body.contains("access")
  }
}
