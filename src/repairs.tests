import server/scenarios { start, wait }
import ./mail/mail_helpers { MailWatch, midnight, watch_mail }
import ./newsroom { log_in, with_sixth_release }
import ./mail/scripted_relay { Relay, Script }

with scenarios, Relay = Script.new()

// The sixth release's requests that were delivered at 23:59:30 to an agency that closes at 23:59.
table Saved | id: Str                            | received_on: Str | deadline: Str {
  ahead     | "0664814a0e3db0f4436c832e9faa1a40" | "2027-01-05"     | "2027-01-12"
  soon      | "0664814a0e4198ddc7603577d0815c0a" | "2027-01-04"     | "2027-01-11"
  reminded  | "0664814a0e419953f8c5680ac6181ef6" | "2027-01-01"     | "2027-01-08"
  saturday  | "0664814a0e49682a7f3db796bf3703da" | "2027-01-04"     | "2027-01-11"
  overdue   | "0664814a0e4d50d908246dcc12e88f01" | "2026-12-30"     | "2027-01-06"
  answered  | "0664814a0e51381ab18281f5ce8d852a" | "2027-01-06"     | "2027-01-13"
}

// Each mail about one of those, by the request's name and the start of its subject.
fn summary(mail: MailWatch) -> List<Text> {
  Saved.all.flat_map(saved => {
    mail.about(saved.id).mails().map(it => "{saved.name}: {it.subject.cut(':').0}")
  })
}

test "pending requests from the last minute of a day take the right dates, and their mail follows" {
  with_sixth_release(() => {
    mail = watch_mail()
    for _ in 0..2 {
      start(["CHIEF_EMAIL=next@example.com", "CHIEF_PASSWORD=next password"])
      wait(10s)
      expect summary(mail) == ["soon: 2 working days left", "reminded: 1 working day left"]
    }

    next = log_in("next")
    for saved in Saved.all {
      shown = next.get("/api/requests/{saved.id}")
      expect shown.text_at("request.received_on") == saved.received_on
      expect shown.text_at("request.deadline") == saved.deadline
    }

    expect summary(watch_mail().sent_at(midnight("2027-01-08"))) == ["ahead: 2 working days left"]
    expect summary(watch_mail().sent_at(midnight("2027-01-12")))
      == ["soon: Time to chase", "saturday: Time to chase"]
    expect summary(watch_mail().sent_at(midnight("2027-01-13"))) == ["ahead: Time to chase"]
    expect summary(watch_mail().sent_at(midnight("2027-01-14"))) == ["overdue: Time to chase"]
  })
}
