// Starting on the data of earlier releases, which test/releases/README.md describes. These are the
// tests that need a simulated clock or relay, and test/upgrade.py has the rest.
import server/scenarios { consistently, set_peer, start, wait }
import ../mail/mail_helpers { MailWatch, answer_for, let_it_retry, midnight, watch_mail }
import ../mail/scripted_relay { Relay, Script }
import ../newsroom { hire, log_in, noon_on_7_january, roster, set_access, set_clock, with_machine }

with scenarios, Relay = Script.new()

const fourth_release: [(Str, [u8])] = embed "../../test/releases/fourth/"
const sixth_release: [(Str, [u8])] = embed "../../test/releases/sixth/"
const eighth_release: [(Str, [u8])] = embed "../../test/releases/eighth/"

// These add a chief whom a scene can sign in as.
const with_next_chief: List<Text> = ["CHIEF_EMAIL=next@example.com", "CHIEF_PASSWORD=next password"]

// Runs a scene from this time, in which that data is on the disk and the server hasn't started.
fn with_data(files: [(Str, [u8])], at: Str, scene: fn()) {
  with_machine(autostart: false, () => {
    for (name, bytes) in files { scenarios.write_file("data/{name}", bytes) }
    set_clock(at)
    scene()
  })
}

fn with_sixth_release(scene: fn()) { with_data(sixth_release, "2027-01-07T18:00:00-05:00", scene) }

test "upgrading sends no mail, and each request's first goes on the next of its days" {
  (a, b) =
    ("/requests/06647c6b62c3c8f0fe546280e73aa84e", "/requests/06647c6b62cb982ea37535d29e113213")
  with_data(fourth_release, noon_on_7_january, () => {
    mail = watch_mail()
    start([])
    expect consistently(30s, () => mail.count() == 0)
    watch_mail().about(b).chases().expect_one_at(midnight("2027-01-12"))
    watch_mail().about(a).chases().expect_one_at(midnight("2027-01-13"))
    expect mail.count() == 3  // The other is A's reminder.
  })
}

// The sixth release's requests that were delivered at 23:59:30 to an agency that closes at 23:59.
table Saved | id: Str                            | received_on: Str | deadline: Str {
  ahead     | "0664814a0e3db0f4436c832e9faa1a40" | "2027-01-05"     | "2027-01-12"
  soon      | "0664814a0e4198ddc7603577d0815c0a" | "2027-01-04"     | "2027-01-11"
  reminded  | "0664814a0e419953f8c5680ac6181ef6" | "2027-01-01"     | "2027-01-08"
  saturday  | "0664814a0e49682a7f3db796bf3703da" | "2027-01-04"     | "2027-01-11"
  overdue   | "0664814a0e4d50d908246dcc12e88f01" | "2026-12-30"     | "2027-01-06"
  answered  | "0664814a0e51381ab18281f5ce8d852a" | "2027-01-06"     | "2027-01-13"
}

// Each mail about one of those, by the request's name and the start of its subject.
fn summary(mail: MailWatch) -> List<Text> {
  Saved.all.flat_map(saved => {
    mail.about(saved.id).mails().map(it => "{saved.name}: {it.subject.cut(':').0}")
  })
}

test "pending requests from the last minute of a day take the right dates, and their mail follows" {
  with_sixth_release(() => {
    mail = watch_mail()
    for _ in 0..2 {
      start(with_next_chief)
      wait(10s)
      expect summary(mail) == ["soon: 2 working days left", "reminded: 1 working day left"]
    }

    next = log_in("next")
    for saved in Saved.all {
      shown = next.get("/api/requests/{saved.id}")
      expect shown.text_at("request.received_on") == saved.received_on
      expect shown.text_at("request.deadline") == saved.deadline
    }

    expect summary(watch_mail().sent_at(midnight("2027-01-08"))) == ["ahead: 2 working days left"]
    expect summary(watch_mail().sent_at(midnight("2027-01-12")))
      == ["soon: Time to chase", "saturday: Time to chase"]
    expect summary(watch_mail().sent_at(midnight("2027-01-13"))) == ["ahead: Time to chase"]
    expect summary(watch_mail().sent_at(midnight("2027-01-14"))) == ["overdue: Time to chase"]
  })
}

test "after an upgrade, what was given up stays so, and a copy that nobody has yet is kept" {
  (bobs, anns) =
    ("/requests/0664814a294f60ab10efa5688a01aff5", "/requests/0664814a297670a9ded3afb6cc5a6742")
  with_sixth_release(() => {
    answer_for("ed", 550)
    mail = watch_mail()
    start([])
    let_it_retry()
    expect mail.about(anns).names().is_empty()

    set_peer("smtp", :ok)
    let_it_retry()
    expect mail.about(anns).names() == ["ed"] and mail.about(bobs).names().is_empty()
  })
}

test "an invitation outlasts a demotion by an earlier release, until its sender is shut out" {
  with_sixth_release(() => {
    start(with_next_chief)
    next = log_in("next")
    set_access(next, "eve", "reporter", has_access: true)
    expect roster(next).has("x editor")

    // Any editor can shut a reporter out, even one who doesn't outrank X.
    set_access(hire(next, "flo", "editor"), "eve", "reporter", has_access: false)
    expect roster(next).has("(x editor)")
  })
}

test "a reminder and a chase mail that were half sent go on to just the editor who is owed them" {
  (reminded, chased) =
    ("/requests/066483a326f688568efe34aad1d02537", "/requests/066483557a0790f9efa2b2deacdbda83")
  with_data(eighth_release, "2027-01-07T19:01:00-05:00", () => {
    mail = watch_mail()
    start([])
    for _ in 0..2 { let_it_retry() }
    expect mail.names() == ["eve", "eve"]
    expect mail.about(reminded).only().subject
      == "2 working days left: ann@example.com's request to City Clerk"
    expect mail.about(chased).only().subject
      == "Time to chase: ann@example.com's request to Harbor Master"
    expect mail.mails().all(it => it.body.contains("their mail was refused"))
  })
}
