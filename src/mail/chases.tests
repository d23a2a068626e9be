import server/scenarios { becomes_true, consistently, kill, power_loss, set_peer, start, wait }
import ../agency { AgencyName }
import ../filing { Note, Subject }
import ../newsroom {
  Desk, TestAgency, board_of, call_agency, clerk_in_january, correct_time, deadline_and_days,
  edit_agency, hire, invitation_code, set_access, set_clock, with_desk, new_request,
}
import ./mail_helpers { MailWatch, mail_about, midnight, watch_mail }
import ./notices { expect_sendable }
import ../views { EntryView, RequestView }
import ./scripted_relay { Relay, Script }

with scenarios, Relay = Script.new()

// The chase mail about this request from now on.
fn next_chases(path: Str) -> MailWatch { watch_mail().about(path).chases() }

fn expect_reminder_of_a(desk: Desk) {
  sent = watch_mail().expect_one_at(midnight("2027-01-08"))
  expect sent.subject == "2 working days left: your request to City Clerk"
  expect sent.body.contains(desk.a.trim_prefix("/api"))
}

test "the reporter is mailed as the chase day begins, and as every fifth working day after it does" {
  with_desk(scene: desk => {
    mail = watch_mail()
    expect_reminder_of_a(desk)
    first = next_chases(desk.a).expect_one_at("2027-01-13T05:00:00Z")
    expect first.subject == "Time to chase: your request to City Clerk"
    for words in [
      "Contracts",
      "Tue 12 Jan 2027",
      "Overdue by 1 working day.",
      "Nobody has recorded a follow-up.",
      "http://localhost:8090{desk.a.trim_prefix("/api")}",
    ] {
      expect first.body.contains(words)
    }

    expect not first.body.contains("promised")
    second = next_chases(desk.a).expect_one_at(midnight("2027-01-21"))
    expect second.body.contains("Overdue by 6 working days.")
    next_chases(desk.a).expect_one_at(midnight("2027-01-28"))
    expect mail.about(desk.a).chases().to("ann").count() == 3
  })
}

test "a chase day that has already begun isn't mailed about until the next fifth day" {
  with_desk(scene: desk => {
    wait(20s)
    expect mail_about(desk.b).chases().count() == 0
    next_chases(desk.b).expect_one_at(midnight("2027-01-12"))

    // Each of these makes the chase day one later, so the next of its fifth days is too.
    _ = desk.bob.post("{desk.b}/extend", `{"days":1}`)
    next_chases(desk.b).expect_one_at(midnight("2027-01-13"))
    snow_day = TestAgency { holidays: ["2026-12-08", "2027-01-18"] }
    expect edit_agency(desk.chief, desk.clerk, 1, snow_day, record_extensions: true).status() == 200
    next_chases(desk.b).expect_one_at(midnight("2027-01-14"))
  })
}

test "a correction that makes a request overdue sends its reminder, and its chase mail waits" {
  with_desk(scene: desk => {
    Desk { ann, a, b, .. } = desk
    mail = watch_mail()
    expect correct_time(desk.bob, a, "2026-12-07T10:00").text_at("request.chase_on") == "2026-12-15"
    expect deadline_and_days(ann, a) == ("2026-12-14", -18) and board_of(ann) == [[a, b], [], []]

    wait(20s)
    expect mail.only().subject == "Overdue by 18 working days: your request to City Clerk"
    next_chases(a).expect_one_at(midnight("2027-01-12"))
    expect mail.to("ann").count() == 2
  })
}

test "a request that's made overdue after its reminder gets no mail until its next fifth day" {
  with_desk(scene: desk => {
    path = new_request(desk.ann, desk.clerk, "2027-01-04T10:00")
    expect becomes_true(8s, () => mail_about(path).names() == ["ann"])

    mail = watch_mail()
    expect correct_time(desk.ann, path, "2026-12-30T10:00").text_at("request.deadline")
      == "2027-01-06"
    expect board_of(desk.ann)[0].has(path)
    for day in 8..=13 {
      set_clock(midnight("2027-01-{day.zero_pad(2)}"))
      wait(5s)
    }

    next_chases(path).expect_one_at(midnight("2027-01-14"))
    expect mail.about(path).names() == ["ann"]
  })
}

test "a follow-up puts the mail off, and a new holiday puts it off further" {
  with_desk(scene: desk => {
    _ = call_agency(desk.ann, desk.b, note: "Left a message")
    edited = TestAgency { holidays: ["2027-01-12", "2027-01-18"] }
    expect edit_agency(desk.chief, desk.clerk, 1, edited).status() == 200
    sent = next_chases(desk.b).expect_one_at(midnight("2027-01-15"))
    expect sent.body.contains("last followed up on Thu 7 Jan 2027, by ann@example.com.")
    expect sent.body.contains("Their note: Left a message")
    expect mail_about(desk.b).chases().to("bob").count() == 1
  })
}

test "a promise puts off the chase mail, but leaves the reminder as it was" {
  with_desk(scene: desk => {
    _ = call_agency(desk.bob, desk.a, "2027-01-29")
    expect_reminder_of_a(desk)

    mail = watch_mail()
    _ = call_agency(desk.bob, desk.a)
    expect consistently(10s, () => mail.count() == 0)
    sent = next_chases(desk.a).expect_one_at(midnight("2027-02-01"))
    expect sent.body.contains("promised to answer by Fri 29 Jan 2027.")
  })
}

test "an extension puts off the chase mail, and closing the request ends it" {
  with_desk(scene: desk => {
    _ = desk.bob.post("{desk.b}/extend", `{"days":25}`)
    next_chases(desk.b).expect_one_at(midnight("2027-01-20"))

    mail = watch_mail()
    _ = desk.bob.post("{desk.b}/{each("answer", "withdraw")}", `{}`)
    next_chases(desk.a).expect_one_at(midnight("2027-01-21"))
    next_chases(desk.a).expect_one_at(midnight("2027-01-28"))
    expect mail.to("bob").count() == 0
  })
}

test "the mail goes at the agency's own midnight" {
  with_desk(TestAgency { ..clerk_in_january, time_zone: "Pacific/Guam" }, desk => {
    expect call_agency(desk.ann, desk.b).text_at("request.chase_on") == "2027-01-15"
    next_chases(desk.b).expect_one_at("2027-01-14T14:00:00Z")
  })
}

test "after days of downtime, each editor who can sign in gets one mail about a leaver's request" {
  with_desk(scene: desk => {
    Desk { chief, a, .. } = desk
    for name in ["ed", "eve"] { _ = hire(chief, name, "editor") }
    _ = invitation_code(chief, "ivy", "editor")
    set_access(chief, "ed", "editor", has_access: false)
    set_access(chief, "ann", "reporter", has_access: false)
    set_clock("2027-01-12T12:00:00-05:00")
    wait(20s)

    kill()
    set_clock("2027-01-22T12:00:00-05:00")
    mail = watch_mail()
    start([])
    wait(10s)
    expect consistently(30s, () => mail.about(a).chases().names() == ["chief", "eve"])
    for sent in mail.about(a).chases().mails() {
      expect sent.subject == "Time to chase: ann@example.com's request to City Clerk"
      expect sent.body.contains("no longer have access")
    }

    expect next_chases(a).sent_at(midnight("2027-01-28")).names() == ["chief", "eve"]
  })
}

// What may happen while B's mail of 12 January waits for the relay.
table Meanwhile            | is_mailed: Bool {
  nothing                  | true
  power_fails              | true
  acknowledged             | true
  agency_renamed           | true
  holiday_ahead            | true
  fifth_days_pass          | true
  corrected_by_an_hour     | true
  corrected_by_days        | false
  followed_up              | false
  promised_today           | false
  extended_a_little        | false
  extended_past_today      | false
  chase_day_moved_and_back | false
  answered                 | false
}

test "a mail outlasts the relay's outage, unless its chase day moves or its request closes" {
  set_time_limit(120s)
  meanwhile = each(Meanwhile.all)
  with_desk(scene: desk => {
    Desk { chief, bob, clerk, b, .. } = desk
    set_peer("smtp", :down)
    set_clock("2027-01-12T12:00:00-05:00")
    wait(10s)
    match meanwhile {
      :nothing => {}
      :power_fails => {
        power_loss()
        start([])
      }
      :acknowledged => expect bob.post("{b}/acknowledge", `{}`).status() == 200
      :agency_renamed => expect edit_agency(chief, clerk, 1, TestAgency {
        ..clerk_in_january,
        name: "Mayor",
      }).status() == 200
      :holiday_ahead => expect edit_agency(chief, clerk, 1, TestAgency {
        holidays: ["2027-01-14", "2027-01-18"],
      }).status() == 200
      :fifth_days_pass => for date in ["2027-01-20", "2027-01-27", "2037-01-27"] {
        set_clock(midnight(date))
        wait(10s)
      }
      :corrected_by_an_hour => expect correct_time(bob, b, "2026-12-07T09:00").status() == 200
      :corrected_by_days => expect correct_time(bob, b, "2026-12-03T10:00").status() == 200
      :followed_up => _ = call_agency(bob, b)
      :promised_today => _ = call_agency(bob, b, "2027-01-12")
      :extended_a_little => _ = bob.post("{b}/extend", `{"days":1}`)
      :extended_past_today => _ = bob.post("{b}/extend", `{"days":25}`)
      :chase_day_moved_and_back => {
        _ = edit_agency(
          chief,
          clerk,
          1,
          TestAgency { holidays: ["2026-12-15"] },
          record_extensions: true,
        )
        _ = edit_agency(chief, clerk, 2, clerk_in_january)
      }
      :answered => _ = bob.post("{b}/answer", `{}`)
    }

    mail = watch_mail()
    set_peer("smtp", :ok)
    wait(3m)
    expect mail.about(b).chases().count() == Int(meanwhile.is_mailed)
  })
}

test "a mail that was waiting as the server stopped, and the days missed since, make one mail" {
  set_time_limit(120s)
  with_desk(scene: desk => {
    set_peer("smtp", :down)
    set_clock("2027-01-12T12:00:00-05:00")
    wait(5s)
    kill()
    set_clock("2027-01-29T12:00:00-05:00")
    set_peer("smtp", :ok)
    mail = watch_mail()
    simulate(only: [], () => {
      start([])
      wait(30s)
    })

    expect mail.about(desk.b).chases().count() == 1
  })
}

test "an entry that's made just as the mail comes due doesn't lose it" {
  set_time_limit(120s)
  with_desk(scene: desk => {
    mail = watch_mail()
    set_clock("2027-01-12T12:00:00-05:00")
    expect desk.bob.post("{desk.b}/acknowledge", `{}`).status() == 200
    wait(10s)
    expect mail.about(desk.b).chases().count() == 1
  })
}

test "whatever fails as it comes due, the mail is sent and the next is waiting" {
  set_time_limit(120s)
  with_desk(scene: desk => {
    _ = desk.ann.post("{desk.a}/withdraw", `{}`)
    mail = watch_mail()
    set_clock(midnight("2027-01-12"), early_by: 3s)
    simulate(() => wait(8s))
    expect becomes_true(20m, () => mail.about(desk.b).chases().count() > 0)

    set_clock(midnight("2027-01-20"))
    expect becomes_true(
      20m,
      () => mail.about(desk.b).chases().mails().any(it => it.body.contains("Overdue by 26")),
    )
  })
}

test "no agency's name, subject or note makes a mail that can't be sent" (
  name: AgencyName,
  subject: Subject,
  note: Note,
  request: RequestView,
) {
  reporter = "bo@example.com"
  shown = RequestView {
    ..request,
    id: "1",
    time_zone: "UTC",
    agency: name,
    subject,
    reporter,
    days_left: -2,
  }

  entry = EntryView { at: Moment.epoch(), by: reporter, event: :followed_up, note }
  expect_sendable(notice(RequestDetails { request: shown, history: [entry] }))
}
