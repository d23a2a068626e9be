import csv
import server/scenarios { becomes_true, consistently, power_loss, set_peer, start, wait }
import ../agency { AgencyName }
import ../filing { Subject }
import ./mail_helpers { MailWatch, midnight, watch_mail }
import ./notices { expect_sendable }
import ../newsroom {
  TestAgency, edit_agency, hire, log_in, new_agency, new_request, no_access, person_path, set_clock,
  with_server, invitation_code, noon_on_7_january, set_access, clerk_in_january, correct_time,
  deadline_and_days,
}
import ./scripted_relay { Relay, Script }

with scenarios, Relay = Script.new()

test "the reporter is mailed two working days before the deadline, and again after an extension" {
  with_server(() => {
    chief = log_in("chief")
    ann = hire(chief, "ann")
    mail = watch_mail()
    path = new_request(ann, new_agency(chief, TestAgency { holidays: ["2027-03-05"] }))

    first = mail.expect_one_at(midnight("2027-03-04"))
    expect first.to == "ann"
    expect first.subject == "2 working days left: your request to City Clerk"
    expect first.body.contains("Tue 9 Mar 2027")
      and first.body.contains("http://localhost:8090{path.trim_prefix("/api")}")

    extended = watch_mail()
    _ = chief.post("{path}/acknowledge", `{}`)
    _ = chief.post("{path}/extend", `{"days":6}`)
    expect extended.expect_one_at("2027-03-15T00:00:00-04:00").body.contains("Wed 17 Mar 2027")
  })
}

test "a reminder follows the agency's calendar as it's edited" {
  (edited, at) = each(
    (TestAgency { holidays: ["2027-03-08"] }, "2027-03-04T00:00:00-05:00"),
    (TestAgency { holidays: ["2027-03-02"] }, "2027-03-05T00:00:00-05:00"),
    (TestAgency { time_zone: "Europe/Paris" }, "2027-03-04T00:00:00+01:00"),
  )

  with_server(() => {
    chief = log_in("chief")
    (mail, clerk) = (watch_mail(), new_agency(chief))
    _ = new_request(chief, clerk)
    expect edit_agency(chief, clerk, 1, edited).status() == 200
    mail.expect_one_at(at)

    // An edit that leaves the deadline alone doesn't send it again.
    expect edit_agency(chief, clerk, 2, TestAgency { ..edited, name: "Mayor" }).status() == 200
    expect consistently(10s, () => mail.count() == 1)
  })
}

test "an edit that puts the reminder's day ahead again sends another, though the deadline stays" {
  (edited, at) = each(
    (TestAgency { holidays: ["2027-03-04"] }, "2027-03-05T00:00:00-05:00"),
    (
      TestAgency { holidays: ["2027-03-08"], time_zone: "America/Denver" },
      "2027-03-04T00:00:00-07:00",
    ),
  )

  with_server(() => {
    chief = log_in("chief")
    (mail, clerk) = (watch_mail(), new_agency(chief, TestAgency { holidays: ["2027-03-08"] }))
    _ = new_request(chief, clerk)
    expect mail.expect_one_at(midnight("2027-03-04")).body.contains("Tue 9 Mar 2027")

    corrected = watch_mail()
    expect edit_agency(chief, clerk, 1, edited, record_extensions: true).status() == 200
    expect corrected.expect_one_at(at).body.contains("Tue 9 Mar 2027")
  })
}

test "a start puts back a reminder that's missing" {
  with_server(() => {
    chief = log_in("chief")
    mail = watch_mail()
    _ = new_request(chief, new_agency(chief))
    mail.expect_one_at(midnight("2027-03-04"))

    // The clock was wrong, so that one went days early.
    set_clock("2027-03-02T12:00:00Z")
    power_loss()
    start([])
    watch_mail().expect_one_at(midnight("2027-03-04"))
  })
}

test "a request that's entered late is mailed about at once, unless it's overdue" {
  with_server(() => {
    chief = log_in("chief")
    (mail, clerk) = (watch_mail(), new_agency(chief))
    _ = new_request(chief, clerk, "2027-02-19T09:00")
    _ = new_request(chief, clerk, "2027-02-22T09:00")
    wait(20s)
    expect mail.only().subject.starts_with("Due today")
  })
}

test "there's no mail about a closed request, or to someone who has left" {
  with_server(() => {
    chief = log_in("chief")
    (ann, clerk) = (hire(chief, "ann"), new_agency(chief))
    mail = watch_mail()
    pending = new_request(ann, clerk)
    for reporter in [ann, chief] {
      _ = chief.post("{new_request(reporter, clerk)}/answer", `{}`)
    }

    _ = chief.put(person_path(chief, "ann"), no_access)
    expect mail.expect_one_at(midnight("2027-03-04")).body.contains(pending.trim_prefix("/api"))
    expect mail.names() == ["chief"]
  })
}

test "a leaver's reminder goes to each editor and chief who can sign in, and names the leaver" {
  with_server(() => {
    set_clock(noon_on_7_january)
    chief = log_in("chief")
    (ann, _, _, _) = (
      hire(chief, "ann"),
      hire(chief, "bo"),
      hire(chief, "ed", "editor"),
      hire(chief, "eve", "editor"),
    )
    _ = invitation_code(chief, "ivy", "editor")
    set_access(chief, "ed", "editor", has_access: false)
    mail = watch_mail()
    path = new_request(ann, new_agency(chief), "2027-01-05T10:00")
    set_access(chief, "ann", "reporter", has_access: false)

    expect mail.sent_at(midnight("2027-01-08")).names() == ["chief", "eve"]
    expect consistently(20s, () => mail.count() == 2)
    for sent in mail.mails() {
      expect sent.subject == "2 working days left: ann@example.com's request to City Clerk"
      expect sent.body.contains("ann@example.com") and sent.body.contains("no longer have access")
      expect sent.body.contains("Tue 12 Jan 2027") and sent.body.contains(path.trim_prefix("/api"))
    }
  })
}

// What may happen while the relay is down. Ann entered the request, and Eve is an editor.
type Change =
  | ann_leaves
  | ann_returns
  | eve_leaves
  | eve_is_demoted
  | ann_is_promoted
  | chief_is_replaced

test "whoever comes and goes while a reminder waits, it reaches those who have access by then" {
  set_time_limit(5m)
  (has_left, changes) = (each(false, true), [each(Change.all), each(Change.all)])
  with_server(() => {
    var chief = log_in("chief"), chief_name = "chief"
    var ann_has_access = not has_left, ann_role = "reporter", eve_is_editor = true
    _ = hire(chief, "eve", "editor")
    _ = new_request(hire(chief, "ann"), new_agency(chief))
    set_access(chief, "ann", ann_role, ann_has_access)
    set_peer("smtp", :down)
    set_clock("2027-03-04T12:00:00Z")
    wait(5s)

    for change in changes {
      match change {
        :ann_leaves => ann_has_access = false
        :ann_returns => ann_has_access = true
        :ann_is_promoted => ann_role = "editor"
        :eve_leaves | :eve_is_demoted => {
          eve_is_editor = false
          set_access(
            chief,
            "eve",
            if change is :eve_leaves { "editor" } else { "reporter" },
            has_access: change is :eve_is_demoted,
          )
        }
        :chief_is_replaced => {
          start(["CHIEF_EMAIL=next@example.com", "CHIEF_PASSWORD=next password"])
          chief = log_in("next")
          chief_name = "next"
          set_access(chief, "chief", "editor", has_access: false)
        }
      }

      set_access(chief, "ann", ann_role, ann_has_access)
    }

    editors: List<Text> = if eve_is_editor { [chief_name, "eve"] } else { [chief_name] }
    expected: List<Text> = if ann_has_access { ["ann"] } else { editors.sorted() }
    mail = watch_mail()
    set_peer("smtp", :ok)
    wait(30s)
    expect mail.names() == expected
  })
}

test "a reminder outlasts a relay's outage and a power failure, unless it's no longer wanted" {
  with_server(() => {
    chief = log_in("chief")
    clerk = new_agency(chief)
    (waiting, answered, extended) =
      (new_request(chief, clerk), new_request(chief, clerk), new_request(chief, clerk))
    set_peer("smtp", :down)
    set_clock("2027-03-04T12:00:00Z")
    wait(20s)
    _ = chief.post("{answered}/answer", `{}`)
    _ = chief.post("{extended}/extend", `{"days":10}`)
    power_loss()

    mail = watch_mail()
    set_peer("smtp", :ok)
    start([])
    wait(5m)
    expect mail.only().body.contains(waiting.trim_prefix("/api"))
  })
}

test "a reminder still goes if the relay is down until the deadline day" {
  with_server(() => {
    chief = log_in("chief")
    _ = new_request(chief, new_agency(chief))
    set_peer("smtp", :down)
    for at in ["2027-03-04T12:00:00Z", "2027-03-08T12:00:00Z"] {  // Thursday and Monday
      set_clock(at)
      wait(1m)
    }

    mail = watch_mail()
    set_peer("smtp", :ok)
    expect becomes_true(20m, () => mail.count() == 1)
    expect mail.only().subject.starts_with("Due today")
  })
}

test "however long the relay is out, a request that's still pending gets its one reminder" {
  set_time_limit(120s)
  days = each(1, 10, 100, 4_000)
  with_server(() => {
    chief = log_in("chief")
    _ = new_request(chief, new_agency(chief))
    set_peer("smtp", :down)
    set_clock("2027-03-04T12:00:00Z")
    wait(5s)
    scenarios.move_clock(24h * days)
    wait(30s)

    mail = watch_mail()
    set_peer("smtp", :ok)
    expect becomes_true(20m, () => mail.count() >= 1)
    expect consistently(10s, () => mail.count() == 1)
  })
}

test "whatever fails as it comes due, the reminder is sent" {
  set_time_limit(120s)
  with_server(() => {
    chief = log_in("chief")
    mail = watch_mail()
    _ = new_request(chief, new_agency(chief))
    set_clock(midnight("2027-03-04"), early_by: 3s)
    simulate(() => wait(8s))
    expect becomes_true(20m, () => mail.count() >= 1)
  })
}

// Ann has left, and her reminder is due in a few seconds. Ed, Eve and the chief are to get it.
fn leave_a_reminder() -> MailWatch {
  chief = log_in("chief")
  for name in ["ed", "eve"] { _ = hire(chief, name, "editor") }
  _ = new_request(hire(chief, "ann"), new_agency(chief))
  set_access(chief, "ann", "reporter", has_access: false)
  set_clock(midnight("2027-03-04"), early_by: 3s)
  watch_mail()
}

test "whatever fails as it comes due, a leaver's reminder reaches every editor" {
  set_time_limit(120s)
  with_server(() => {
    mail = leave_a_reminder()
    simulate(() => wait(8s))
    expect becomes_true(20m, () => Set.of(mail.names()).keys() == ["chief", "ed", "eve"])
  })
}

test "no agency's name or subject makes a mail that can't be sent" (
  name: AgencyName,
  subject: Subject,
  request: RequestView,
) {
  shown = RequestView {
    ..request,
    id: "1",
    time_zone: "UTC",
    agency: name,
    subject,
    reporter: "bo@example.com",
    days_left: 2,
  }

  expect_sendable(notice(shown))
}

test "a request that was entered two days late is corrected, and its reminder follows" {
  restarts = each(false, true)
  with_server(() => {
    set_clock(noon_on_7_january)
    chief = log_in("chief")
    (ann, bo, clerk) = (hire(chief, "ann"), hire(chief, "bo"), new_agency(chief, clerk_in_january))
    (mail, path) = (watch_mail(), new_request(ann, clerk))
    entered_at = ann.get(path).text_at("request.delivered_at")
    expect entered_at.starts_with("2027-01-07T12:00:")
      and deadline_and_days(ann, path) == ("2027-01-14", 5)

    live = chief.stream("/api/changes")
    expect live.read_for(2s).size == 1
    corrected = correct_time(bo, path, "2027-01-05T10:00", "It went on Tuesday")
    expect live.read_for(2s).size == 1
    if restarts {
      power_loss()
      start([])
    }

    expect ann.get(path).body == corrected.body and corrected.int_at("history.size") == 1
    expect deadline_and_days(ann, path) == ("2027-01-12", 3)
    for (field, value) in [
      ("request.received_on", "2027-01-05"),
      ("request.chase_on", "2027-01-13"),
      ("history.0.event", "delivery_corrected"),
      ("history.0.by", "bo@example.com"),
      ("history.0.note", "It went on Tuesday"),
      ("history.0.delivered_at.before", entered_at[..]),
      ("history.0.delivered_at.after", "2027-01-05T10:00:00"),
    ] {
      expect corrected.text_at(field) == value
    }

    expect chief.get("/").contains("3 working days left")
      and chief.get("/").contains("Tue 12 Jan 2027")
    expect csv.rows(chief.get("/api/requests.csv").body, ',')[1][4..].join("|")
      == "2027-01-05T10:00:00|America/New_York|2027-01-05|filed|2027-01-12|3|||2027-01-13"

    expect mail.expect_one_at(midnight("2027-01-08")).body.contains("Tue 12 Jan 2027")
    set_clock(midnight("2027-01-12"))
    expect consistently(20s, () => mail.names() == ["ann"])
  })
}

test "once a reminder has gone, a correction sends another just for a new deadline that hasn't passed" {
  (delivered_at, deadline, days_left, mails) = each(
    ("2027-01-04T09:00", "2027-01-11", 2, 1),
    ("2027-01-01T09:00", "2027-01-08", 1, 2),
    ("2026-12-31T09:00", "2027-01-07", 0, 2),
    ("2026-12-30T09:00", "2027-01-06", -1, 1),
  )

  with_server(() => {
    set_clock(noon_on_7_january)
    (chief, mail) = (log_in("chief"), watch_mail())
    path = new_request(chief, new_agency(chief, clerk_in_january), "2027-01-04T10:00")
    expect deadline_and_days(chief, path) == ("2027-01-11", 2)
    expect becomes_true(8s, () => mail.count() == 1)

    expect correct_time(chief, path, delivered_at).text_at("history.0.event")
      == "delivery_corrected"
    expect deadline_and_days(chief, path) == (deadline, days_left)
    wait(20s)
    expect mail.count() == mails
  })
}
