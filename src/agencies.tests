import tasks
import server/scenarios { anonymous, kill, start }
import ./mail/mail_helpers { midnight, watch_mail }
import ./newsroom {
  Desk, TestAgency, add_agency, clerk_in_january, with_desk, deadline_and_days, edit_agency, enter,
  hire, log_in, new_agency, new_request, noon_on_7_january, page_of, set_clock, with_server,
}
import ./mail/scripted_relay { Relay, Script }

with scenarios, Relay = Script.new()

test "an editor adds an agency, whose name stays taken after a crash" {
  with_server(() => {
    chief = log_in("chief")
    holidays: List<Text> = ["2027-07-05", "2027-05-31", "2027-07-05"]
    added = add_agency(chief, TestAgency { holidays })
    expect added.status() == 201
    expect added.json_at("holidays") == `["2027-05-31","2027-07-05"]`

    kill()
    start([])
    expect add_agency(chief, TestAgency { name: "city clerk" }).status() == 409
    expect add_agency(anonymous(), TestAgency { name: "Police" }).status() == 401
  })
}

test "an agency with a bad field is refused" {
  with_server(() => {
    chief = log_in("chief")
    for (field, agency) in [
      ("name", TestAgency { name: " " }),
      ("name", TestAgency { name: "City\nClerk" }),
      ("time_zone", TestAgency { time_zone: "Mars/Olympus" }),
      ("closes_at", TestAgency { closes_at: "25:00" }),
      ("days_to_answer", TestAgency { days_to_answer: 0 }),
      ("holidays[0]", TestAgency { holidays: ["2027-02-29"] }),
    ] {
      refused = add_agency(chief, agency)
      expect refused.status() == 400 and refused.text_at("field") == field
    }
  })
}

test "a holiday that's still ahead moves the deadline, and leaves the days as they were" {
  with_server(() => {
    chief = log_in("chief")
    clerk = new_agency(chief)
    path = new_request(chief, clerk)
    expect edit_agency(chief, clerk, 1, TestAgency { holidays: ["2027-03-08"] }).status() == 200
    expect chief.get("/api/agencies").json_at("agencies.0.holidays") == `["2027-03-08"]`

    shown = chief.get(path)
    expect shown.text_at("request.deadline") == "2027-03-09"
    expect shown.int_at("request.days_left") == 5 and shown.int_at("history.size") == 1
    expect shown.text_at("history.0.event") == "deadline_moved"
  })
}

test "an edit that adds days has to be confirmed, and is recorded" {
  // A snow day is entered that morning, or the agency turns out to be where it's still yesterday.
  (corrected, event, words) = each(
    (
      TestAgency { holidays: ["2027-03-03"] },
      "extended_by_calendar",
      "from Mon 8 Mar 2027 to Tue 9 Mar 2027",
    ),
    (TestAgency { time_zone: "Pacific/Honolulu" }, "deadline_unchanged", "still Mon 8 Mar 2027"),
  )

  with_server(() => {
    chief = log_in("chief")
    clerk = new_agency(chief)
    (pending, answered) = (new_request(chief, clerk), new_request(chief, clerk))
    _ = chief.post("{answered}/answer", `{}`)

    set_clock("2027-03-03T09:00:00Z")
    expect edit_agency(chief, clerk, 1, corrected).text_at("error") == "adds_days"
    expect chief.get(pending).int_at("request.days_left") == 3

    expect edit_agency(chief, clerk, 1, corrected, record_extensions: true).status() == 200
    shown = chief.get(pending)
    expect shown.int_at("request.days_left") == 4
    expect shown.text_at("history.0.event") == event and page_of(chief, pending).contains(words)
    expect shown.text_at("history.0.note") == "Days left went from 3 to 4."
    expect chief.get(answered).int_at("history.size") == 1
  })
}

test "an edit that only adds days left is recorded, and says that the deadline is unchanged" {
  with_server(() => {
    set_clock(noon_on_7_january)
    chief = log_in("chief")
    clerk = new_agency(chief)
    path = new_request(chief, clerk, "2026-12-07T10:00")
    expect deadline_and_days(chief, path) == ("2026-12-14", -18)

    christmas = TestAgency { holidays: ["2026-12-25"] }
    expect edit_agency(chief, clerk, 1, christmas).text_at("error") == "adds_days"
    expect edit_agency(chief, clerk, 1, christmas, record_extensions: true).status() == 200
    expect deadline_and_days(chief, path) == ("2026-12-14", -17)

    page = page_of(chief, path)
    expect not page.contains("Extended")
    expect page.contains("The deadline is unchanged, and is still Mon 14 Dec 2026")
    expect page.contains("Days left went from -18 to -17.")
  })
}

test "an edit that moves a deadline is recorded with its editor and both dates" {
  with_server(() => {
    set_clock(noon_on_7_january)
    chief = log_in("chief")
    (eve, clerk) = (hire(chief, "eve", "editor"), new_agency(chief))
    path = new_request(chief, clerk, "2027-01-05T10:00")
    expect deadline_and_days(chief, path) == ("2027-01-12", 3)

    closed_monday = TestAgency { holidays: ["2027-01-11"] }
    expect edit_agency(eve, clerk, 1, closed_monday).status() == 200
    expect deadline_and_days(chief, path) == ("2027-01-13", 3)
    expect chief.get(path).int_at("history.size") == 1
    expect chief.get(path).text_at("history.0.by") == "eve@example.com"
    expect page_of(chief, path).contains("from Tue 12 Jan 2027 to Wed 13 Jan 2027")

    expect edit_agency(eve, clerk, 2, TestAgency { ..closed_monday, name: "Mayor" }).status() == 200
    expect chief.get(path).int_at("history.size") == 1

    expect edit_agency(eve, clerk, 3, TestAgency {}).status() == 200
    expect page_of(chief, path).contains("from Wed 13 Jan 2027 to Tue 12 Jan 2027")
    expect not page_of(chief, path).contains("Extended")
  })
}

test "a history has its entries and its recounts in the order that they happened" {
  with_server(() => {
    chief = log_in("chief")
    clerk = new_agency(chief)
    path = new_request(chief, clerk, "2027-02-22T09:00")
    var holidays = List<Text>()
    for (holiday, verb, body) in [
      ("2027-02-23", "", ""),
      ("2027-02-24", "acknowledge", `{"note":"Seen"}`),
      ("2027-02-25", "extend", `{"days":3,"note":"More"}`),
      ("2027-02-26", "answer", `{"note":"Done"}`),
    ] {
      holidays.push(holiday)
      edited = TestAgency { holidays }
      expect edit_agency(chief, clerk, holidays.size, edited, record_extensions: true).status()
        == 200
      if not verb.is_empty() { expect chief.post("{path}/{verb}", body).status() == 200 }
    }

    kill()
    start([])
    shown = chief.get(path)
    expect List.filled_by(shown.int_at("history.size"), i => shown.text_at("history.{i}.note")) == [
      "Days left went from 0 to 1.",
      "Days left went from 1 to 2.",
      "Seen",
      "Days left went from 2 to 3.",
      "More",
      "Days left went from 6 to 7.",
      "Done",
    ]
  })
}

test "a corrected time zone decides the day of receipt" {
  with_server(() => {
    set_clock("2027-01-05T23:00:00Z")
    chief = log_in("chief")
    clerk = new_agency(chief)
    paths =
      ["2027-01-05T23:00:00Z", "", "2027-01-05T18:00"].map(at => new_request(chief, clerk, at))
    expect paths.all(path => chief.get(path).text_at("request.received_on") == "2027-01-06")

    los_angeles = TestAgency { time_zone: "America/Los_Angeles" }
    expect edit_agency(chief, clerk, 1, los_angeles).status() == 200
    for path in paths[..2] {
      shown = chief.get(path)
      expect shown.text_at("request.delivered_at").starts_with("2027-01-05T15:00:")
      expect shown.text_at("request.received_on") == "2027-01-05"
      expect shown.text_at("request.deadline") == "2027-01-12"
    }

    // This one was entered as what the agency's own clock showed.
    expect chief.get(paths[2]).text_at("request.delivered_at") == "2027-01-05T18:00:00"
    expect chief.get(paths[2]).text_at("request.received_on") == "2027-01-06"

    // Going back makes the first two late again, which gives them a day.
    expect edit_agency(chief, clerk, 2, TestAgency {}).text_at("error") == "adds_days"
  })
}

test "no edit of its agency changes a closed request" {
  verb = each("answer", "withdraw")
  with_server(() => {
    chief = log_in("chief")
    clerk = new_agency(chief, TestAgency { holidays: ["2026-11-26", "2026-11-27"] })
    path = new_request(chief, clerk, "2026-11-23T10:00:00-05:00")
    closed = chief.post("{path}/{verb}", `{}`)
    expect closed.text_at("request.deadline") == "2026-12-02"
    page = chief.get(path.trim_prefix("/api")).body

    expect edit_agency(chief, clerk, 1, TestAgency {}).status() == 200
    expect chief.get(path).body == closed.body

    moved = TestAgency {
      name: "Mayor",
      time_zone: "Asia/Tokyo",
      closes_at: "09:00",
      days_to_answer: 9,
    }

    expect edit_agency(chief, clerk, 2, moved).status() == 200
    kill()
    start([])
    expect chief.get(path).body == closed.body and chief.get(path.trim_prefix("/api")).body == page
  })
}

test "new hours and a new number of days apply to requests that are entered afterward" {
  with_server(() => {
    chief = log_in("chief")
    clerk = new_agency(chief)
    earlier = new_request(chief, clerk, "2027-02-26T16:30")
    stricter = TestAgency { closes_at: "16:00", days_to_answer: 10 }
    expect edit_agency(chief, clerk, 1, stricter).status() == 200

    expect chief.get(earlier).text_at("request.deadline") == "2027-03-05"
    expect enter(chief, clerk, "2027-02-26T16:30").text_at("request.deadline") == "2027-03-15"
  })
}

test "a mistyped closing time is corrected on pending requests, if the editor chooses" {
  correct_pending = each(true, false)
  with_server(() => {
    set_clock(noon_on_7_january)
    chief = log_in("chief")
    clerk = new_agency(chief, TestAgency { closes_at: "05:00" })
    path = new_request(chief, clerk, "2027-01-05T10:00")
    answered = new_request(chief, clerk, "2027-01-05T10:00")
    _ = chief.post("{answered}/answer", `{}`)
    expect chief.get(path).text_at("request.received_on") == "2027-01-06"
    expect deadline_and_days(chief, path) == ("2027-01-13", 4)

    expect edit_agency(chief, clerk, 1, TestAgency {}, correct_pending: correct_pending).status()
      == 200
    expect chief.get(answered).text_at("request.deadline") == "2027-01-13"
    shown = chief.get(path)
    if correct_pending {
      expect shown.text_at("request.received_on") == "2027-01-05"
      expect deadline_and_days(chief, path) == ("2027-01-12", 3)
      expect shown.int_at("history.size") == 1
      expect shown.json_at("history.0.deadline") == `{"before":"2027-01-13","after":"2027-01-12"}`
    } else {
      expect deadline_and_days(chief, path) == ("2027-01-13", 4)
      expect shown.int_at("history.size") == 0
    }
  })
}

test "a mistyped number of days is corrected on just the requests that have it" {
  restarts = each(false, true)
  with_server(() => {
    set_clock(noon_on_7_january)
    chief = log_in("chief")
    (ann, clerk) = (hire(chief, "ann"), new_agency(chief, TestAgency { days_to_answer: 10 }))
    a = new_request(chief, clerk, "2026-12-28T10:00")
    expect edit_agency(chief, clerk, 1, TestAgency { days_to_answer: 2 }).status() == 200
    b = new_request(ann, clerk, "2026-12-28T10:00")
    expect deadline_and_days(chief, a) == ("2027-01-11", 2)
    expect deadline_and_days(chief, b) == ("2026-12-30", -6)

    (anns_mail, twenty) = (watch_mail().to("ann"), TestAgency { days_to_answer: 20 })
    before = [a, b, "/api/agencies"].map(path => chief.get(path).body)
    refused = edit_agency(chief, clerk, 2, twenty, correct_pending: true)
    expect refused.status() == 409 and refused.text_at("error") == "adds_days"
    expect [a, b, "/api/agencies"].map(path => chief.get(path).body) == before

    expect edit_agency(chief, clerk, 2, twenty, record_extensions: true, correct_pending: true)
        .status()
      == 200
    if restarts {
      kill()
      start([])
    }

    expect deadline_and_days(chief, b) == ("2027-01-25", 12) and chief.get(a).body == before[0]
    expect chief.get(b).text_at("history.0.note") == "Days left went from -6 to 12."

    anns_mail.expect_one_at(midnight("2027-01-21"))
  })
}

test "choosing to correct pending requests afterward does nothing, until the old days are put back" {
  with_desk(scene: desk => {
    Desk { chief, clerk, a, .. } = desk
    three_days = TestAgency { ..clerk_in_january, days_to_answer: 3 }
    for i, (agency, correct_pending) in [
      (three_days, false),
      (three_days, true),
      (clerk_in_january, false),
    ] {
      expect edit_agency(chief, clerk, i + 1, agency, correct_pending: correct_pending).status()
        == 200
      expect deadline_and_days(chief, a).0 == "2027-01-12"
        and chief.get(a).int_at("history.size") == 0
    }

    expect edit_agency(chief, clerk, 4, three_days, correct_pending: true).status() == 200
    shown = chief.get(a)
    expect shown.text_at("request.deadline") == "2027-01-08" and shown.int_at("history.size") == 1
    expect shown.text_at("history.0.event") == "deadline_moved"
  })
}

test "corrected days count toward the limit on extending a request, and may pass it" {
  with_server(() => {
    chief = log_in("chief")
    clerk = new_agency(chief)
    path = new_request(chief, clerk)
    for _ in 0..2 {
      expect chief.post("{path}/extend", `{"days":1000}`).status() == 200
    }

    longest = TestAgency { days_to_answer: 1_000 }
    expect edit_agency(chief, clerk, 1, longest, record_extensions: true, correct_pending: true)
        .status()
      == 200
    expect chief.post("{path}/extend", `{"days":1}`).text_at("error") == "extended_too_far"
    expect chief.get(path).int_at("request.days_left") == 3_000
  })
}

test "a correction misses no request that's entered or extended at the same time" {
  with_server(() => {
    chief = log_in("chief")
    clerk = new_agency(chief, TestAgency { days_to_answer: 20 })
    path = new_request(chief, clerk)
    _ = simulate(only: [], () => tasks.map_index(3, i => match i {
      0 => edit_agency(chief, clerk, 1, TestAgency {}, correct_pending: true)
      1 => enter(chief, clerk)
      else => chief.post("{path}/extend", `{"days":1}`)
    }))

    board = chief.get("/api/requests")
    expect [0, 1].map(i => board.int_at("requests.{i}.days_left")) == [5, 6]
  })
}

test "of two edits of the same version, one is refused" {
  with_server(() => {
    chief = log_in("chief")
    clerk = new_agency(chief)
    statuses = simulate(only: [], () => tasks.map_index(2, i => {
      edit_agency(chief, clerk, 1, TestAgency { holidays: ["2027-04-0{i + 1}"] }).status()
    }))

    expect statuses.has(200) and statuses.has(409)
  })
}
