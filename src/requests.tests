import tasks
import time
import server/scenarios { TestClient, anonymous }
import ./agency { zone_named }
import ./forms { expect_plain }
import ./newsroom {
  Desk, clerk_in_january, deadline_and_days, call_agency, page_of, with_desk, TestAgency, enter,
  correct_time, edit_agency, log_in, new_agency, new_request, set_clock, with_server,
}

with scenarios

test "receipt and the deadline go by the agency's clock and calendar" {
  with_server(() => {
    chief = log_in("chief")
    clerk = new_agency(chief, TestAgency { holidays: ["2027-02-15"] })
    for (delivered_at, received_on, deadline, days_left) in [
      ("2027-02-25T17:00", "2027-02-25", "2027-03-04", 3),
      ("2027-02-25T17:01", "2027-02-26", "2027-03-05", 4),
      ("2027-02-25T21:30:00Z", "2027-02-25", "2027-03-04", 3),
      ("2027-02-25T14:30:00-08:00", "2027-02-26", "2027-03-05", 4),
      ("2027-02-27T09:00", "2027-03-01", "2027-03-08", 5),
      ("2027-02-12T18:00", "2027-02-16", "2027-02-23", -4),
      ("2027-02-11T09:00", "2027-02-11", "2027-02-19", -6),
      ("", "2027-03-01", "2027-03-08", 5),
    ] {
      entered = enter(chief, clerk, delivered_at)
      expect entered.status() == 201
      expect entered.text_at("request.received_on") == received_on
      expect entered.text_at("request.deadline") == deadline
        and entered.int_at("request.days_left") == days_left
    }

    // It's already 18:00 in Tokyo.
    tokyo = new_agency(chief, TestAgency { name: "Tokyo", time_zone: "Asia/Tokyo" })
    expect enter(chief, tokyo).text_at("request.received_on") == "2027-03-02"
  })
}

test "closing at 23:59 is the end of the day, and other closing times are exact" {
  with_desk(scene: desk => {
    all_day = TestAgency { ..clerk_in_january, name: "Night Desk", closes_at: "23:59" }
    night = new_agency(desk.chief, all_day)
    for (agency, delivered_at, received_on, deadline) in [
      (night, "2027-01-05T23:59:30", "2027-01-05", "2027-01-12"),
      (night, "2027-01-05T23:59:59", "2027-01-05", "2027-01-12"),
      (night, "2027-01-06T00:00", "2027-01-06", "2027-01-13"),
      (night, "2027-01-02T23:59:30", "2027-01-04", "2027-01-11"),
      (desk.clerk, "2027-01-05T17:00:01", "2027-01-06", "2027-01-13"),
    ] {
      entered = enter(desk.ann, agency, delivered_at)
      expect entered.text_at("request.received_on") == received_on
      expect entered.text_at("request.deadline") == deadline
    }
  })
}

test "a request with a bad field is refused" {
  with_server(() => {
    chief = log_in("chief")
    clerk = new_agency(chief)
    for delivered_at in ["2027-03-01T05:00", "9999-12-31T23:59", "0027-03-01T09:00", "2027-02-25"] {
      expect enter(chief, clerk, delivered_at).text_at("field") == "delivered_at"
    }

    expect enter(chief, "nobody").text_at("field") == "agency_id"
    expect enter(chief, clerk, subject: "").text_at("field") == "subject"
    expect enter(anonymous(), clerk).status() == 401
    expect chief.get("/api/requests/nothing").status() == 404
  })
}

test "a delivery is read as it was written, or refused if it has no time of day" {
  (text, shown) = each<(Str, Str?)>(
    ("20270225", none),
    ("2027-02-25T17:30-05:00", some("2027-02-25T17:30:00")),
    ("2026-03-08T02:30", some("2026-03-08T02:30:00")),  // New York's clocks skipped that hour.
  )

  with_server(() => {
    chief = log_in("chief")
    entered = enter(chief, new_agency(chief), text)
    expect entered.status() == if shown is none { 400 } else { 201 }
    if shown is some(local) { expect entered.text_at("request.delivered_at") == local }
  })
}

// The clocks in New York and Los Angeles go forward between the delivery and the deadline.
test "a request is overdue only once its deadline day has ended at the agency" {
  (time_zone, last_second, midnight) = each(
    ("America/New_York", "2027-03-16T03:59:58Z", "2027-03-16T04:00:00Z"),
    ("America/Los_Angeles", "2027-03-16T06:59:58Z", "2027-03-16T07:00:00Z"),
    ("Asia/Kathmandu", "2027-03-15T18:14:58Z", "2027-03-15T18:15:00Z"),
    ("Pacific/Kiritimati", "2027-03-15T09:59:58Z", "2027-03-15T10:00:00Z"),
  )

  with_server(() => {
    chief = log_in("chief")
    agency = new_agency(chief, TestAgency { time_zone, days_to_answer: 10 })
    path = new_request(chief, agency, "2027-03-01T00:30")

    set_clock(last_second)
    expect chief.get(path).int_at("request.days_left") == 0
    expect chief.get(path).json_at("request.is_overdue") == "false"

    set_clock(midnight)
    expect chief.get(path).int_at("request.days_left") == -1
    expect chief.get(path).json_at("request.is_overdue") == "true"
  })
}

test "only an extension moves the deadline, and an answer ends the countdown" {
  with_server(() => {
    chief = log_in("chief")
    path = new_request(chief, new_agency(chief, TestAgency { holidays: ["2027-03-10"] }))

    acknowledged = chief.post("{path}/acknowledge", `{"note":"Tracking number 17"}`)
    expect acknowledged.text_at("request.status") == "acknowledged"
    expect acknowledged.text_at("request.deadline") == "2027-03-08"
    expect chief.post("{path}/acknowledge", `{}`).text_at("error") == "already_acknowledged"

    extended = chief.post("{path}/extend", `{"days":4}`)
    expect extended.text_at("request.deadline") == "2027-03-15"
    expect extended.int_at("request.days_left") == 9
    expect chief.post("{path}/extend", `{"days":-1}`).status() == 400

    // A late extension still counts from the old deadline.
    set_clock("2027-03-17T12:00:00Z")
    expect chief.post("{path}/extend", `{"days":1}`).int_at("request.days_left") == -1

    (verb, status) = each(("answer", "answered"), ("withdraw", "withdrawn"))
    closed = chief.post("{path}/{verb}", `{}`)
    expect closed.text_at("request.status") == status
    expect closed.json_at("request.is_overdue") == "false" and not closed.contains("days_left")
    expect chief.post("{path}/extend", `{"days":1}`).text_at("error") == "closed"

    shown = chief.get(path)
    expect shown.int_at("history.size") == 4 and shown.int_at("history.1.days") == 4
    expect shown.text_at("history.0.note") == "Tracking number 17"
    expect shown.text_at("history.3.by") == "chief@example.com"
  })
}

test "of two people who close a request at once, only one does" {
  with_server(() => {
    chief = log_in("chief")
    path = new_request(chief, new_agency(chief))
    verbs = ["answer", "withdraw"]
    statuses = simulate(
      only: [],
      () => tasks.map_index(2, i => chief.post("{path}/{verbs[i]}", `{}`).status()),
    )
    expect statuses.has(200) and statuses.has(409)
  })
}

fn extend_once(client: TestClient, path: Str, key: Int) -> scenarios.Reply {
  client.with_header("idempotency-key", "key-{key}").post("{path}/extend", `{"days":1}`)
}

test "whatever fails, a saved extension is kept and a retry doesn't add it twice" {
  with_server(() => {
    chief = log_in("chief")
    path = new_request(chief, new_agency(chief))
    replies = simulate(() => tasks.map_index(3, i => extend_once(chief, path, i)))
    expect chief.get(path).int_at("history.size")
      >= replies.count(reply => reply.end is :status(200))

    for i in 0..3 { expect extend_once(chief, path, i).status() == 200 }
    expect chief.get(path).text_at("request.deadline") == "2027-03-11"
  })
}

// ISO 8601 has three ways to write a day, and each may leave out its separators.
test "a delivery means the same in every form that ISO 8601 allows, and needs a time of day" {
  // Sunday 2026-03-08, on which New York's clocks went from 02:00 to 03:00
  (date, colon) = each(
    ("2026-03-08", ":"),
    ("2026-W10-7", ":"),
    ("2026-067", ":"),
    ("20260308", ""),
    ("2026W107", ""),
    ("2026067", ""),
  )

  hour = each(0, 2, 17)
  (rest, past_hour) = each(("", 0s), (":30", 30m), (":30:15", 30m + 15s), (":30:15.5", 30m + 15.5s))
  (offset, ahead) = each(("Z", 0s), ("-05", -5h), ("+05:45", 5h + 45m))

  new_york = zone_named("America/New_York")
  typed = "{date}T{hour.zero_pad(2)}{rest.replace(":", colon)}"
  clock = (time.parse("2026-03-08T00:00:00Z") else panic("that's a time")) + 1h * hour + past_hour
  expect read_delivery(typed, new_york) is some((:on_agency_clock(local), _))
    and local.date.at(local.time) == clock
  expect read_delivery(typed + offset.replace(":", colon), new_york)
    == some((Delivery.at_moment(clock - ahead), clock - ahead))
  expect read_delivery(date, new_york) is none and read_delivery(date + offset, new_york) is none
}

test "anyone can follow up a pending request, which keeps its status and its countdown" {
  with_desk(scene: desk => {
    Desk { ann, bob, a, b, .. } = desk
    called = call_agency(ann, b, note: "Left a <message>")
    expect called.text_at("request.status") == "filed"
    expect called.json_at("request.is_overdue") == "true"
    expect deadline_and_days(ann, b) == ("2026-12-14", -18)
    expect ["event", "by", "note"].map(field => called.text_at("history.0.{field}"))
      == ["followed_up", "ann@example.com", "Left a <message>"]
    expect not called.contains("promised_on")
    expect page_of(bob, b).contains("Followed up<small>Left a &lt;message&gt;")

    expect call_agency(bob, a, "2027-01-29").text_at("history.0.promised_on") == "2027-01-29"
    expect deadline_and_days(ann, a) == ("2027-01-12", 3)
    expect page_of(ann, a).contains("The agency promised to answer by Fri 29 Jan 2027.")
    expect ann.post("{a}/follow-up", `{}`).int_at("history.size") == 2
    expect call_agency(anonymous(), a).status() == 401

    _ = ann.post("{b}/{each("answer", "withdraw")}", `{}`)
    for promised_on in ["", "2027-01-08", "2020-01-01"] {
      refused = call_agency(ann, b, promised_on)
      expect refused.status() == 409 and refused.text_at("error") == "closed"
    }
  })
}

test "a promise is from today through 365 days ahead, on the agency's clock" {
  // It's already Friday in Guam.
  (time_zone, accepted, refused) = each(
    ("America/New_York", ["2027-01-07", "2028-01-07"], ["2027-01-06", "2028-01-08", "2027-02-30"]),
    ("Pacific/Guam", ["2027-01-08", "2028-01-08"], ["2027-01-07", "2028-01-09", "9999-12-31"]),
  )

  with_desk(TestAgency { ..clerk_in_january, time_zone }, desk => {
    for date in refused {
      reply = call_agency(desk.ann, desk.b, date)
      expect reply.status() == 400 and reply.text_at("field") == "promised_on"
    }

    expect desk.ann.get(desk.b).int_at("history.size") == 0
    for date in accepted { expect call_agency(desk.ann, desk.b, date).status() == 200 }
  })
}

test "of two people who record the 200th follow-up at once, only one does" {
  with_desk(scene: desk => {
    for _ in 0..199 { expect call_agency(desk.ann, desk.b).status() == 200 }
    people = [desk.ann, desk.bob]
    replies = tasks.map_index(2, i => call_agency(people[i], desk.b))
    expect replies.map(reply => reply.status()).sorted() == [200, 409]
    expect replies.any(reply => reply.contains(`"error":"too_many_follow_ups"`))
    expect desk.ann.post("{desk.b}/extend", `{"days":1}`).status() == 200
    expect desk.ann.post("{desk.b}/answer", `{}`).int_at("history.size") == 202
    expect call_agency(desk.ann, desk.b).text_at("error") == "closed"
  })
}

fn dates_of(reply: scenarios.Reply) -> List<Text> {
  fields: List<Text> = ["delivered_at", "received_on", "deadline"]
  fields.map(field => reply.text_at("request.{field}"))
}

test "a corrected time is read on the agency's clock, and gives the day of receipt and deadline" {
  with_desk(scene: desk => {
    path = new_request(desk.ann, desk.clerk, "2027-01-05T17:30")
    expect dates_of(desk.ann.get(path)) == ["2027-01-05T17:30:00", "2027-01-06", "2027-01-13"]

    corrected = correct_time(desk.bob, path, "2027-01-05T22:00Z")
    expect dates_of(corrected) == ["2027-01-05T17:00:00", "2027-01-05", "2027-01-12"]
    expect corrected.status() == 200 and corrected.body == desk.ann.get(path).body

    // A closed request keeps the corrected dates.
    expect dates_of(desk.ann.post("{path}/answer", `{}`)) == dates_of(corrected)
  })
}

test "a corrected request keeps its reporter, status, extensions and follow-ups" {
  with_desk(scene: desk => {
    Desk { ann, bob, a, .. } = desk
    _ = ann.post("{a}/acknowledge", `{}`)
    _ = ann.post("{a}/extend", `{"days":10}`)
    _ = call_agency(ann, a, "2027-01-29")
    expect deadline_and_days(ann, a) == ("2027-01-27", 13)

    corrected = correct_time(bob, a, "2027-01-02T10:00")
    expect deadline_and_days(ann, a) == ("2027-01-26", 12)
    expect ["received_on", "status", "chase_on", "reporter"].map(
      it => corrected.text_at("request.{it}")
    ) == ["2027-01-04", "acknowledged", "2027-02-01", "ann@example.com"]
    expect List.filled_by(
      corrected.int_at("history.size"),
      i => corrected.text_at("history.{i}.event"),
    ) == ["acknowledged", "extended", "followed_up", "delivery_corrected"]
  })
}

test "a corrected request keeps the closing time and days that it had" {
  (correct_pending, received_on, deadline) =
    each((false, "2027-01-05", "2027-01-12"), (true, "2027-01-06", "2027-01-21"))
  with_desk(scene: desk => {
    path = new_request(desk.ann, desk.clerk, "2027-01-06T10:00")
    edited = TestAgency { ..clerk_in_january, days_to_answer: 10, closes_at: "12:00" }
    expect edit_agency(
      desk.chief,
      desk.clerk,
      1,
      edited,
      record_extensions: true,
      correct_pending: correct_pending,
    ).status() == 200
    expect dates_of(correct_time(desk.ann, path, "2027-01-05T16:00"))
      == ["2027-01-05T16:00:00", received_on, deadline]
  })
}

test "a correction needs a time that's past, a sign-in and a pending request" {
  with_desk(scene: desk => {
    Desk { ann, a, .. } = desk
    shown = ann.get(a).body
    for body in [
      `{}`,
      `{"delivered_at":null}`,
      `{"delivered_at":""}`,
      `{"delivered_at":"2027-01-04"}`,
      `{"delivered_at":"1969-12-01T10:00"}`,
      `{"delivered_at":"2027-01-07T12:30"}`,
    ] {
      refused = ann.post("{a}/correct-delivery", body)
      expect refused.status() == 400 and refused.text_at("field") == "delivered_at"
      expect_plain(refused.text_at("message"))
    }

    expect correct_time(anonymous(), a, "2027-01-04T10:00").status() == 401
    expect correct_time(ann, "/api/requests/nothing", "2027-01-04T10:00").status() == 404
    expect ann.get(a).body == shown

    closed = ann.post("{a}/{each("answer", "withdraw")}", `{}`).body
    for delivered_at in ["2027-01-04T10:00", "2027-01-06T10:00", "1969-12-01T10:00"] {
      refused = correct_time(ann, a, delivered_at)
      expect refused.status() == 409 and refused.text_at("error") == "closed"
    }

    expect ann.get(a).body == closed
  })
}

test "a correction to a later time is refused just when it would add days left" {
  (entered, latest_allowed, too_late) = each(
    ("2027-01-05T10:00", "2027-01-05T17:00", "2027-01-05T17:01"),
    ("2027-01-01T18:00", "2027-01-04T17:00", "2027-01-07T09:00"),   // over a weekend
    ("2026-12-07T10:00", "2026-12-07T22:00Z", "2026-12-08T10:00"),  // overdue either way
  )

  with_desk(scene: desk => {
    path = new_request(desk.ann, desk.clerk, entered)
    _ = desk.ann.post("{path}/extend", `{"days":2}`)
    (shown, countdown) = (desk.ann.get(path).body, deadline_and_days(desk.ann, path))
    refused = correct_time(desk.chief, path, too_late)
    expect refused.status() == 409 and refused.text_at("error") == "adds_days"
    expect desk.ann.get(path).body == shown

    expect correct_time(desk.ann, path, latest_allowed).status() == 200
    expect deadline_and_days(desk.ann, path) == countdown

    // Nor can a correction be undone, if that would give days back.
    expect correct_time(desk.ann, path, "2026-12-01T10:00").status() == 200
    expect correct_time(desk.ann, path, entered).text_at("error") == "adds_days"
  })
}

test "of two people who make the 20th correction at once, only one does" {
  with_desk(scene: desk => {
    for _ in 0..19 {
      expect correct_time(desk.ann, desk.a, "2027-01-05T10:00").status() == 200
    }

    people = [desk.ann, desk.bob]
    replies = tasks.map_index(2, i => correct_time(people[i], desk.a, "2027-01-04T10:00"))
    expect replies.map(reply => reply.status()).sorted() == [200, 409]
    expect replies.any(reply => reply.contains(`"error":"too_many_corrections"`))
    expect desk.ann.post("{desk.a}/answer", `{}`).int_at("history.size") == 21
    expect correct_time(desk.ann, desk.a, "2027-01-04T10:00").text_at("error") == "closed"
  })
}

test "a request's limit is refused after a time that isn't valid, and before a date's other checks" {
  with_desk(scene: desk => {
    Desk { ann, a, .. } = desk
    for _ in 0..200 { expect call_agency(ann, a).status() == 200 }
    past_promise = call_agency(ann, a, "2027-01-06")
    expect past_promise.status() == 409 and past_promise.text_at("error") == "too_many_follow_ups"

    for _ in 0..20 {
      expect correct_time(ann, a, "2027-01-05T10:00").status() == 200
    }

    later = correct_time(ann, a, "2027-01-06T10:00")
    expect later.status() == 409 and later.text_at("error") == "too_many_corrections"
    future = correct_time(ann, a, "2099-01-01T10:00")
    expect future.status() == 400 and future.text_at("field") == "delivered_at"
  })
}
