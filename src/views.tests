// The chase day and corrected deliveries, as the API, the export and a request's page show them.
import csv
import tasks
import server/scenarios { TestClient, kill, start }
import ./newsroom {
  Desk, TestAgency, call_agency, correct_time, deadline_and_days, edit_agency, page_of, set_clock,
  with_desk,
}

with scenarios

fn chase_of(client: TestClient, path: Str) -> (Text, Bool) {
  shown = client.get(path)
  (shown.text_at("request.chase_on"), shown.json_at("request.needs_chasing") == "true")
}

// The last three cells of each row.
fn exported(desk: Desk) -> List<Text> {
  csv.rows(desk.chief.get("/api/requests.csv").body, ',').map(row => row[10..].join("|"))
}

test "a request needs chasing from the first working day after its deadline" {
  with_desk(scene: desk => {
    Desk { ann, a, b, .. } = desk
    expect chase_of(ann, a) == ("2027-01-13", false) and chase_of(ann, b) == ("2026-12-15", true)
    expect not ann.get(b).contains("last_followed_up_on") and not ann.get(b).contains("promised_on")
    expect page_of(ann, a).contains("<th>Chase on</th><td>Wed 13 Jan 2027")
    expect page_of(ann, a).contains("<th>Last followed up</th><td>never")
    expect not page_of(ann, a).contains("<th>Promised by")

    set_clock("2027-01-13T04:59:58Z")
    expect chase_of(ann, a) == ("2027-01-13", false)
    for at in ["2027-01-13T05:00:00Z", "2027-01-28T12:00:00Z"] {
      set_clock(at)
      expect chase_of(ann, a) == ("2027-01-13", true)
    }
  })
}

test "a follow-up puts the chase day five working days ahead, by the agency's present calendar" {
  with_desk(scene: desk => {
    Desk { chief, ann, clerk, b, .. } = desk
    expect call_agency(ann, b, note: "Rang").text_at("request.last_followed_up_on") == "2027-01-07"
    expect chase_of(ann, b) == ("2027-01-14", false)
    expect exported(desk)
      == ["Last followed up|Promised by|Chase on", "2027-01-07||2027-01-14", "||2027-01-13"]

    edited = TestAgency { holidays: ["2027-01-12", "2027-01-18"] }
    expect edit_agency(chief, clerk, 1, edited).status() == 200
    expect chase_of(ann, b) == ("2027-01-15", false) and ann.get(b).int_at("history.size") == 1

    // It was already Friday in Guam.
    expect edit_agency(chief, clerk, 2, TestAgency { ..edited, time_zone: "Pacific/Guam" }).status()
      == 200
    expect ann.get(b).text_at("request.last_followed_up_on") == "2027-01-08"
    expect chase_of(ann, b) == ("2027-01-19", false) and ann.get(b).int_at("history.size") == 1
  })
}

test "a promise stands until a later follow-up gives another, even an earlier one" {
  with_desk(scene: desk => {
    Desk { ann, b, .. } = desk
    for (given, promised_on, chase_on) in [
      ("2027-01-15", "2027-01-15", "2027-01-19"),
      ("", "2027-01-15", "2027-01-19"),
      ("2027-01-08", "2027-01-08", "2027-01-11"),
    ] {
      expect call_agency(ann, b, given).text_at("request.promised_on") == promised_on
      expect chase_of(ann, b) == (chase_on, false)
    }

    shown = ann.get(b)
    expect shown.int_at("history.size") == 3
      and exported(desk)[1] == "2027-01-07|2027-01-08|2027-01-11"
    expect page_of(ann, b).contains("<th>Last followed up</th><td>Thu 7 Jan 2027")
    expect page_of(ann, b).contains("<th>Promised by</th><td>Fri 8 Jan 2027")
    kill()
    start([])
    expect ann.get(b).body == shown.body

    // A broken promise is still shown, but no longer sets the day.
    set_clock("2027-01-11T12:00:00Z")
    expect call_agency(ann, b).text_at("request.promised_on") == "2027-01-08"
    expect chase_of(ann, b) == ("2027-01-19", false)
  })
}

test "a promise can put off the chase day, but not bring it before the deadline has passed" {
  (promised_on, chase_on) = each(("2027-01-29", "2027-02-01"), ("2027-01-08", "2027-01-13"))
  with_desk(scene: desk => {
    _ = call_agency(desk.ann, desk.a, promised_on)
    expect chase_of(desk.ann, desk.a) == (chase_on, false)
    set_clock("2027-01-13T05:00:00Z")
    expect deadline_and_days(desk.ann, desk.a) == ("2027-01-12", -1)
    expect desk.ann.get(desk.a).json_at("request.is_overdue") == "true"
  })
}

test "an extension moves the chase day, and a closed request has none" {
  with_desk(scene: desk => {
    Desk { ann, b, .. } = desk
    _ = ann.post("{b}/extend", `{"days":25}`)
    expect deadline_and_days(ann, b) == ("2027-01-19", 7)
      and chase_of(ann, b) == ("2027-01-20", false)

    _ = call_agency(ann, b, "2027-01-08")
    _ = ann.post("{b}/{each("answer", "withdraw")}", `{}`)
    set_clock("2027-02-01T12:00:00Z")
    closed = ann.get(b)
    expect closed.json_at("request.needs_chasing") == "false"
    expect not ["chase_on", "followed_up_on", "promised_on"].any(
      it => closed.json_at("request").contains(it)
    )
    expect not page_of(ann, b).contains("Chase on")
  })
}

// Each correction's author, and its two times.
fn corrections_of(client: TestClient, path: Str) -> List<Text> {
  shown = client.get(path)
  var found = List<Text>()
  for i in 0..shown.int_at("history.size") {
    is_correction = shown.text_at("history.{i}.event") == "delivery_corrected"
    expect shown.json_at("history.{i}").contains("delivered_at") == is_correction
    if not is_correction { continue }

    fields: List<Text> = ["by", "delivered_at.before", "delivered_at.after"]
    found.push(fields.map(field => shown.text_at("history.{i}.{field}")).join(" "))
  }

  found
}

test "the history shows every delivery time that a request has had, and who changed it" {
  with_desk(scene: desk => {
    Desk { chief, ann, bob, a, .. } = desk
    expect correct_time(bob, a, "2027-01-04T14:30Z", "By <fax>").text_at("history.0.note")
      == "By <fax>"
    _ = ann.post("{a}/acknowledge", `{}`)
    _ = correct_time(ann, a, "2027-01-04T11:00:30")
    _ = correct_time(chief, a, "2027-01-04T11:00:30")
    expect corrections_of(ann, a) == [
      "bob@example.com 2027-01-05T10:00:00 2027-01-04T09:30:00",
      "ann@example.com 2027-01-04T09:30:00 2027-01-04T11:00:30",
      "chief@example.com 2027-01-04T11:00:30 2027-01-04T11:00:30",
    ]

    for words in [
      "<th>Delivered</th><td>Mon 4 Jan 2027 at 11:00:30, by email",
      "The delivery time was corrected from Tue 5 Jan 2027 at 10:00 to Mon 4 Jan 2027 at 09:30.<small>By &lt;fax&gt;</small></td><td>bob@example.com",
      "from Mon 4 Jan 2027 at 09:30 to Mon 4 Jan 2027 at 11:00:30.",
    ] {
      expect page_of(ann, a).contains(words)
    }
  })
}

test "a corrected zone reads a correction's times as it does any delivery, until the request closes" {
  with_desk(scene: desk => {
    Desk { chief, ann, clerk, a, .. } = desk
    _ = correct_time(ann, a, "2027-01-04T15:00Z")
    expect edit_agency(chief, clerk, 1, TestAgency { time_zone: "America/Chicago" }).status() == 200
    expect ann.get(a).text_at("request.delivered_at") == "2027-01-04T09:00:00"
    expect corrections_of(ann, a) == ["ann@example.com 2027-01-05T10:00:00 2027-01-04T09:00:00"]

    closed = ann.post("{a}/answer", `{}`).body
    expect edit_agency(chief, clerk, 2, TestAgency { time_zone: "America/Denver" }).status() == 200
    expect ann.get(a).body == closed
  })
}

test "corrections that are made at once each follow on from the one before" {
  with_desk(scene: desk => {
    people = [desk.ann, desk.bob, desk.chief]
    statuses = simulate(
      only: [],
      () => tasks.map_index(3, i => correct_time(people[i], desk.a, "2027-01-04T1{i}:00").status()),
    )
    expect statuses == [200, 200, 200]

    shown = desk.ann.get(desk.a)
    befores = List.filled_by(3, i => shown.text_at("history.{i}.delivered_at.before"))
    afters = List.filled_by(3, i => shown.text_at("history.{i}.delivered_at.after"))
    expect befores + [shown.text_at("request.delivered_at")]
      == [Text("2027-01-05T10:00:00")] + afters
    expect afters.sorted() == ["2027-01-04T10:00:00", "2027-01-04T11:00:00", "2027-01-04T12:00:00"]
  })
}
