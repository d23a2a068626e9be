import server/scenarios { anonymous }
import ./newsroom {
  Desk, call_agency, board_of, with_desk, TestAgency, enter, log_in, new_agency, new_request,
  set_clock, with_server,
}

with scenarios

test "the board shows each countdown, and escapes what people wrote" {
  with_server(() => {
    chief = log_in("chief")
    expect chief.get("/").contains("No requests are pending")
    _ = enter(chief, new_agency(chief, TestAgency { name: "<i>Clerk" }), subject: "<b>Contracts")

    board = chief.get("/").body
    expect board.contains("5 working days left") and board.contains("Mon 8 Mar 2027")
    expect board.contains("&lt;b&gt;Contracts")
      and not board.contains("<b>")
      and not board.contains("<i>")

    set_clock("2027-03-08T23:59:00-05:00")
    expect chief.get("/").contains("Due today") and not chief.get("/").contains("overdue")
    set_clock("2027-03-09T00:00:00-05:00")
    expect chief.get("/").contains("Overdue by 1 working day")
  })
}

test "a stranger is asked to sign in, and sees no request" {
  with_server(() => {
    chief = log_in("chief")
    _ = enter(chief, new_agency(chief))
    expect chief.post("/api/logout", `{}`).status() == 204
    for stranger in [anonymous(), chief] {
      page = stranger.get("/")
      expect page.status() == 401 and page.contains("/api/login") and not page.contains("Contracts")
      for path in ["/app.js", "/style.css", "/password"] {
        expect stranger.get(path).status() == 200
      }
    }
  })
}

test "a request's page shows its history, and offers what can still be recorded" {
  with_server(() => {
    chief = log_in("chief")
    api = new_request(chief, new_agency(chief), "2027-02-26T17:30")
    path = api.trim_prefix("/api")
    expect chief.get(path).contains("Fri 26 Feb 2027 at 17:30, by email")
    for verb in ["acknowledge", "follow-up", "extend", "answer", "withdraw", "correct-delivery"] {
      expect chief.get(path).contains(`action="` + "{api}/{verb}")
    }

    _ = chief.post("{api}/extend", `{"days":3,"note":"Many records"}`)
    expect chief.get(path).contains("Extended by 3 working days<small>Many records")
    expect chief.get(path).contains("8 working days left")

    _ = chief.post("{api}/answer", `{}`)
    expect chief.get(path).contains("Answered") and not chief.get(path).contains("{api}/extend")
    expect not chief.get(path).contains("{api}/correct-delivery")
    expect anonymous().get(path).status() == 401
  })
}

test "a row changes section as it's followed up or extended, and at the agency's midnight" {
  with_desk(scene: desk => {
    Desk { ann, a, b, .. } = desk
    expect board_of(ann) == [[b], [a], []]
    _ = call_agency(ann, b)
    expect board_of(ann) == [[], [a], [b]]

    live = ann.stream("/api/changes")
    expect live.read_for(2s).size == 1
    set_clock("2027-01-13T05:00:00Z", early_by: 10s)
    _ = live.read_for(3s)  // Days have passed.
    expect live.read_for(5s).size == 0 and board_of(ann) == [[], [a], [b]]
    expect live.read_for(4s).size == 1 and board_of(ann) == [[a], [], [b]]

    _ = call_agency(desk.bob, a, "2027-01-29")
    expect live.read_for(2s).size == 1 and board_of(ann) == [[], [], [b, a]]
    _ = ann.post("{b}/extend", `{"days":25}`)
    expect board_of(ann) == [[], [b], [a]]
    _ = ann.post("{b}/answer", `{}`)
    expect board_of(ann) == [[], [], [a]]
  })
}

test "overdue rows go by their chase day, while ties and the API's list keep the most urgent first" {
  with_desk(scene: desk => {
    Desk { ann, clerk, a, b, .. } = desk
    (oldest, newer) =
      (new_request(ann, clerk, "2026-11-02T10:00"), new_request(ann, clerk, "2026-12-21T10:00"))
    (last, urgent) = (new_request(ann, clerk), new_request(ann, clerk, "2027-01-04T10:00"))
    for (path, promised_on) in [
      (oldest, "2027-01-08"),
      (newer, "2027-01-07"),
      (b, "2027-01-09"),
      (urgent, "2027-06-01"),
    ] {
      _ = call_agency(ann, path, promised_on)
    }

    expect board_of(ann) == [[], [urgent, a, last], [newer, oldest, b]]
    set_clock("2027-01-11T12:00:00Z")
    expect board_of(ann) == [[newer, oldest, b], [urgent, a, last], []]
    list = ann.get("/api/requests")
    expect List.filled_by(6, i => "/api/requests/{list.text_at("requests.{i}.id")}")
      == [oldest, b, newer, urgent, a, last]
  })
}

test "an overdue row keeps its count, and shows its chase day, last follow-up and promise" {
  with_desk(scene: desk => {
    Desk { ann, a, b, .. } = desk
    expect ann.get("/")
      .contains("<div>Chase on: Tue 15 Dec 2026</div><div>Last followed up: never</div></td>")

    for path in [a, b] { _ = call_agency(ann, path, "2027-01-15") }
    page = ann.get("/").body
    (above, waiting) = page.cut_text("<h2>Waiting")
    expect not above.contains("Chase on")
    for words in [
      "Overdue by 18 working days",
      "<td>Mon 14 Dec 2026",
      "Chase on: Tue 19 Jan 2027",
      "Last followed up: Thu 7 Jan 2027",
      "Promised by: Fri 15 Jan 2027",
    ] {
      expect (waiting else "").contains(words)
    }
  })
}

test "Mine shows only the requests that the viewer entered, whoever follows them up" {
  with_desk(scene: desk => {
    Desk { chief, ann, bob, a, b, .. } = desk
    _ = call_agency(ann, b)
    expect board_of(ann, "/?mine=true") == [[], [a], []]
    expect board_of(bob, "/?mine=true") == [[], [], [b]]
    expect board_of(ann, "/?mine=false") == [[], [a], [b]]
    expect ann.get("/?mine=true").body.contains(`aria-current="true">Mine<`)
    expect ann.get("/").body.contains(`<a href="/?mine=true">Mine<`)
    expect chief.get("/?mine=true").contains("None of your requests are pending")
    expect anonymous().get("/?mine=true").status() == 401

    mine = ann.get("/api/requests?mine=true")
    expect mine.int_at("requests.size") == 1
      and mine.json_at("requests.0") == ann.get(a).json_at("request")
    expect chief.get("/api/requests?mine=true").int_at("requests.size") == 0
    expect ann.get("/api/requests?mine=false").int_at("requests.size") == 2
  })
}
