import server/scenarios { OpenStream, anonymous, wait }
import ./newsroom {
  TestAgency, edit_agency, enter, hire, log_in, new_agency, new_request, set_clock, with_server,
}

with scenarios

test "the board lists the pending requests, with the most urgent first" {
  with_server(() => {
    chief = log_in("chief")
    (clerk, police) =
      (new_agency(chief), new_agency(chief, TestAgency { name: "Police", days_to_answer: 3 }))
    _ = enter(chief, clerk, subject: "Later")
    _ = enter(chief, police, subject: "Sooner")
    _ = enter(chief, clerk, "2027-01-04T09:00", "Overdue")
    _ = chief.post("{new_request(chief, police)}/answer", `{}`)

    board = chief.get("/api/requests")
    expect board.int_at("requests.size") == 3
    expect [0, 1, 2].map(i => board.text_at("requests.{i}.subject"))
      == ["Overdue", "Sooner", "Later"]
  })
}

test "only an editor exports the list, and no cell can run as a formula" {
  with_server(() => {
    chief = log_in("chief")
    ann = hire(chief, "ann")
    _ = enter(ann, new_agency(chief), "2027-02-18T17:30", `=SUM(A1), "all"`)
    expect ann.get("/api/requests.csv").status() == 403

    rows = csv.rows(chief.get("/api/requests.csv").body, ',')
    expect rows.size == 2 and rows[0].size == rows[1].size and rows[0][8] == "Deadline"
    expect rows[1] == [
      "City Clerk",
      `'=SUM(A1), "all"`,
      "ann@example.com",
      "email",
      "2027-02-18T17:30:00",
      "America/New_York",
      "2027-02-19",
      "filed",
      "2027-02-26",
      "-1",
      "",
      "",
      "2027-03-01",
    ]
  })
}

fn events_in(live: OpenStream, span: Duration) -> Int { live.read_for(span).size }

test "everyone who is watching hears of each change" {
  with_server(() => {
    chief = log_in("chief")
    (ann, clerk) = (hire(chief, "ann"), new_agency(chief))
    expect anonymous().stream("/api/changes").response.status() == 401
    watchers = [ann.stream("/api/changes"), chief.stream("/api/changes")]
    expect watchers.all(live => events_in(live, 2s) == 1)

    path = new_request(ann, clerk)
    expect watchers.all(live => events_in(live, 2s) == 1)
    for (verb, body) in [("acknowledge", `{}`), ("extend", `{"days":2}`), ("answer", `{}`)] {
      _ = ann.post("{path}/{verb}", body)
      expect watchers.all(live => events_in(live, 2s) == 1)
    }

    _ = edit_agency(chief, clerk, 1, TestAgency { name: "Mayor" })
    expect watchers.all(live => events_in(live, 2s) == 1)
  })
}

test "each countdown ticks at its own agency's midnight, and watchers hear of it" {
  with_server(() => {
    chief = log_in("chief")
    paths = ["Asia/Kolkata", "America/New_York", "America/Los_Angeles"].map(time_zone => {
      new_request(chief, new_agency(chief, TestAgency { name: time_zone, time_zone }))
    })

    live = chief.stream("/api/changes")
    expect events_in(live, 2s) == 1
    for (midnight, days_left) in [
      ("2027-03-02T00:00:00+05:30", [4, 5, 5]),
      ("2027-03-02T00:00:00-05:00", [4, 4, 5]),
      ("2027-03-02T00:00:00-08:00", [4, 4, 4]),
    ] {
      set_clock(midnight, early_by: 5s)
      expect events_in(live, 4s) == 0
      expect events_in(live, 3s) == 1
      expect paths.map(path => chief.get(path).int_at("request.days_left")) == days_left
    }
  })
}
