import server/scenarios { anonymous }
import ./newsroom { TestAgency, enter, log_in, new_agency, new_request, set_clock, with_server }

with scenarios

test "the board shows each countdown, and escapes what people wrote" {
  with_server(() => {
    chief = log_in("chief")
    expect chief.get("/").contains("No requests are pending")
    _ = enter(chief, new_agency(chief, TestAgency { name: "<i>Clerk" }), subject: "<b>Contracts")

    board = chief.get("/").body
    expect board.contains("5 working days left") and board.contains("Mon 8 Mar 2027")
    expect board.contains("&lt;b&gt;Contracts")
      and not board.contains("<b>")
      and not board.contains("<i>")

    set_clock("2027-03-08T23:59:00-05:00")
    expect chief.get("/").contains("Due today") and not chief.get("/").contains("overdue")
    set_clock("2027-03-09T00:00:00-05:00")
    expect chief.get("/").contains("Overdue by 1 working day")
  })
}

test "a stranger is asked to sign in, and sees no request" {
  with_server(() => {
    chief = log_in("chief")
    _ = enter(chief, new_agency(chief))
    expect chief.post("/api/logout", `{}`).status() == 204
    for stranger in [anonymous(), chief] {
      page = stranger.get("/")
      expect page.status() == 401 and page.contains("/api/login") and not page.contains("Contracts")
      for path in ["/app.js", "/style.css", "/password"] {
        expect stranger.get(path).status() == 200
      }
    }
  })
}

test "a request's page shows its history, and offers what can still be recorded" {
  with_server(() => {
    chief = log_in("chief")
    api = new_request(chief, new_agency(chief), "2027-02-26T17:30")
    path = api.trim_prefix("/api")
    expect chief.get(path).contains("Fri 26 Feb 2027 at 17:30, by email")
    for verb in ["acknowledge", "follow-up", "extend", "answer", "withdraw"] {
      expect chief.get(path).contains(`action="` + "{api}/{verb}")
    }

    _ = chief.post("{api}/extend", `{"days":3,"note":"Many records"}`)
    expect chief.get(path).contains("Extended by 3 working days<small>Many records")
    expect chief.get(path).contains("8 working days left")

    _ = chief.post("{api}/answer", `{}`)
    expect chief.get(path).contains("Answered") and not chief.get(path).contains("{api}/extend")
    expect anonymous().get(path).status() == 401
  })
}
