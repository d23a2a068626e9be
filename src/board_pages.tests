import server/scenarios { anonymous }
import ./newsroom { TestAgency, enter, log_in, new_agency, set_clock, with_server }

with scenarios

test "the board shows each countdown, and escapes what people wrote" {
  with_server(() => {
    chief = log_in("chief")
    expect chief.get("/").contains("No requests are pending")
    _ = enter(chief, new_agency(chief, TestAgency { name: "<i>Clerk" }), subject: "<b>Contracts")

    board = chief.get("/").body
    expect board.contains("5 working days left") and board.contains("Mon 8 Mar 2027")
    expect board.contains("&lt;b&gt;Contracts")
      and not board.contains("<b>")
      and not board.contains("<i>")

    set_clock("2027-03-08T23:59:00-05:00")
    expect chief.get("/").contains("Due today") and not chief.get("/").contains("overdue")
    set_clock("2027-03-09T00:00:00-05:00")
    expect chief.get("/").contains("Overdue by 1 working day")
  })
}

test "a stranger is asked to sign in, and sees no request" {
  with_server(() => {
    chief = log_in("chief")
    _ = enter(chief, new_agency(chief))
    expect chief.post("/api/logout", `{}`).status() == 204
    for stranger in [anonymous(), chief] {
      page = stranger.get("/")
      expect page.status() == 401 and page.contains("/api/login") and not page.contains("Contracts")
      for path in ["/app.js", "/style.css", "/password"] {
        expect stranger.get(path).status() == 200
      }
    }
  })
}
