// Helpers for the tests that run the real server on a simulated network, disk and clock. Each such
// scene starts on Monday 2027-03-01, just after 09:00 UTC.
import json
import time
import server/scenarios { Reply, TestClient, anonymous, as_user }
import ./main

pub fn with_server(scene: fn()) { with_machine(autostart: true, scene) }

pub fn no_service() {}

pub fn with_machine(autostart: Bool, beside: concurrent fn() = no_service, scene: fn()) {
  settings = [
    "CHIEF_EMAIL=chief@example.com",
    "CHIEF_PASSWORD=chief password",
    "MAIL_FROM=board@example.com",
    "SMTP={scenarios.mail_relay_address("smtp")}",
  ]
  scenarios.run(main.main, autostart, settings, beside: beside, scene: scene)
}

pub fn try_log_in(name: Str, password: Str) -> Reply {
  body = json.object().put("email", "{name}@example.com").put("password", password)
  anonymous().post("/api/login", body.finish())
}

pub fn log_in(name: Str) -> TestClient {
  as_user(name).with_login(try_log_in(name, "{name} password"))
}

// Does something that mails this person a link, and returns the link's code.
pub fn mailed_code(name: Str, cause: fn()) -> Text {
  since = scenarios.checkpoint()
  cause()
  expect scenarios.becomes_true(
    20s,
    () => not since.outgoing_calls("MAIL {name}@example.com").is_empty(),
  )
  mail = scenarios.last_as_reply(since.outgoing_calls("MAIL {name}@example.com"))
  (mail.body.cut_text("http://localhost:8090/password#").1 else panic("the mail has a link")).trim()
}

pub fn set_password(code: Str, password: Str) -> Reply {
  anonymous()
    .post("/api/password", json.object().put("code", code).put("password", password).finish())
}

pub fn invite(editor: TestClient, name: Str, role: Str) -> Reply {
  editor.post(
    "/api/people",
    json.object().put("email", "{name}@example.com").put("role", role).finish(),
  )
}

pub fn invitation_code(editor: TestClient, name: Str, role: Str = "reporter") -> Text {
  mailed_code(name, () => { expect invite(editor, name, role).status() == 201 })
}

pub fn ask_for_link(name: Str) -> Reply {
  anonymous().post("/api/forgot", json.object().put("email", "{name}@example.com").finish())
}

// Invites someone, who chooses a password and signs in.
pub fn hire(editor: TestClient, name: Str, role: Str = "reporter") -> TestClient {
  code = invitation_code(editor, name, role)
  expect set_password(code, "{name} password").status() == 204
  log_in(name)
}

pub fn person_path(editor: TestClient, name: Str) -> Text {
  list = editor.get("/api/people")
  for i in 0..list.int_at("people.size") {
    if list.text_at("people.{i}.email") == "{name}@example.com" {
      return "/api/people/{list.text_at("people.{i}.id")}"
    }
  }

  panic("that person was invited")
}

pub const no_access = `{"role":"reporter","has_access":false}`

pub fn set_access(editor: TestClient, name: Str, role: Str, has_access: Bool) {
  body = json.object().put("role", role).put("has_access", has_access).finish()
  expect editor.put(person_path(editor, name), body).status() == 200
}

// Each person's name and role, in brackets if they're shut out.
pub fn roster(editor: TestClient) -> List<Text> {
  list = editor.get("/api/people")
  List.filled_by(list.int_at("people.size"), i => {
    name = list.text_at("people.{i}.email").replace("@example.com", "")
    person = "{name} {list.text_at("people.{i}.role")}"
    if list.json_at("people.{i}.has_access") == "true" { person } else { "({person})" }
  })
}

pub data TestAgency {
  name: Text = "City Clerk",
  time_zone: Text = "America/New_York",
  closes_at: Text = "17:00",
  days_to_answer: Int = 5,
  holidays: List<Text> = [],
}

pub TestAgency is json.Json

pub fn add_agency(editor: TestClient, agency: TestAgency = TestAgency {}) -> Reply {
  editor.post("/api/agencies", json.encode(agency))
}

pub fn edit_agency(
  editor: TestClient,
  id: Str,
  version: Int,
  agency: TestAgency,
  record_extensions: Bool = false,
  correct_pending: Bool = false,
) -> Reply {
  usual = json.object().put("version", version).put("record_extensions", record_extensions)
  more = (if correct_pending { usual.put("correct_pending", true) } else { usual }).finish()
  editor.put(
    "/api/agencies/{id}",
    "{json.encode(agency).trim_suffix("}")},{more.trim_prefix("\{")}",
  )
}

pub fn new_agency(editor: TestClient, agency: TestAgency = TestAgency {}) -> Text {
  add_agency(editor, agency).text_at("id")
}

// An empty `delivered_at` means now.
pub fn enter(
  reporter: TestClient,
  agency_id: Str,
  delivered_at: Str = "",
  subject: Str = "Contracts",
) -> Reply {
  body = json.object().put("agency_id", agency_id).put("subject", subject).put("method", "email")
  timed = if delivered_at.is_empty() { body } else { body.put("delivered_at", delivered_at) }
  reporter.post("/api/requests", timed.finish())
}

// Enters a request, and returns its path in the API.
pub fn new_request(reporter: TestClient, agency_id: Str, delivered_at: Str = "") -> Text {
  "/api/requests/{enter(reporter, agency_id, delivered_at).text_at("request.id")}"
}

// Sets the server's clock, which passes weeks much faster than waiting does.
pub fn set_clock(to: Str, early_by: Duration = 0s) {
  moment = time.parse(to) else panic("that's a time")
  scenarios.move_clock(moment - early_by - Moment.from_ms(scenarios.checkpoint().at))
}

// A Thursday, in New York.
pub const noon_on_7_january = "2027-01-07T12:00:00-05:00"

pub fn page_of(client: TestClient, api_path: Str) -> Text {
  client.get(api_path.trim_prefix("/api")).body
}

// What the API shows of a pending request's countdown.
pub fn deadline_and_days(client: TestClient, path: Str) -> (Text, Int) {
  shown = client.get(path)
  (shown.text_at("request.deadline"), shown.int_at("request.days_left"))
}

// An empty `promised_on` means no promise.
pub fn call_agency(client: TestClient, path: Str, promised_on: Str = "", note: Str = "") -> Reply {
  body = json.object().put("note", note)
  whole = if promised_on.is_empty() { body } else { body.put("promised_on", promised_on) }
  client.post("{path}/follow-up", whole.finish())
}

pub fn correct_time(client: TestClient, path: Str, delivered_at: Str, note: Str = "") -> Reply {
  body = json.object().put("delivered_at", delivered_at).put("note", note)
  client.post("{path}/correct-delivery", body.finish())
}

pub const clerk_in_january = TestAgency { holidays: ["2027-01-18"] }

// A is due on 2027-01-12, and B was due on 2026-12-14.
pub data Desk { chief: TestClient, ann: TestClient, bob: TestClient, clerk: Text, a: Text, b: Text }

// Runs a scene from noon on 7 January, when Ann has just entered request A, and Bob request B.
pub fn with_desk(agency: TestAgency = clerk_in_january, scene: fn(Desk)) {
  with_server(() => {
    set_clock(noon_on_7_january)
    chief = log_in("chief")
    (ann, bob, clerk) = (hire(chief, "ann"), hire(chief, "bob"), new_agency(chief, agency))
    a = new_request(ann, clerk, "2027-01-05T10:00")
    scene(Desk { chief, ann, bob, clerk, a, b: new_request(bob, clerk, "2026-12-07T10:00") })
  })
}

// The API path of each row in each of the board's sections. It checks their titles, counts and
// links.
pub fn board_of(client: TestClient, address: Str = "/") -> List<List<Text>> {
  parts = client.get(address).body.split_text("<section id='").list()
  expect parts.size == 4

  var board = List<List<Text>>()
  for i, title in ["To chase", "Counting down", "Waiting"] {
    (id, section) = (parts[i + 1].cut('\'').0, parts[i + 1])
    links = section.split_text(`<a href="`).list()
    heading = "{title} ({links.size - 1})"
    expect section.contains("<h2>{heading}</h2>")
      and parts[0].contains("<a href='#{id}'>{heading}</a>")
    board.push(links[1..].map(link => "/api{link.cut('"').0}"))
  }

  board
}
