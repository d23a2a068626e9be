// Helpers for the tests that run the real server on a simulated network, disk and clock. Each such
// scene starts on Monday 2027-03-01, just after 09:00 UTC.
import json
import time
import server/scenarios { Reply, TestClient, anonymous, as_user }
import ./main

pub fn with_server(scene: fn()) {
  settings = ["CHIEF_EMAIL=chief@example.com", "CHIEF_PASSWORD=chief password"]
  scenarios.run(main.main, settings: settings, scene)
}

pub fn try_log_in(name: Str, password: Str) -> Reply {
  body = json.object().put("email", "{name}@example.com").put("password", password)
  anonymous().post("/api/login", body.finish())
}

pub fn log_in(name: Str) -> TestClient {
  as_user(name).with_login(try_log_in(name, "{name} password"))
}

pub data TestAgency {
  name: Text = "City Clerk",
  time_zone: Text = "America/New_York",
  closes_at: Text = "17:00",
  days_to_answer: Int = 5,
  holidays: List<Text> = [],
}

pub TestAgency is json.Json

pub fn add_agency(editor: TestClient, agency: TestAgency = TestAgency {}) -> Reply {
  editor.post("/api/agencies", json.encode(agency))
}

pub fn edit_agency(
  editor: TestClient,
  id: Str,
  version: Int,
  agency: TestAgency,
  record_extensions: Bool = false,
) -> Reply {
  more = json.object().put("version", version).put("record_extensions", record_extensions).finish()
  editor.put(
    "/api/agencies/{id}",
    "{json.encode(agency).trim_suffix("}")},{more.trim_prefix("\{")}",
  )
}

pub fn new_agency(editor: TestClient, agency: TestAgency = TestAgency {}) -> Text {
  add_agency(editor, agency).text_at("id")
}

// An empty `delivered_at` means now.
pub fn enter(
  reporter: TestClient,
  agency_id: Str,
  delivered_at: Str = "",
  subject: Str = "Contracts",
) -> Reply {
  body = json.object().put("agency_id", agency_id).put("subject", subject).put("method", "email")
  timed = if delivered_at.is_empty() { body } else { body.put("delivered_at", delivered_at) }
  reporter.post("/api/requests", timed.finish())
}

// Enters a request, and returns its path in the API.
pub fn new_request(reporter: TestClient, agency_id: Str, delivered_at: Str = "") -> Text {
  "/api/requests/{enter(reporter, agency_id, delivered_at).text_at("request.id")}"
}

// Sets the server's clock, which passes weeks much faster than waiting does.
pub fn set_clock(to: Str) {
  moment = time.parse(to) else panic("that's a time")
  scenarios.move_clock(moment - Moment.from_ms(scenarios.checkpoint().at))
}
