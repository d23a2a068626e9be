// A form shows a refusal's `message`. These tests cause each refusal that a form can meet.
import server/scenarios { Reply, anonymous }
import ./newsroom {
  TestAgency, add_agency, ask_for_link, edit_agency, enter, call_agency, correct_time, hire,
  invitation_code, invite, log_in, new_agency, new_request, no_access, person_path, set_access,
  set_password, try_log_in, with_server,
}

with scenarios

const advice: List<Text> = [
  "ask ", "check ", "choose ", "correct ", "reload ", "shorten ", "tick ", "try again", "withdraw ",
]

// It has to be whole sentences, with no names from the code, and tell the person to do something.
pub fn expect_plain(message: Str) {
  expect message.bytes.first() is some('A'..='Z') and message.ends_with(".")
  expect not ["_", "[", ": "].any(mark => message.contains(mark))
  expect advice.any(verb => message.lower_ascii().contains(verb))
}

fn expect_refusal(reply: Reply, status: Int, code: Str, about: Str) {
  expect reply.status() == status and reply.text_at("error") == code
  expect_plain(reply.text_at("message"))
  expect reply.text_at("message").contains(about)
}

test "each refusal of the forms for accounts says what to do" {
  with_server(() => {
    chief = log_in("chief")
    (eve, _, code) =
      (hire(chief, "eve", "editor"), hire(chief, "ann"), invitation_code(chief, "ed", "editor"))
    set_access(chief, "ann", "reporter", has_access: false)

    expect_refusal(try_log_in("eve", "wrong"), 401, "bad_password", "don't match")
    expect_refusal(try_log_in("ann", "ann password"), 403, "shut_out", "access")
    expect_refusal(set_password(code, "short"), 400, "bad_password", "8 characters")
    expect_refusal(set_password(code, "password123"), 400, "bad_password", "too common")
    expect_refusal(set_password(code, "x".repeat(5_000)), 400, "bad_password", "too long")
    expect_refusal(set_password("wrong", "a new password"), 403, "bad_code", "new link")
    without_code = anonymous().post("/api/password", `{"password":"a new password"}`)
    expect_refusal(without_code, 400, "bad_request", "new link")

    expect_refusal(invite(eve, "ann", "reporter"), 409, "taken", "already has an account")
    expect_refusal(invite(eve, "a b", "reporter"), 400, "bad_name", "email address")
    expect_refusal(invite(eve, "ed", "editor"), 403, "outranked", "Only the chief")
    expect_refusal(eve.put(person_path(eve, "eve"), no_access), 403, "outranked", "Only the chief")
    as_reporter = `{"role":"reporter","has_access":true,"was_role":"reporter","had_access":true}`
    for name in ["ann", "ed"] {
      expect_refusal(eve.put(person_path(eve, name), as_reporter), 409, "stale", "Reload")
    }

    for _ in 0..60 { _ = ask_for_link("nobody") }
    limited = ask_for_link("nobody")
    expect_refusal(limited, 429, "too_many", "Wait")
    expect limited.header("retry-after").to_int() is not none
  })
}

test "each refusal of an agency's form says what to do" {
  with_server(() => {
    chief = log_in("chief")
    clerk = new_agency(chief)
    _ = new_request(chief, clerk)
    for (about, agency) in [
      ("name", TestAgency { name: " " }),
      ("time zone", TestAgency { time_zone: "" }),
      ("closing time", TestAgency { closes_at: "25:00" }),
      ("working days", TestAgency { days_to_answer: 1_001 }),
      ("Holiday number 2", TestAgency { holidays: ["2027-07-05", "Christmas"] }),
      ("1,000 dates", TestAgency { holidays: List.filled(1_001, Text("2027-07-05")) }),
    ] {
      expect_refusal(add_agency(chief, agency), 400, "bad_request", about)
      expect_refusal(edit_agency(chief, clerk, 1, agency), 400, "bad_request", about)
    }

    huge = TestAgency { holidays: List.filled(10_000, Text("2027-07-05")) }
    expect_refusal(add_agency(chief, huge), 413, "too_large", "Shorten")
    expect_refusal(add_agency(chief), 409, "taken", "Another agency")
    expect_refusal(edit_agency(chief, clerk, 7, TestAgency {}), 409, "stale", "Someone else")
    snow_day = TestAgency { holidays: ["2027-03-01"] }
    expect_refusal(edit_agency(chief, clerk, 1, snow_day), 409, "adds_days", "more days")
    expect_refusal(edit_agency(chief, "gone", 1, snow_day), 404, "not_found", "found")
    expect_refusal(add_agency(hire(chief, "ann")), 403, "forbidden", "editor")
  })
}

test "each refusal of a request's forms says what to do" {
  with_server(() => {
    chief = log_in("chief")
    clerk = new_agency(chief)
    expect_refusal(enter(chief, "gone"), 400, "bad_request", "agency")
    expect_refusal(enter(chief, clerk, subject: " "), 400, "bad_request", "records")
    expect_refusal(enter(chief, clerk, "2099-01-01T09:00"), 400, "bad_request", "future")
    expect_refusal(enter(chief, clerk, "12027-01-01T09:00"), 400, "bad_request", "date and a time")

    path = new_request(chief, clerk)
    (extend, acknowledge) = ("{path}/extend", "{path}/acknowledge")
    long_note = "\{\"note\":\"{"x".repeat(1_001)}\"}"
    expect_refusal(chief.post(acknowledge, long_note), 400, "bad_request", "note")
    expect_refusal(chief.post(extend, `{"days":0}`), 400, "bad_request", "working days")
    for _ in 0..2 { _ = chief.post(extend, `{"days":1000}`) }
    expect_refusal(chief.post(extend, `{"days":1000}`), 409, "extended_too_far", "2,500")
    _ = chief.post(acknowledge, `{}`)
    expect_refusal(chief.post(acknowledge, `{}`), 409, "already_acknowledged", "acknowledged")
    expect_refusal(call_agency(chief, path, "2027-02-28"), 400, "bad_request", "365 days")
    expect_refusal(call_agency(chief, path, "2027-02-30"), 400, "bad_request", "promised date")
    for _ in 0..200 { _ = call_agency(chief, path) }
    expect_refusal(call_agency(chief, path), 409, "too_many_follow_ups", "200")
    expect_refusal(
      chief.post("{path}/correct-delivery", `{}`),
      400,
      "bad_request",
      "time of delivery",
    )
    for _ in 0..19 { _ = correct_time(chief, path, "2027-02-25T10:00") }
    expect_refusal(correct_time(chief, path, "2027-02-26T10:00"), 409, "adds_days", "more days")
    _ = correct_time(chief, path, "2027-02-25T10:00")
    expect_refusal(correct_time(chief, path, "2027-02-25T10:00"), 409, "too_many_corrections", "20")
    _ = chief.post("{path}/answer", `{}`)
    expect_refusal(chief.post(extend, `{"days":1}`), 409, "closed", "answered")

    scenarios.set_disk_fault(:full)
    unsaved = enter(chief, clerk)
    expect_refusal(unsaved, 507, "full", "server")
  })
}

test "every route that writes, even one that's added later, refuses a blank form in plain words" {
  with_server(() => {
    chief = log_in("chief")
    for client in [anonymous(), hire(chief, "ann"), chief] {
      for (method, pattern) in scenarios.served_routes() {
        if method == "GET" or (pattern == "/api/logout" and client.get("/").status() == 200) {
          continue
        }

        path = pattern.replace(":id", "1")
        reply = if method == "PUT" { client.put(path, `{}`) } else { client.post(path, `{}`) }
        expect_plain(reply.text_at("message"))
      }
    }
  })
}
