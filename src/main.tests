// These tests find each route by themselves, including any that's added later.
import server/access_test { Customer }
import server/request_search
import server/scenarios
import ./newsroom {
  TestAgency, edit_agency, hire, log_in, mailed_code, new_agency, new_request, no_access,
  person_path, with_server,
}

with scenarios

// Everyone works in the one newsroom, so each "customer" is just some of its people.
fn set_up_desk(name: Str) -> Customer {
  chief = log_in("chief")
  (editor, reporter) = (hire(chief, "{name}.editor", "editor"), hire(chief, name))
  (gone, spare) = (hire(chief, "{name}.gone"), log_in(name))
  agency = TestAgency { name: "{name} office", days_to_answer: 3 }
  agency_id = new_agency(editor, agency)
  _ = edit_agency(editor, agency_id, 1, TestAgency { ..agency, holidays: ["2027-03-02"] })
  _ = reporter.post("{new_request(reporter, agency_id, "2027-02-26T17:30")}/extend", `{"days":1}`)
  _ = editor.put(person_path(editor, name), `{"role":"reporter","has_access":true}`)

  Customer {
    people: [editor, reporter],
    refused: [
      (reporter, "POST PUT /api/agencies/*"),
      (reporter, "/api/people/*"),
      (reporter, "/api/requests.csv"),
    ],
    leavers: [
      (spare, spare.new_request("POST", "/api/logout", "")),
      (gone, editor.new_request("PUT", person_path(editor, "{name}.gone"), no_access)),
    ],
  }
}

test "no route shows the newsroom's data to a stranger, or lets a reporter act as an editor" {
  set_time_limit(5m)
  access_test.run(with_server, set_up_desk, [:shared("/*")])
}

test "no sequence of requests breaks a rule, panics or gets a 500" (seed: request_search.Seed) {
  set_time_limit(5m)
  request_search.run(with_server, seed, set_up_desk)
}
