import server/scenarios { anonymous, kill, start }
import ./newsroom { TestAgency, add_agency, log_in, with_server }

with scenarios

test "an editor adds an agency, whose name stays taken after a crash" {
  with_server(() => {
    chief = log_in("chief")
    holidays: List<Text> = ["2027-07-05", "2027-05-31", "2027-07-05"]
    added = add_agency(chief, TestAgency { holidays })
    expect added.status() == 201
    expect added.json_at("holidays") == `["2027-05-31","2027-07-05"]`

    kill()
    start([])
    expect add_agency(chief, TestAgency { name: "city clerk" }).status() == 409
    expect add_agency(anonymous(), TestAgency { name: "Police" }).status() == 401
  })
}

test "an agency with a bad field is refused" {
  with_server(() => {
    chief = log_in("chief")
    for (field, agency) in [
      ("name", TestAgency { name: " " }),
      ("time_zone", TestAgency { time_zone: "Mars/Olympus" }),
      ("closes_at", TestAgency { closes_at: "25:00" }),
      ("days_to_answer", TestAgency { days_to_answer: 0 }),
      ("holidays[0]", TestAgency { holidays: ["2027-02-29"] }),
    ] {
      refused = add_agency(chief, agency)
      expect refused.status() == 400 and refused.text_at("field") == field
    }
  })
}
