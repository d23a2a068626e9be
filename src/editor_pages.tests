import server/scenarios { anonymous }
import ./newsroom { TestAgency, hire, log_in, new_agency, with_server }

with scenarios

test "an agency's form starts with what's saved" {
  with_server(() => {
    chief = log_in("chief")
    id = new_agency(chief, TestAgency { holidays: ["2027-05-31", "2027-07-05"] })
    expect chief.get("/agencies").contains("/agencies/{id}")

    form = chief.get("/agencies/{id}").body
    expect form.count("selected") == 1 and form.contains(`selected="">America/New_York<`)
    expect form.contains(`value="17:00"`) and form.contains("2027-05-31\n2027-07-05</textarea>")
  })
}

test "only editors see these pages" {
  with_server(() => {
    chief = log_in("chief")
    ann = hire(chief, "ann")
    expect chief.get("/people").contains("ann@example.com")
    for path in ["/agencies", "/agencies/{new_agency(chief)}", "/people"] {
      expect [chief, ann, anonymous()].map(client => client.get(path).status()) == [200, 403, 401]
      expect chief.get("/").contains(`href="/people"`)
        and not ann.get("/").contains(`href="/people"`)
    }
  })
}
