import server/scenarios { anonymous }
import ./newsroom { TestAgency, hire, log_in, new_agency, with_server }

with scenarios

test "an agency's form starts with what's saved" {
  with_server(() => {
    chief = log_in("chief")
    id = new_agency(chief, TestAgency { holidays: ["2027-05-31", "2027-07-05"] })
    expect chief.get("/agencies").contains("/agencies/{id}")

    form = chief.get("/agencies/{id}").body
    expect form.count("selected") == 1 and form.contains(`selected="">America/New_York<`)
    expect form.contains(`value="17:00"`) and form.contains("2027-05-31\n2027-07-05</textarea>")
    for page in [form, chief.get("/agencies").body] {
      expect page.contains("00:00 is the start of the day, and 23:59 is its end.")
    }
  })
}

fn zones_offered(page: Str) -> List<Text> {
  page.split_text("<option value='").list()[1..].map(option => Text(option.cut('\'').0))
}

test "a new agency isn't offered a zone like EST, but one that has it keeps it" {
  with_server(() => {
    chief = log_in("chief")
    offered = zones_offered(chief.get("/agencies").body)
    expect offered.has("America/New_York") and offered.has("UTC")
    expect not offered.has("EST") and not offered.has("MST") and not offered.has("Etc/GMT+5")

    id = new_agency(chief, TestAgency { time_zone: "EST" })
    expect chief.get("/agencies/{id}").body.contains(`selected="">EST<`)
  })
}

test "the zones on offer are UTC, every one that's named for a region, and the agency's own" {
  present = each("America/Chicago", "UTC", "MST", "Etc/GMT+5", "Japan")
  regions: List<Text> = [
    "Africa", "America", "Antarctica", "Arctic", "Asia", "Atlantic", "Australia", "Brazil",
    "Canada", "Chile", "Europe", "Indian", "Mexico", "Pacific", "US",
  ]
  usual =
    tzdata.names().filter(name => name == "UTC" or regions.any(it => name.starts_with("{it}/")))
  with_server(() => {
    chief = log_in("chief")
    form = chief.get("/agencies/{new_agency(chief, TestAgency { time_zone: present })}").body
    expect zones_offered(chief.get("/agencies").body) == usual
    expect zones_offered(form) == Set.of(usual + [present]).keys().sorted()
    expect form.count("selected") == 1 and form.contains(`selected="">` + "{present}<")
  })
}

test "only editors see these pages" {
  with_server(() => {
    chief = log_in("chief")
    ann = hire(chief, "ann")
    expect chief.get("/people").contains("ann@example.com")
    for path in ["/agencies", "/agencies/{new_agency(chief)}", "/people"] {
      expect [chief, ann, anonymous()].map(client => client.get(path).status()) == [200, 403, 401]
      expect chief.get("/").contains(`href="/people"`)
        and not ann.get("/").contains(`href="/people"`)
    }
  })
}
