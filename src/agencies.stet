// The routes by which editors keep the agencies.
import error
import json { Json }
import time
import server/http { Created, Reply, Request, Response, Staff }
import server/verbs { Verbs }
import ./agency { Agency, AgencyName, Holidays, WorkingDays, ZoneName }
import ./state { State, database }

pub fn add_routes(edit router: http.Router<Text>) { router.write("POST /api/agencies", create) }

data AgencyDetails is Json {
  name: AgencyName,
  time_zone: ZoneName,
  closes_at: time.TimeOfDay,
  days_to_answer: WorkingDays,
  holidays: Holidays,
}

fn AgencyDetails.to_agency(self) -> Agency {
  Agency {
    name: @name,
    time_zone: @time_zone,
    closes_at: @closes_at,
    days_to_answer: @days_to_answer,
    holidays: Set.of(@holidays).keys().sorted(),
  }
}

pub data AgencyView {
  id: Text,
  name: Text,
  time_zone: Text,
  closes_at: time.TimeOfDay,
  days_to_answer: Int,
  holidays: List<time.Date>,
}

pub AgencyView is Json

fn view_of(id: Str, agency: Agency) -> AgencyView {
  Agency { name, time_zone, closes_at, days_to_answer, holidays } = agency
  AgencyView { id, name, time_zone, closes_at, days_to_answer, holidays }
}

fn save(edit state: State, id: Str, agency: Agency) {
  if state.agencies.has_conflict(id, agency) {
    fail error.conflict("Another agency has that name.", code: "taken")
  }

  state.agencies.put(id, agency)
}

fn create(editor: Staff<Text>, request: Request, details: AgencyDetails) -> Response {
  database.write(request, editor, (state, tx) => {
    (id, agency) = (tx.new_id(), details.to_agency())
    save(edit state, id, agency)
    Created(view_of(id, agency)).respond()
  })
}
