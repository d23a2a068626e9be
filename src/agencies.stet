// The routes by which editors keep the agencies.
import error
import format
import json { Json }
import time
import server/http { Created, Reply, Request, Response, SignedIn, Staff }
import server/saved_state { Tx }
import server/verbs { Verbs }
import ./agency { Agency, AgencyName, Holidays, WorkingDays, ZoneName }
import ./filing { Countdown, Entry }
import ./reminders
import ./state { State, database }

pub fn add_routes(edit router: http.Router<Text>) {
  router.read("GET /api/agencies", list)
  router.write("POST /api/agencies", create)

  // An edit works out each of the agency's pending deadlines again, in one change.
  router.with(http.Options { cpu: 10s }, group => group.write("PUT /api/agencies/:id", update))
}

data AgencyDetails is Json {
  name: AgencyName,
  time_zone: ZoneName,
  closes_at: time.TimeOfDay,
  days_to_answer: WorkingDays,
  holidays: Holidays,
}

fn AgencyDetails.to_agency(self) -> Agency {
  Agency {
    name: @name,
    time_zone: @time_zone,
    closes_at: @closes_at,
    days_to_answer: @days_to_answer,
    holidays: Set.of(@holidays).keys().sorted(),
  }
}

pub data AgencyView {
  id: Text,
  name: Text,
  time_zone: Text,
  closes_at: time.TimeOfDay,
  days_to_answer: Int,
  holidays: List<time.Date>,
  version: Int,
}

pub AgencyView is Json

pub fn view_of(id: Str, agency: Agency) -> AgencyView {
  Agency { name, time_zone, closes_at, days_to_answer, holidays, version } = agency
  AgencyView { id, name, time_zone, closes_at, days_to_answer, holidays, version }
}

pub fn by_name(state: State) -> List<AgencyView> {
  state.agencies.all_by(it => it.name).map(row => view_of(row.key(), row.value()))
}

data AgencyList is Json { agencies: List<AgencyView> }

fn list(_: SignedIn<Text>, request: Request) -> Response {
  database.read(request, state => http.json_of(200, AgencyList { agencies: by_name(state) }))
}

fn save(edit state: State, id: Str, agency: Agency) {
  if state.agencies.has_conflict(id, agency) {
    fail error.conflict("Another agency has that name.", code: "taken")
  }

  state.agencies.put(id, agency)
}

fn create(editor: Staff<Text>, request: Request, details: AgencyDetails) -> Response {
  database.write(request, editor, (state, tx) => {
    (id, agency) = (tx.new_id(), details.to_agency())
    save(edit state, id, agency)
    Created(view_of(id, agency)).respond()
  })
}

// `version` is the one that the editor was shown, so that they can't undo an edit they haven't
// seen.
data AgencyEdit is Json {
  details: format.Flat<AgencyDetails>,
  version: Int,
  record_extensions: Bool = false,
}

fn update(editor: Staff<Text>, request: Request, id: Str, wanted: AgencyEdit) -> Response {
  database.write(request, editor, (state, tx) => {
    old_agency = error.found(state.agencies.get(id))
    if wanted.version != old_agency.version {
      fail error.conflict(
        "Someone else has edited this agency. Reload it, and try again.",
        code: "stale",
      )
    }

    agency = Agency { ..wanted.details.value.to_agency(), version: old_agency.version + 1 }
    save(edit state, id, agency)

    (old_day, new_day) = (old_agency.at(tx.now), agency.at(tx.now))
    for (filing_id, filing) in state.pending_with(id) {
      (was, is_now) = (filing.countdown(old_day), filing.countdown(new_day))
      reminders.schedule(
        edit state,
        filing_id,
        new_day,
        is_now,
        tx.now,
        is_now.deadline != was.deadline,
      )

      if is_now.days_left <= was.days_left { continue }
      if not wanted.record_extensions { fail needs_extensions() }
      _ = state.filings.update(
        filing_id,
        it => it.record(calendar_extension(tx, was, is_now)) catch _ {
          panic("a pending request accepts this entry")
        },
      )
    }

    http.json_of(200, view_of(id, agency))
  })
}

fn needs_extensions() -> error.Error {
  error.conflict(
    "That would give pending requests more days. To save it, choose to record it as an extension on them.",
    code: "adds_days",
  )
}

fn calendar_extension(tx: Tx, was: Countdown, is_now: Countdown) -> Entry {
  note = "Days left went from {was.days_left} to {is_now.days_left}."
  gain = is_now.days_left - was.days_left
  Entry { at: tx.now, author_id: tx.user_id, event: :gained_by_calendar(gain), note }
}
