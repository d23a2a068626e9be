// The routes by which editors keep the agencies.
import error
import format
import json { Json }
import time
import server/http { Created, Reply, Request, Response, SignedIn, Staff }
import server/verbs { Verbs }
import ./agency { Agency, AgencyDay, AgencyName, Holidays, Terms, WorkingDays, ZoneName }
import ./recount { DeadlineChange, Recount, is_recount_right }
import ./mail/request_mail
import ./state { State, database }
import ./state_rules { is_chase_waiting, is_reminder_waiting }
import ./submissions

pub fn add_routes(edit router: http.Router<Text>) {
  claim before http.Router.adds(_, route, _) {
    route.entry is :staff or (route.entry is :credential and not route.writes)
  }

  router.read("GET /api/agencies", list)
  router.write("POST /api/agencies", create)

  // An edit works out each of the agency's pending deadlines again, in one change.
  router.with(http.Options { cpu: 10s }, group => group.write("PUT /api/agencies/:id", update))
}

data AgencyDetails is Json {
  name: AgencyName,
  time_zone: ZoneName,
  closes_at: time.TimeOfDay,
  days_to_answer: WorkingDays,
  holidays: Holidays,
}

fn AgencyDetails.to_agency(self) -> Agency {
  Agency {
    name: @name,
    time_zone: @time_zone,
    closes_at: @closes_at,
    days_to_answer: @days_to_answer,
    holidays: Set.of(@holidays).keys().sorted(),
  }
}

pub data AgencyView {
  id: Text,
  name: Text,
  time_zone: Text,
  closes_at: time.TimeOfDay,
  days_to_answer: Int,
  holidays: List<time.Date>,
  version: Int,
}

pub AgencyView is Json

pub fn view_of(id: Str, agency: Agency) -> AgencyView {
  Agency { name, time_zone, closes_at, days_to_answer, holidays, version } = agency
  AgencyView { id, name, time_zone, closes_at, days_to_answer, holidays, version }
}

pub fn by_name(state: State) -> List<AgencyView> {
  state.agencies.all_by(it => it.name).map(row => view_of(row.key(), row.value()))
}

data AgencyList is Json { agencies: List<AgencyView> }

fn list(_: SignedIn<Text>, request: Request) -> Response {
  database.read(request, state => http.json_of(200, AgencyList { agencies: by_name(state) }))
}

fn save(edit state: State, id: Str, agency: Agency) {
  if state.agencies.has_conflict(id, agency) {
    fail error.conflict("Another agency has that name. Choose a different one.", code: "taken")
  }

  state.agencies.put(id, agency)
}

fn create(editor: Staff<Text>, request: Request, details: AgencyDetails) -> Response {
  submissions.write(request, editor, (state, tx) => {
    (id, agency) = (state.unused_id(edit tx), details.to_agency())
    save(edit state, id, agency)
    Created(view_of(id, agency)).respond()
  })
}

// `version` is the one that the editor was shown, so that they can't undo an edit they haven't
// seen.
data SentEdit is Json {
  details: format.Flat<AgencyDetails>,
  version: Int,
  record_extensions: Bool = false,
  correct_pending: Bool = false,
}

fn update(editor: Staff<Text>, request: Request, id: Str, wanted: SentEdit) -> Response {
  submissions.write(request, editor, (state, tx) => {
    old_agency = error.found(state.agencies.get(id))
    if wanted.version != old_agency.version {
      fail error.conflict(
        "Someone else has edited this agency. Reload it, and try again.",
        code: "stale",
      )
    }

    agency = Agency { ..wanted.details.value.to_agency(), version: old_agency.version + 1 }
    save(edit state, id, agency)

    agency_edit = AgencyEdit {
      old_day: old_agency.at(tx.now),
      new_day: agency.at(tx.now),
      old_terms: old_agency.terms(),
      new_terms: if wanted.correct_pending { agency.terms() } else { old_agency.terms() },
      version: agency.version,
      editor_id: tx.user_id,
      now: tx.now,
      may_add_days: wanted.record_extensions,
    }

    agency_edit.apply_to_all(edit state, id)
    http.json_of(200, view_of(id, agency))
  })
}

// An edit of an agency, as it bears on that agency's pending requests.
data AgencyEdit {
  old_day: AgencyDay,
  new_day: AgencyDay,
  old_terms: Terms,
  new_terms: Terms,  // for the requests that have the old ones
  version: Int,      // the agency's new one
  editor_id: Text,
  now: Moment,
  may_add_days: Bool,
}

// Whether a request's terms, recount and mail are as they should be after the edit.
spec fn AgencyEdit.is_applied(self, was: State, state: State, id: Text) -> Bool {
  key = (id, @version)
  was.filing(id) is some(filing)
    and state.filing(id) is some(edited)
    and edited == filing.corrected(@old_terms, @new_terms)
    and (@new_terms != @old_terms or state.corrected_terms.row(id) == was.corrected_terms.row(id))
    and was.recounts.row(key) is none
    and is_recount_right(
      state.recounts.row(key),
      filing.countdown(@old_day),
      edited.countdown(@new_day),
    )
    and if state.recounts.row(key) is some(it) {
      it.editor_id == @editor_id and it.at == @now and it.earlier_entries == filing.history.size
    } else {
      true
    }
    and is_reminder_waiting(state.reminders.row(id), edited, @new_day, @now)
    and is_chase_waiting(state.chases.row(id), edited, @new_day, @now)
}

spec fn AgencyEdit.leaves_alone(self, was: State, state: State, id: Text) -> Bool {
  state.corrected_terms.row(id) == was.corrected_terms.row(id)
    and state.recounts.row((id, @version)) == was.recounts.row((id, @version))
    and state.reminders.row(id) == was.reminders.row(id)
    and state.chases.row(id) == was.chases.row(id)
}

fn AgencyEdit.apply_to_all(self, edit state: State, agency_id: Str) {
  claim identical(state.agencies, old state.agencies)
    and identical(state.filings, old state.filings)
  claim if succeeds {
    every id: Text {
      if state.filings.row(id) is some(filing)
          and filing.is_pending()
          and filing.agency_id == agency_id {
        @is_applied(old state, state, id)
      } else {
        @leaves_alone(old state, state, id)
      }
    }
  }

  claim if succeeds {
    every key: (Text, Int) {
      key.1 == @version or state.recounts.row(key) == (old state).recounts.row(key)
    }
  }

  ids = state.filings.all_with_key(it => it.pending_with, agency_id).keys()
  for done, id in ids {
    invariant every other: Text {
      if ids[..done].has(other) {
        @is_applied(old state, state, other)
      } else {
        @leaves_alone(old state, state, other)
      }
    }

    @apply(edit state, id)
  }
}

fn AgencyEdit.apply(self, edit state: State, id: Text) {
  claim identical(state.agencies, old state.agencies)
    and identical(state.filings, old state.filings)
  claim state.corrected_terms.differs_only_at(old state.corrected_terms, id)
  claim state.recounts.differs_only_at(old state.recounts, (id, @version))
  claim state.reminders.differs_only_at(old state.reminders, id)
  claim state.chases.differs_only_at(old state.chases, id)
  claim if succeeds { @is_applied(old state, state, id) }

  // It's only refused for giving days that the editor hasn't confirmed.
  claim if (old state).filing(id) is some(row) {
    fails
      == (not @may_add_days
        and row.corrected(@old_terms, @new_terms).countdown(@new_day).days_left
          > row.countdown(@old_day).days_left)
  }

  filing = state.filing(id) else panic("it was just listed")
  if state.recounts.has((id, @version)) { panic("an agency's version is never used twice") }

  edited = filing.corrected(@old_terms, @new_terms)
  if edited.terms() != filing.terms() { state.corrected_terms.put(id, edited.terms()) }

  (was, is_now) = (filing.countdown(@old_day), edited.countdown(@new_day))
  (rise, has_moved) = (is_now.days_left - was.days_left, is_now.deadline != was.deadline)
  if rise > 0 and not @may_add_days { fail needs_extensions() }
  if rise > 0 or has_moved {
    state.recounts.insert((id, @version), Recount {
      at: @now,
      editor_id: @editor_id,
      earlier_entries: filing.history.size,
      days_left_before: was.days_left,
      days: rise,
      deadline: DeadlineChange {
        before: time.Date.from_day_number(was.deadline),
        after: time.Date.from_day_number(is_now.deadline),
      },
    })
  }

  request_mail.schedule(edit state, id, edited, @new_day, @now, has_moved)
}

fn needs_extensions() -> error.Error {
  error.conflict(
    "That would give pending requests more days. To save it, tick the box that records this in their histories.",
    code: "adds_days",
  )
}
