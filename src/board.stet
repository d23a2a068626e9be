// The list of pending requests: as JSON, as a spreadsheet, and the stream that says when it
// changes.
import csv
import json { Json }
import time
import server/http { Request, Response, SignedIn, Staff }
import server/sheets
import server/updates
import server/verbs { Verbs }
import ./agency { zone_named }
import ./state { State, database }
import ./views { RequestView }

pub fn add_routes(edit router: http.Router<Text>) {
  claim before http.Router.adds(_, route, _) {
    route.entry is :staff or (route.entry is :credential and route.text != "GET /api/requests.csv")
  }

  router.read("GET /api/requests", list)
  router.read("GET /api/requests.csv", export_sheet)
  router.stream("GET /api/changes", watch)
}

data RequestList is Json { requests: List<RequestView> }

pub data Filter { mine: Bool = false }
pub Filter is http.Query

// The reporter whose requests this viewer wants, or none for everyone's.
pub fn Filter.reporter_id(self, viewer_id: Str) -> Text? {
  if @mine { viewer_id } else { none }
}

fn list(caller: SignedIn<Text>, request: Request, filter: Filter) -> Response {
  (now, people, reporter_id) = (Clock.now(), database.members(), filter.reporter_id(caller.id))
  database.read(request, state => {
    http.json_of(200, RequestList { requests: views.pending(state, people, now, reporter_id) })
  })
}

fn export_sheet(_: Staff<Text>, request: Request) -> Response {
  (now, people) = (Clock.now(), database.members())
  database.read(request, state => {
    var sheet = csv.Writer.for_people(',', [:words, :words])
    sheet.write_row([
      "Agency", "Request", "Reporter", "Delivered by", "Delivered at", "Time zone", "Received on",
      "Status", "Deadline", "Working days left", "Last followed up", "Promised by", "Chase on",
    ])

    for row in views.pending(state, people, now) {
      sheet.write_row([
        row.agency,
        row.subject,
        row.reporter,
        row.method.title,
        "{row.delivered_at}",
        row.time_zone,
        "{row.received_on}",
        row.status.name,
        "{row.deadline}",
        "{row.pending_days_left()}",
        date_cell(row.last_followed_up_on),
        date_cell(row.promised_on),
        "{row.pending_chase_on()}",
      ])
    }

    sheets.download("pending-requests.csv", sheet)
  })
}

fn date_cell(date: time.Date?) -> Text { date.map(it => "{it}") else "" }

// The countdowns are worked out from the clock at each read, so nothing is saved at midnight. The
// stream notices it because an agency's date has changed.
fn watch(caller: SignedIn<Text>, edit out: http.Stream, request: Request) {
  updates.notify_on_change(request, caller.id, edit out, () => {
    state = database.state()
    some((state.revision, local_dates(state, Clock.now())))
  })
}

// Every stream calls this each second, so it visits one agency in each time zone.
fn local_dates(state: State, now: Moment) -> List<time.Date> {
  var dates = List<time.Date>(), last_zone = ""
  while state.agencies.all_by(it => it.time_zone).after(last_zone).limit(1).values() is [agency] {
    dates.push(zone_named(agency.time_zone).to_local(now).date)
    last_zone = agency.time_zone
  }

  dates
}
