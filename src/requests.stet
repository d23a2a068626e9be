// The routes by which reporters enter requests.
import error
import json { Json }
import time
import zone
import server/http { Created, Reply, Request, Response, SignedIn }
import server/verbs { Verbs }
import ./agency { zone_named }
import ./filing { Filing, Method, Subject }
import ./state { database }
import ./views { RequestView }

pub fn add_routes(edit router: http.Router<Text>) {
  router.write("POST /api/requests", create)
  router.read("GET /api/requests/:id", show)
}

data NewRequest is Json { agency_id: Text, subject: Subject, method: Method, delivered_at: Text? }

// Reads a time on the agency's clock, or one with an offset from UTC.
fn read_moment(text: Str, agency_zone: zone.Zone) -> Moment? {
  if time.parse(text) is some(moment) { return moment }

  // A date alone would be read as midnight, and so hide a delivery after closing time.
  if time.Date.parse(text) is not none { return none }
  match agency_zone.to_moment(try zone.LocalTime.read(text)) {
    :unique(moment) | :ambiguous(moment, _) | :skipped(_, moment) => moment
  }
}

fn delivery_time(given: Text?, agency_zone: zone.Zone, now: Moment) -> zone.LocalTime {
  text = given else return agency_zone.to_local(now)
  moment = error.check_field(
    "delivered_at",
    read_moment(text, agency_zone),
    "must be a date and a time, such as 2027-01-04T16:30",
  )

  if moment < Moment.epoch() or moment > now {
    fail error.with_field(
      error.bad_request("can't be in the future, or before 1970"),
      "delivered_at",
    )
  }

  agency_zone.to_local(moment)
}

fn create(caller: SignedIn<Text>, request: Request, new: NewRequest) -> Response {
  database.write(request, caller, (state, tx) => {
    agency =
      error.check_field("agency_id", state.agencies.get(new.agency_id), "must be an agency's id")
    delivered = delivery_time(new.delivered_at, zone_named(agency.time_zone), tx.now)
    filing = Filing {
      agency_id: new.agency_id,
      subject: new.subject,
      reporter_id: tx.user_id,
      method: new.method,
      delivered_on: delivered.date,
      delivered_at: delivered.time,
      closes_at: agency.closes_at,
      days_to_answer: agency.days_to_answer,
    }

    id = tx.new_id()
    state.filings.insert(id, filing)
    Created(views.request(id, filing, agency, agency.at(tx.now), tx.members)).respond()
  })
}

fn show(_: SignedIn<Text>, id: Str) -> RequestView {
  state = database.state()
  filing = error.found(state.filings.get(id))
  agency = state.agency(filing.agency_id)
  views.request(id, filing, agency, agency.at(Clock.now()), database.members())
}
