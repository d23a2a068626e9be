// The routes by which reporters enter requests, and record what happens to them.
import error
import json { Json }
import time
import zone
import server/http { Created, Reply, Request, Response, SignedIn }
import server/saved_state { Tx }
import server/verbs { Verbs }
import ./agency { AgencyDay, WorkingDays }
import ./filing { Delivery, Entry, EntryRefusal, Event, Filing, Method, Note, Subject }
import ./mail/request_mail
import ./state { State, database }
import ./submissions
import ./views { RequestDetails }

pub fn add_routes(edit router: http.Router<Text>) {
  claim before http.Router.adds(_, route, _) { route.entry is :credential }

  router.write("POST /api/requests", create)
  router.read("GET /api/requests/:id", show)
  router.write("POST /api/requests/:id/acknowledge", acknowledge)
  router.write("POST /api/requests/:id/extend", extend)
  router.write("POST /api/requests/:id/follow-up", follow_up)
  router.write("POST /api/requests/:id/correct-delivery", correct_delivery)
  router.write("POST /api/requests/:id/answer", answer)
  router.write("POST /api/requests/:id/withdraw", withdraw)
}

data NewRequest is Json { agency_id: Text, subject: Subject, method: Method, delivered_at: Text? }

// Reads a time on the agency's clock, or one with an offset from UTC. It also returns the moment
// that this is, in the agency's present time zone.
fn read_delivery(text: Str, agency_zone: zone.Zone) -> (Delivery, Moment)? {
  parsed = try zone.parse_iso8601(text)
  if parsed.moment() is some(moment) { return (:at_moment(moment), moment) }

  // A date alone is read as midnight, which would hide a delivery after closing time. However it's
  // written, it's a text that an hour can still be added to.
  if zone.parse_iso8601("{text}T00") is not none { return none }
  match parsed.moment_in(agency_zone) {
    :unique(moment) | :ambiguous(moment, _) | :skipped(_, moment) =>
      (:on_agency_clock(parsed.local_time()), moment)
  }
}

fn checked_delivery(given: Text?, agency_zone: zone.Zone, now: Moment) -> Delivery {
  text = given else return :at_moment(now)
  (delivery, moment) = error.check_field(
    "delivered_at",
    read_delivery(text, agency_zone),
    "must be a date and a time, such as 2027-01-04T16:30",
  )

  if moment < Moment.epoch() or moment > now {
    fail error.with_field(
      error.bad_request("can't be in the future, or before 1970"),
      "delivered_at",
    )
  }

  delivery
}

fn create(caller: SignedIn<Text>, request: Request, new: NewRequest) -> Response {
  submissions.write(request, caller, (state, tx) => {
    agency =
      error.check_field("agency_id", state.agencies.get(new.agency_id), "must be an agency's id")
    day = agency.at(tx.now)
    filing = Filing {
      agency_id: new.agency_id,
      subject: new.subject,
      reporter_id: tx.user_id,
      method: new.method,
      delivery: checked_delivery(new.delivered_at, day.zone, tx.now),
      closes_at: agency.closes_at,
      days_to_answer: agency.days_to_answer,
    }

    id = state.unused_id(edit tx)
    state.filings.insert(id, filing)
    request_mail.schedule(edit state, id, filing, day, tx.now, has_new_deadline: true)
    Created(views.details(state, tx.members, tx.now, id)).respond()
  })
}

fn show(_: SignedIn<Text>, id: Str) -> RequestDetails {
  claim before views.details(_, _, now, _) { Clock.now returned now }

  views.details(database.state(), database.members(), Clock.now(), id)
}

data Remark is Json { note: Note = "" }
data Extension is Json { days: WorkingDays, note: Note = "" }
data FollowUp is Json { promised_on: time.Date?, note: Note = "" }
data DeliveryCorrection is Json { delivered_at: Text, note: Note = "" }

fn acknowledge(caller: SignedIn<Text>, request: Request, id: Str, remark: Remark) -> Response {
  record(caller, request, id, :acknowledged, remark.note)
}

fn extend(caller: SignedIn<Text>, request: Request, id: Str, extension: Extension) -> Response {
  record(caller, request, id, :extended(extension.days), extension.note)
}

fn follow_up(caller: SignedIn<Text>, request: Request, id: Str, sent: FollowUp) -> Response {
  record(caller, request, id, :followed_up(sent.promised_on), sent.note)
}

fn correct_delivery(
  caller: SignedIn<Text>,
  request: Request,
  id: Str,
  sent: DeliveryCorrection,
) -> Response {
  submissions.write(request, caller, (state, tx) => {
    pending = find_pending(state, id, tx.now)
    delivery = checked_delivery(sent.delivered_at, pending.day.zone, tx.now)
    add_entry(edit state, tx, pending, :delivery_corrected(delivery), sent.note)
  })
}

fn answer(caller: SignedIn<Text>, request: Request, id: Str, remark: Remark) -> Response {
  record(caller, request, id, :answered, remark.note)
}

fn withdraw(caller: SignedIn<Text>, request: Request, id: Str, remark: Remark) -> Response {
  record(caller, request, id, :withdrawn, remark.note)
}

fn record(caller: SignedIn<Text>, request: Request, id: Str, event: Event, note: Note) -> Response {
  submissions.write(request, caller, (state, tx) => {
    add_entry(edit state, tx, find_pending(state, id, tx.now), event, note)
  })
}

// A pending request, and its agency as it is now.
data Pending { id: Text, filing: Filing, day: AgencyDay }

// Every entry begins here, so a closed request refuses it before anything else can. Next comes a
// delivery time that isn't valid, and then `Filing.refusal` has the rest in order.
fn find_pending(state: State, id: Str, now: Moment) -> Pending {
  claim succeeds == (state.filing(id) is some(saved) and saved.is_pending())

  filing = error.found(state.filing(id))
  if not filing.is_pending() {
    fail error.conflict(
      "That request has been answered or withdrawn. Reload the page to see its history.",
      code: "closed",
    )
  }

  Pending { id, filing, day: state.agency(filing.agency_id).at(now) }
}

fn add_entry(edit state: State, tx: Tx, pending: Pending, event: Event, note: Note) -> Response {
  proved require pending.filing.is_pending()

  Pending { id, day, .. } = pending
  var filing = copy pending.filing
  filing.record(Entry { at: tx.now, author_id: tx.user_id, event, note }, day) catch refusal {
    fail error_for(refusal)
  }

  if not filing.is_pending() {
    filing.keep_timeline(day)
    request_mail.cancel(edit state, id)
  } else {
    has_new_deadline = filing.countdown(day).deadline != pending.filing.countdown(day).deadline
    request_mail.schedule(edit state, id, filing, day, tx.now, has_new_deadline)
  }

  state.filings.put(id, filing)
  http.json_of(200, views.details(state, tx.members, tx.now, id))
}

fn error_for(refusal: EntryRefusal) -> error.Error {
  match refusal {
    :already_acknowledged => error.conflict(
      "That request is already acknowledged. Reload the page to see its history.",
      code: "already_acknowledged",
    )
    :extended_too_far => error.conflict(
      "A request can have at most 100 extensions, and 2,500 working days in all. Choose fewer days, or withdraw it and enter a new one.",
      code: "extended_too_far",
    )
    :too_many_follow_ups => error.conflict(
      "A request can have at most 200 follow-ups. To record more, withdraw it and enter it again with its real delivery time.",
      code: "too_many_follow_ups",
    )
    :promise_out_of_range => error.with_field(
      error.bad_request("must be from today through 365 days ahead, on the agency's clock"),
      "promised_on",
    )
    :too_many_corrections => error.conflict(
      "A request's delivery time can be corrected at most 20 times. To change it again, withdraw the request and enter it with its real delivery time.",
      code: "too_many_corrections",
    )
    :adds_days => error.conflict(
      "That time would give the request more days, which only an extension can do. Check the time. If it's right, withdraw the request and enter it again with that time.",
      code: "adds_days",
    )
  }
}
