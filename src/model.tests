// Runs the server beside a slow, plain model that's written from the words of SPEC.md and NOTES.md.
// It uses none of the server's code, and no time zone library.
import csv
import time
import server/scenarios { TestClient, checkpoint, kill, last_as_reply, move_clock, start, wait }
import ./newsroom {
  TestAgency, board_of, call_agency, correct_time, edit_agency, log_in, new_agency, new_request,
  set_clock, with_server,
}

with scenarios

// Each place's hours ahead of UTC, before and after its clocks change in the spring of 2027. Beirut
// skips a midnight, and Santiago goes back an hour as it reaches one.
table Place   | zone: Str             | before: Int | change: Str            | after: Int {
  tokyo       | "Asia/Tokyo"          | 9           | "2027-03-14T00:00:00Z" | 9
  new_york    | "America/New_York"    | -5          | "2027-03-14T07:00:00Z" | -4
  los_angeles | "America/Los_Angeles" | -8          | "2027-03-14T10:00:00Z" | -7
  beirut      | "Asia/Beirut"         | 2           | "2027-03-27T22:00:00Z" | 3
  santiago    | "America/Santiago"    | -3          | "2027-04-04T03:00:00Z" | -4
  sydney      | "Australia/Sydney"    | 11          | "2027-04-03T16:00:00Z" | 10
}

fn Place.change_time(self) -> Moment { time.parse(@change) else panic("that's a time") }

// What the place's clocks show, as if it were a time in UTC.
fn Place.clock_at(self, moment: Moment) -> Moment {
  moment + 1h * if moment < @change_time() { @before } else { @after }
}

fn now() -> Moment { Moment.from_ms(checkpoint().at) }

fn shifted(date: time.Date, days: Int) -> time.Date {
  date.plus_days(days) else panic("that's near 2027")
}

data Office { place: Place, holidays: List<time.Date> = [], closing_hour: Int = 17, days: Int = 3 }

fn Office.today(self) -> time.Date { time.date(@place.clock_at(now())) }
fn Office.is_open(self, date: time.Date) -> Bool { date.weekday() <= 5 and not @holidays.has(date) }

// The nearest working day after this date, or before it if `direction` is -1.
fn Office.next_open(self, date: time.Date, direction: Int = 1) -> time.Date {
  next = shifted(date, direction)
  if @is_open(next) { next } else { @next_open(next, direction) }
}

fn Office.settings(self) -> TestAgency {
  TestAgency {
    time_zone: @place.zone,
    closes_at: if @closing_hour == 24 { "23:59" } else { "{@closing_hour.zero_pad(2)}:00" },
    days_to_answer: @days,
    holidays: @holidays.map(it => "{it}"),
  }
}

data Modeled {
  path: Text,
  delivered: Moment,
  typed_clock: Moment?,  // if it was entered as a time on the agency's clock
  closing_hour: Int,
  days: Int,
  replaced: List<(Moment, Moment?)> = [],  // those two, as they were before each correction
  extended_by: Int = 0,
  closed_reply: Text? = none,
  is_owed_mail: Bool = false,
  mails: Int = 0,
  chase_mails: Int = 0,
  follow_ups: List<(Moment, time.Date?)> = [],  // when each was recorded, and its promise
  entries: List<List<Text>> = [],  // for each one, pieces of the JSON that it has to have
  last_shown: Int? = none,  // its days left, unless it has been extended since
}

fn Office.delivery_clock(self, request: Modeled) -> Moment {
  request.typed_clock else @place.clock_at(request.delivered)
}

fn Office.received(self, request: Modeled) -> time.Date {
  clock = @delivery_clock(request)
  date = time.date(clock)
  is_in_time = clock <= date.start_of_day() + 1h * request.closing_hour
  if is_in_time and @is_open(date) { date } else { @next_open(date) }
}

fn Office.deadline(self, request: Modeled) -> time.Date {
  var date = @received(request)
  for _ in 0..request.days + request.extended_by { date = @next_open(date) }
  date
}

fn Office.days_left(self, request: Modeled) -> Int {
  (today, deadline) = (@today(), @deadline(request))
  if today <= deadline {
    return today.through(deadline).count(it => it > today and @is_open(it))
  }

  -deadline.through(today).count(it => it < today and @is_open(it))
}

fn Office.fifth_open_after(self, date: time.Date) -> time.Date {
  var later = date
  for _ in 0..5 { later = @next_open(later) }
  later
}

fn Modeled.promise(self) -> time.Date? { @follow_ups.filter_map(it => it.1).last() }

fn Office.followed_up_on(self, request: Modeled) -> time.Date? {
  request.follow_ups.last().map(it => time.date(@place.clock_at(it.0)))
}

fn Office.chase_on(self, request: Modeled) -> time.Date {
  var dates: List<time.Date> = [@next_open(@deadline(request))]
  if request.promise() is some(date) { dates.push(@next_open(date)) }
  if request.follow_ups.last() is some((_, none)) and @followed_up_on(request) is some(date) {
    dates.push(@fifth_open_after(date))
  }

  dates.sorted()[dates.size - 1]
}

// The paths in "To chase", "Counting down" and "Waiting".
fn Office.board(self, requests: [Modeled]) -> List<List<Text>> {
  today = @today()
  by_urgency = requests
    .filter(it => it.closed_reply is none)
    .sorted_by(it => (@days_left(it), @deadline(it), it.path[..]))
  by_chase_day = by_urgency.sorted_by(it => @chase_on(it))
  [
    by_chase_day.filter(it => @chase_on(it) <= today).map(it => it.path),
    by_urgency.filter(it => today <= @deadline(it)).map(it => it.path),
    by_chase_day.filter(it => @deadline(it) < today < @chase_on(it)).map(it => it.path),
  ]
}

// Whether a day that gets a chase mail has begun since this one.
fn Office.is_chase_due(self, request: Modeled, since: time.Date) -> Bool {
  var date = @chase_on(request)
  while date <= since { date = @fifth_open_after(date) }
  date <= @today()
}

type Hours = Int where 0 <= it <= 40
type Shift = Int where -100 <= it <= 30  // in hours
type Offset = Int where -6 <= it <= 12
type Hour = Int where 0 <= it <= 24  // 24 is the end of the day, which is entered as 23:59.
type Seconds = Int where 0 <= it <= 61
type Days = Int where 1 <= it <= 4

type Step =
  | pass(Hours)
  | pass_midnight
  | enter(Hours, is_typed: Bool)
  | enter_before_midnight(Seconds, is_typed: Bool)
  | extend(u8, Days)
  | acknowledge(u8)
  | follow_up(u8, promised_in: Offset?)
  | correct_delivery(u8, Shift, is_typed: Bool)
  | answer(u8)
  | toggle_holiday(Offset, is_confirmed: Bool)
  | correct_zone(Place, is_confirmed: Bool)
  | change_terms(Hour?, Days?, corrects_pending: Bool, is_confirmed: Bool)
  | restart

type Steps = List<Step> where it.size <= 16

data Model {
  chief: TestClient,
  signed_in_at: Moment,
  agency_id: Text,
  since: scenarios.Checkpoint,
  office: Office,
  version: Int = 1,
  requests: List<Modeled> = [],
}

fn Model.take_step(edit self, step: Step) {
  match step {
    :pass(hours) => @pass(1h * hours)
    :pass_midnight => {
      today = @office.today()
      while time.date(@office.place.clock_at(now() + 1h)) == today { move_clock(1h) }
      @compare()
      @pass(1h)
    }
    :enter(hours_ago, is_typed) => @enter(now() - 1h * hours_ago, is_typed)
    :enter_before_midnight(seconds, is_typed) => {
      since_midnight = @office.place.clock_at(now()) - @office.today().start_of_day()
      @enter(now() - since_midnight - 1s * seconds, is_typed)
    }
    :extend(which, days) => if @record(which, "extend", "\{\"days\":{days}}") is some(at) {
      edit request = @requests[at]
      request.extended_by += days
      request.last_shown = none
      request.is_owed_mail = @office.days_left(request) >= 0
    }
    :acknowledge(which) => _ = @record(which, "acknowledge", `{}`)
    :follow_up(which, promised_in) =>
      @follow_up(which, promised_in.map(days => shifted(@office.today(), days)))
    :correct_delivery(which, hours, is_typed) => @correct_delivery(which, 1h * hours, is_typed)
    :answer(which) => if @record(which, "answer", `{}`) is some(at) {
      @requests[at].closed_reply = @chief.get(@requests[at].path).body
    }
    :toggle_holiday(offset, is_confirmed) => {
      date = shifted(@office.today(), offset)
      others = @office.holidays.filter(it => it != date)
      holidays = if @office.holidays.has(date) { others } else { others + [date] }
      @correct(Office { ..@office, holidays }, is_confirmed)
    }
    :correct_zone(place, is_confirmed) => @correct(Office { ..@office, place }, is_confirmed)
    :change_terms(hour, days, corrects_pending, is_confirmed) => {
      closing_hour = hour else @office.closing_hour
      edited = Office { ..@office, closing_hour, days: days else @office.days }
      @correct(edited, is_confirmed, corrects_pending)
    }
    :restart => {
      kill()
      start([])
    }
  }
}

// Only the passing of time sends a chase mail, and several missed days make one.
fn Model.pass(edit self, span: Duration) {
  before = @office.today()
  move_clock(span)
  if now() - @signed_in_at > 24h * 20 {  // A session ends after 30 days.
    @chief = log_in("chief")
    @signed_in_at = now()
  }

  for edit request in @requests {
    if request.closed_reply is none and @office.is_chase_due(request, before) {
      request.chase_mails += 1
    }
  }
}

fn Model.enter(edit self, delivered: Moment, is_typed: Bool) {
  typed_clock: Moment? = if is_typed { @office.place.clock_at(delivered) } else { none }
  text = typed_clock.map(clock => clock_text(clock)) else "{delivered}"
  (path, closing_hour) = (new_request(@chief, @agency_id, text), @office.closing_hour)
  var request = Modeled { path, delivered, typed_clock, closing_hour, days: @office.days }
  request.is_owed_mail = @office.days_left(request) >= 0
  @requests.push(request)
}

// Returns the request's position, unless it rightly refuses the entry.
fn Model.record(edit self, which: u8, verb: Str, body: Str) -> Int? {
  at = Int(which) % @requests.size
  edit request = @requests[at]
  is_repeat = verb == "acknowledge" and @chief.get(request.path).contains("acknowledged")
  is_refused = request.closed_reply is not none or is_repeat
  expect @chief.post("{request.path}/{verb}", body).status() == if is_refused { 409 } else { 200 }
  if is_refused { return none }

  request.entries.push([`"event":"` + verb])
  at
}

fn Model.follow_up(edit self, which: u8, promise: time.Date?) {
  is_past = promise is some(date) and date < @office.today()
  edit request = @requests[Int(which) % @requests.size]
  status = call_agency(@chief, request.path, date_text(promise)).status()
  expect status == if request.closed_reply is not none { 409 } else if is_past { 400 } else { 200 }
  if status != 200 { return }

  request.follow_ups.push((now(), promise))
  promised = promise.map(date => "\"promised_on\":\"{date}\",") else ""
  request.entries.push(["\"event\":\"followed_up\",{promised}\"note\""])
}

fn Model.correct_delivery(edit self, which: u8, shift: Duration, is_typed: Bool) {
  edit request = @requests[Int(which) % @requests.size]
  delivered = request.delivered + shift
  typed_clock: Moment? = if is_typed { @office.place.clock_at(delivered) } else { none }
  corrected = Modeled { ..request, delivered, typed_clock }
  reply =
    correct_time(@chief, request.path, typed_clock.map(it => clock_text(it)) else "{delivered}")

  // When the clocks go back, a typed time that comes twice is the first of them.
  is_repeated = is_typed and @office.place.clock_at(delivered - 1h) == typed_clock
  if request.closed_reply is not none {
    expect reply.text_at("error") == "closed"
  } else if delivered - (if is_repeated { 1h } else { 0s }) > now() {
    expect reply.text_at("field") == "delivered_at"
  } else if @office.days_left(corrected) > @office.days_left(request) {
    expect reply.text_at("error") == "adds_days"
  } else {
    expect reply.status() == 200
    has_moved = @office.deadline(corrected) != @office.deadline(request)
    request.replaced.push((request.delivered, request.typed_clock))
    request.delivered = delivered
    request.typed_clock = typed_clock
    request.entries.push([`"by":"chief@example.com","event":"delivery_corrected"`])
    if has_moved and @office.days_left(request) >= 0 { request.is_owed_mail = true }
  }
}

fn clock_text(clock: Moment) -> Text { "{clock}".replace("Z", "") }

fn clock_in(shown: scenarios.Reply, field: Str) -> Moment {
  time.parse("{shown.text_at(field)}Z") else panic("that's a time")
}

// Checks that the history goes through each delivery time in turn, and ends at the one that's
// shown.
fn Office.compare_deliveries(self, request: Modeled, shown: scenarios.Reply) {
  clocks = request.replaced.map(((at, typed)) => typed else @place.clock_at(at))
    + [@delivery_clock(request)]
  var done = 0
  for i in 0..shown.int_at("history.size") {
    if shown.text_at("history.{i}.event") != "delivery_corrected" { continue }
    expect clock_in(shown, "history.{i}.delivered_at.before") == clocks[done]
    done += 1
    expect clock_in(shown, "history.{i}.delivered_at.after") == clocks[done]
  }

  expect done == request.replaced.size and clock_in(shown, "request.delivered_at") == clocks[done]
}

fn date_text(date: time.Date?) -> Text { date.map(it => "{it}") else "" }

// An edit of the office, which may correct the pending requests that have its old terms.
data Edit { earlier: Office, later: Office, corrects_pending: Bool }

fn Edit.applied_to(self, request: Modeled) -> Modeled {
  var edited = copy request
  if not @corrects_pending or request.closed_reply is not none { return edited }
  if request.closing_hour == @earlier.closing_hour { edited.closing_hour = @later.closing_hour }
  if request.days == @earlier.days { edited.days = @later.days }
  edited
}

fn Edit.deadlines(self, request: Modeled) -> (time.Date, time.Date) {
  (@earlier.deadline(request), @later.deadline(@applied_to(request)))
}

fn Edit.days_left(self, request: Modeled) -> (Int, Int) {
  (@earlier.days_left(request), @later.days_left(@applied_to(request)))
}

fn Edit.gives_days(self, request: Modeled) -> Bool {
  (had, has) = @days_left(request)
  request.closed_reply is none and has > had
}

// What it has to put in a request's history, if anything.
fn Edit.entry_for(self, request: Modeled) -> List<Text>? {
  if request.closed_reply is not none { return none }
  (was, is_now) = @deadlines(request)
  (had, has) = @days_left(request)
  if is_now == was and has <= had { return none }

  event = if is_now == was {
    "deadline_unchanged"
  } else if is_now > was and has > had {
    "extended_by_calendar"
  } else {
    "deadline_moved"
  }

  days = if has == had { "stayed at {had}" } else { "went from {had} to {has}" }
  [
    "\"by\":\"chief@example.com\"",
    "\"event\":\"{event}\"",
    "\"deadline\":\{\"before\":\"{was}\",\"after\":\"{is_now}\"}",
    "\"note\":\"Days left {days}.\"",
  ]
}

fn Model.correct(edit self, edited: Office, is_confirmed: Bool, corrects_pending: Bool = false) {
  change = Edit { earlier: @office, later: edited, corrects_pending }
  reply =
    edit_agency(@chief, @agency_id, @version, edited.settings(), is_confirmed, corrects_pending)
  if not is_confirmed and @requests.any(request => change.gives_days(request)) {
    expect reply.text_at("error") == "adds_days"
    return
  }

  expect reply.status() == 200
  for edit request in @requests {
    if change.entry_for(request) is some(entry) { request.entries.push(entry) }
    if change.gives_days(request) { request.last_shown = none }
    (was, is_now) = change.deadlines(request)
    request = change.applied_to(request)
    if is_now != was and edited.days_left(request) >= 0 { request.is_owed_mail = true }
  }

  @office = edited
  @version += 1
}

fn Model.compare(edit self) {
  wait(4s)  // for any mail that's due
  (board, page) = (@chief.get("/api/requests"), @chief.get("/").body)
  sheet = csv.rows(@chief.get("/api/requests.csv").body, ',')[1..].map(row => row[8..].join(" "))
  mails = @since.outgoing_calls("MAIL").map(call => last_as_reply([call]))

  var expected_rows = List<Text>()
  for edit request in @requests {
    shown = @chief.get(request.path)
    page_path = request.path.trim_prefix("/api")
    if request.closed_reply is some(body) {
      expect shown.body == body and not page.contains(page_path)
    } else {
      (deadline, days_left) = (@office.deadline(request), @office.days_left(request))
      @office.compare_deliveries(request, shown)
      expect shown.text_at("request.received_on") == "{@office.received(request)}"
      expect shown.text_at("request.deadline") == "{deadline}"
      expect shown.int_at("request.days_left") == days_left
      expect shown.json_at("request.is_overdue") == "{@office.today() > deadline}"
      expect shown.int_at("request.days_left") <= (request.last_shown else days_left)
      expect board.contains(shown.json_at("request"))
      row = page.split_text("<tr>").first_where(it => it.contains(page_path)) else ""
      expect row.contains(countdown_words(days_left))

      chase_on = @office.chase_on(request)
      (followed_up_on, promise) =
        (date_text(@office.followed_up_on(request)), date_text(request.promise()))
      expect shown.text_at("request.chase_on") == "{chase_on}"
      expect shown.json_at("request.needs_chasing") == "{chase_on <= @office.today()}"
      for (field, date) in [("last_followed_up_on", followed_up_on), ("promised_on", promise)] {
        is_shown = shown.json_at("request").contains(field)
        expect date == if is_shown { shown.text_at("request.{field}") } else { "" }
      }

      expected_rows.push("{deadline} {days_left} {followed_up_on} {promise} {chase_on}")
      request.last_shown = days_left

      if @office.today() < @office.next_open(@office.next_open(deadline, -1), -1) {
        request.is_owed_mail = true
      } else if request.is_owed_mail {
        request.is_owed_mail = false
        request.mails += 1
      }
    }

    expect shown.int_at("history.size") == request.entries.size
    for i, pieces in request.entries {
      for piece in pieces { expect shown.json_at("history.{i}").contains(piece) }
    }

    subjects =
      mails.filter(mail => mail.body.contains(page_path)).map(mail => mail.header("subject"))
    expect subjects.count(it => not it.starts_with("Time to chase")) == request.mails
    expect subjects.count(it => it.starts_with("Time to chase")) == request.chase_mails
  }

  expect sheet.sorted() == expected_rows.sorted() and board.int_at("requests.size") == sheet.size
  expect board_of(@chief) == @office.board(@requests)
}

fn countdown_words(days_left: Int) -> Text {
  if days_left < 0 { return ">Overdue by {-days_left} working" }
  if days_left == 0 { ">Due today<" } else { ">{days_left} working" }
}

// The run begins on the Thursday before the place's clocks change.
fn run_beside_model(place: Place, steps: [Step]) {
  with_server(() => {
    set_clock("{place.change_time() - 72h}")
    (chief, office) = (log_in("chief"), Office { place })
    agency_id = new_agency(chief, office.settings())
    var model = Model { chief, signed_in_at: now(), agency_id, since: checkpoint(), office }
    for step in [Step.enter(2, is_typed: false)] + steps {
      model.take_step(step)
      model.compare()
    }
  })
}

test "countdowns, histories and mail match the model, and days left rise only with an extension" (
  place: Place,
  steps: Steps,
) {
  set_time_limit(5m)
  run_beside_model(place, steps)
}

// The first request was due on the third working day, so it's to be chased once these have passed.
const until_late: List<Step> = List.filled(5, Step.pass(40))

test "they match from a start with a request to chase" (place: Place, steps: Steps) {
  set_time_limit(5m)
  run_beside_model(place, until_late + steps)
}

test "they match as a late request is followed up twice, its agency is edited and weeks pass" {
  set_time_limit(5m)
  (first, second) =
    each<(Offset?, Offset?)>((none, some(0)), (some(12), none), (some(1), none), (some(9), some(2)))
  edit_of_agency =
    each(Step.toggle_holiday(4, true), :toggle_holiday(-2, true), :correct_zone(:sydney, true))
  run_beside_model(
    :los_angeles,
    until_late
      + [:follow_up(0, first), :pass(24), :follow_up(0, second), edit_of_agency]
      + List.filled(14, Step.pass(36)),
  )
}

// Drawn steps seldom get this far.
test "they match at each midnight of a week in which the clocks change" {
  set_time_limit(120s)
  first_steps = [Step.enter(0, is_typed: true), :extend(1, 2)]
  run_beside_model(each(Place.all), first_steps + List.filled(9, Step.pass_midnight))
}

test "they match as any nearby day is made a holiday and back, before or after a deadline" {
  set_time_limit(120s)
  toggle = Step.toggle_holiday(each(-6..=6), is_confirmed: true)
  a_week_later = List.filled(4, Step.pass(40))
  run_beside_model(:new_york, a_week_later + [:enter(40, is_typed: true), toggle, toggle])
}

// The run begins at 02:00, so the later requests were delivered at about 10:00 and 16:00. They have
// other days than the first, and may have another closing time.
test "they match as an agency's terms are changed twice, with or without its pending requests" {
  set_time_limit(120s)
  (hour, days) = each<(Hour?, Days?)>((some(1), none), (some(23), some(1)), (none, some(4)))
  run_beside_model(:new_york, [
    :change_terms(each<Hour?>(none, some(10)), 2, corrects_pending: false, is_confirmed: false),
    :enter(16, is_typed: true),
    :enter(10, is_typed: false),
    :extend(1, 2),
    :change_terms(hour, days, corrects_pending: each(true, false), is_confirmed: each(true, false)),
    :restart,
    :extend(2, 1),
    :answer(2),
    :change_terms(17, 3, corrects_pending: true, is_confirmed: true),
    :pass_midnight,
  ])
}

test "they match as a delivery is corrected twice, with an edit of its agency in between" {
  set_time_limit(5m)
  (first, second) = each<(Shift, Shift)>((-3, 3), (-24, 24), (-100, -100), (30, -30))
  edit_of_agency = each(
    Step.toggle_holiday(-2, true),
    :correct_zone(:sydney, true),
    :change_terms(9, 4, corrects_pending: true, is_confirmed: true),
  )

  run_beside_model(
    :new_york,
    [
      :pass(40),
      :correct_delivery(0, first, is_typed: false),
      edit_of_agency,
      :correct_delivery(0, second, is_typed: true),
      :restart,
    ]
      + until_late
      + [:answer(0), :correct_zone(:tokyo, true), :correct_delivery(0, -1, true)],
  )
}

test "they match for deliveries around 23:59, as the closing time is corrected to that and back" {
  set_time_limit(120s)
  is_typed = each(false, true)
  deliveries = [0, 1, 59, 60, 61].map(seconds => Step.enter_before_midnight(seconds, is_typed))
  run_beside_model(
    each(Place.new_york, :tokyo),
    deliveries
      + [:change_terms(24, none, corrects_pending: true, is_confirmed: false)]
      + deliveries
      + [:restart, :pass_midnight, :change_terms(23, none, true, true), :pass_midnight],
  )
}
