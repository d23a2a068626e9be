// The pages that reporters use.
import markup
import zone
import server/http { IfSignedIn, Request, Response }
import server/verbs { Verbs }
import ./agency { notice_days, zone_named }
import ./board { Filter }
import ./filing { Method }
import ./layout { Page, option }
import ./sections { Section }
import ./state { State, database }
import ./views { EntryView, RequestDetails, RequestView }
import ./wording

pub fn add_routes(edit router: http.Router<Text>) {
  router.read("GET /", board_page)
  router.read("GET /requests/:id", request_page)
}

fn board_page(visitor: IfSignedIn<Text>, request: Request, filter: Filter) -> Response {
  (now, people) = (Clock.now(), database.members())
  reporter_id: Text? = if visitor.caller is some(caller) {
    filter.reporter_id(caller.id)
  } else {
    none
  }

  layout.show(visitor, :reporter, () => database.read(request, state => {
    board = layout.live(sections_of(views.pending(state, people, now, reporter_id), filter))
    Page { title: "Pending requests", content: "{entry_form(state)}{mine_switch(filter)}{board}" }
  }))
}

// The choice is in the address, which is what a live refresh loads again.
fn mine_switch(filter: Filter) -> Html {
  if filter.mine {
    return `<p class="switch"><a href="/">Everyone's</a><a href="/?mine=true" aria-current="true">Mine</a></p>`
  }

  `<p class="switch"><a href="/" aria-current="true">Everyone's</a><a href="/?mine=true">Mine</a></p>`
}

fn sections_of(pending: [RequestView], filter: Filter) -> Html {
  var links = List<Html>(), tables = List<Html>()
  for section in Section.all {
    rows = section.rows(pending)
    heading = "{section.title} ({rows.size.with_commas()})"
    links.push("<li><a href='#{section.name}'>{heading}</a></li>")
    tables.push(
      "<section id='{section.name}'><h2>{heading}</h2>{pending_table(section, rows)}</section>"
    )
  }

  whose = if filter.mine { "None of your" } else { "No" }
  notice: Html = if pending.is_empty() { "<p>{whose} requests are pending.</p>" } else { "" }
  "<ul class='links'>{links}</ul>{notice}{tables}"
}

fn pending_table(section: Section, requests: [RequestView]) -> Html {
  if requests.is_empty() { return "<p>None.</p>" }
  chasing: Html = if section is :counting_down { "" } else { "<th>Chasing</th>" }
  rows = requests.map(request => pending_row(request))
  """
    <table>
      <thead><tr><th>Countdown</th><th>Deadline</th>{chasing}<th>Request</th><th>Agency</th><th>Reporter</th></tr></thead>
      <tbody>{rows}</tbody>
    </table>
    """
}

fn pending_row(request: RequestView) -> Html {
  claim before countdown_cell(days) { request.days_left == some(days) }

  """
    <tr>
      {countdown_cell(request.pending_days_left())}
      <td>{wording.date(request.deadline)}</td>{chasing_cell(request)}
      <td><a href="/requests/{request.id}">{request.subject}</a><small>{request.status.name}</small></td>
      <td>{request.agency}<small>{request.time_zone}</small></td>
      <td>{request.reporter}</td>
    </tr>
    """
}

fn chasing_cell(request: RequestView) -> Html {
  if not request.is_overdue { return "" }
  lines: List<Html> = chase_facts(request).map(((title, date)) => "<div>{title}: {date}</div>")
  "<td class='chasing'>{lines}</td>"
}

fn countdown_cell(days_left: Int) -> Html {
  claim before wording.days_left(days) { days == days_left }
  claim result.text().starts_with("<td class='countdown overdue'>") == (days_left < 0)

  words = wording.days_left(days_left)
  if days_left < 0 { return "<td class='countdown overdue'>{words}</td>" }
  if days_left <= notice_days { return "<td class='countdown soon'>{words}</td>" }
  "<td class='countdown'>{words}</td>"
}

fn entry_form(state: State) -> Html {
  if state.agencies.size() == 0 {
    return "<p>An editor has to add an agency before you can enter a request.</p>"
  }

  agency_options = state.agencies.all_by(it => it.name).map(row => {
    agency = row.value()
    option(row.key(), "{agency.name} ({agency.time_zone})")
  })

  method_options = Method.all.map(method => option(method.name, method.title))
  """
    <details>
      <summary>Enter a request</summary>
      <form method="post" action="/api/requests" class="stacked">
        <label>Agency <select name="agency_id" required><option value=""></option>{agency_options}</select></label>
        <label>Records requested <input name="subject" size="60" maxlength="500" required></label>
        <label>Delivered by <select name="method">{method_options}</select></label>
        <label>When it reached the agency, on the agency's clock. If that was just now, leave this blank.
          <input name="delivered_at" type="datetime-local">
        </label>
        <button>Enter</button><output></output>
      </form>
    </details>
    """
}

fn request_page(visitor: IfSignedIn<Text>, id: Str) -> Response {
  claim before views.details(_, _, now, _) { Clock.now returned now }

  layout.show(visitor, :reporter, () => {
    details = views.details(database.state(), database.members(), Clock.now(), id)
    content: Html = "{layout.live(facts(details))}{record_forms(details.request)}"
    Page { title: details.request.subject, content }
  })
}

fn facts(details: RequestDetails) -> Html {
  claim before countdown_cell(days) { details.request.days_left == some(days) }

  RequestDetails { request, history } = details
  standing: Html = if request.days_left is some(days) {
    countdown_cell(days)
  } else {
    "<td>Stopped</td>"
  }

  agency_zone = zone_named(request.time_zone)
  chase_rows: List<Html> =
    chase_facts(request).map(((title, date)) => "<tr><th>{title}</th><td>{date}</td></tr>")
  entries = history.map(entry => history_row(entry, agency_zone))
  """
    <table>
      <tr><th>Countdown</th>{standing}</tr>
      <tr><th>Status</th><td>{request.status.name}</td></tr>
      <tr><th>Agency</th><td>{request.agency} ({request.time_zone})</td></tr>
      <tr><th>Reporter</th><td>{request.reporter}</td></tr>
      <tr><th>Delivered</th><td>{wording.date_and_time(request.delivered_at)}, by {request.method.title}</td></tr>
      <tr><th>Counts as received</th><td>{wording.date(request.received_on)}</td></tr>
      <tr><th>Deadline</th><td>{wording.date(request.deadline)}</td></tr>
      {chase_rows}
    </table>
    <h2>History</h2>
    <table>{entries}</table>
    """
}

// Each one's title and value. A closed request has none.
fn chase_facts(request: RequestView) -> List<(Text, Text)> {
  chase_on = request.chase_on else return []
  followed_up = request.last_followed_up_on.map(date => wording.date(date)) else "never"
  var found: List<(Text, Text)> = [
    ("Chase on", wording.date(chase_on)),
    ("Last followed up", followed_up),
  ]
  if request.promised_on is some(date) { found.push(("Promised by", wording.date(date))) }
  found
}

fn history_row(entry: EntryView, agency_zone: zone.Zone) -> Html {
  what = match entry.event {
    :acknowledged => "Acknowledged"
    :extended =>
      "Extended by {wording.working_days(entry.days else panic("an extension has days"))}"
    :extended_by_calendar if entry.deadline is none =>
      "Extended by a correction of the agency's calendar"
    :extended_by_calendar =>
      "Extended by a correction of the agency's details. {deadline_news(entry)}"
    :deadline_moved | :deadline_unchanged =>
      "The agency's details were edited. {deadline_news(entry)}"
    :followed_up if entry.promised_on is some(date) => "Followed up. {wording.promise(date)}"
    :followed_up => "Followed up"
    :delivery_corrected => delivery_news(entry)
    :answered => "Answered"
    :withdrawn => "Withdrawn"
  }

  at = agency_zone.format("%-d %b %Y, %H:%M %Z", entry.at)
  "<tr><td>{at}</td><td>{what}<small>{entry.note}</small></td><td>{entry.by}</td></tr>"
}

fn deadline_news(entry: EntryView) -> Text {
  dates = entry.deadline else panic("an edit's entry has its dates")
  (before, after) = (wording.date(dates.before), wording.date(dates.after))
  if dates.after == dates.before { return "The deadline is unchanged, and is still {after}." }
  "The deadline moved from {before} to {after}."
}

fn delivery_news(entry: EntryView) -> Text {
  times = entry.delivered_at else panic("a correction's entry has its times")
  (before, after) = (wording.date_and_time(times.before), wording.date_and_time(times.after))
  "The delivery time was corrected from {before} to {after}."
}

fn record_forms(request: RequestView) -> Html {
  if request.days_left is none { return "" }
  days: Html =
    `<label>Working days <input name="days" type="number" min="1" max="1000" required></label>`
  promise: Html =
    `<label>Promised by, if they gave a date <input name="promised_on" type="date"></label>`
  delivered_at: Html = """
    <label>When it really reached the agency, on the agency's clock
      <input name="delivered_at" type="datetime-local" required>
    </label>
    """
  acknowledge: Html = if request.status is :filed {
    record_form(request.id, "acknowledge", "Record an acknowledgment")
  } else {
    ""
  }

  Html.join([
    "<h2>What has happened?</h2>",
    acknowledge,
    record_form(request.id, "follow-up", "Record a follow-up", promise),
    record_form(request.id, "extend", "Record an extension", days),
    record_form(request.id, "answer", "Record the answer"),
    record_form(request.id, "withdraw", "Withdraw the request"),
    "<h2>Is the delivery time wrong?</h2>",
    "<p>A correction can make the deadline earlier, but never later, so check the time first.</p>",
    record_form(request.id, "correct-delivery", "Correct the delivery time", delivered_at),
  ])
}

fn record_form(id: Str, verb: Str, label: Str, fields: Html = "") -> Html {
  """
    <form method="post" action="/api/requests/{id}/{verb}">
      <label>Note <input name="note" size="40" maxlength="1000"></label>{fields}
      <button>{label}</button><output></output>
    </form>
    """
}
