// The pages that reporters use.
import markup
import server/http { IfSignedIn, Request, Response }
import server/verbs { Verbs }
import ./agencies { AgencyView }
import ./filing { Method }
import ./layout { Page }
import ./reminders { notice_days }
import ./state { database }
import ./views { RequestView }
import ./wording

pub fn add_routes(edit router: http.Router<Text>) { router.read("GET /", board_page) }

fn board_page(visitor: IfSignedIn<Text>, request: Request) -> Response {
  (now, people) = (Clock.now(), database.members())
  layout.show(visitor, :reporter, () => database.read(request, state => {
    board = layout.live(pending_table(views.pending(state, people, now)))
    Page { title: "Pending requests", content: "{entry_form(agencies.by_name(state))}{board}" }
  }))
}

fn pending_table(requests: [RequestView]) -> Html {
  if requests.is_empty() { return "<p>No requests are pending.</p>" }
  rows = requests.map(request => pending_row(request))
  """
    <table>
      <thead><tr><th>Countdown</th><th>Deadline</th><th>Request</th><th>Agency</th><th>Reporter</th></tr></thead>
      <tbody>{rows}</tbody>
    </table>
    """
}

fn pending_row(request: RequestView) -> Html {
  """
    <tr>
      {countdown_cell(request.pending_days_left())}
      <td>{wording.date(request.deadline)}</td>
      <td><a href="/requests/{request.id}">{request.subject}</a><small>{request.status.name}</small></td>
      <td>{request.agency}<small>{request.time_zone}</small></td>
      <td>{request.reporter}</td>
    </tr>
    """
}

fn countdown_cell(days_left: Int) -> Html {
  words = wording.days_left(days_left)
  if days_left < 0 { return "<td class='countdown overdue'>{words}</td>" }
  if days_left <= notice_days { return "<td class='countdown soon'>{words}</td>" }
  "<td class='countdown'>{words}</td>"
}

fn option(value: Str, label: Str) -> Html { "<option value='{value}'>{label}</option>" }

fn entry_form(known: [AgencyView]) -> Html {
  if known.is_empty() {
    return "<p>An editor has to add an agency before you can enter a request.</p>"
  }

  agency_options = known.map(agency => option(agency.id, "{agency.name} ({agency.time_zone})"))
  method_options = Method.all.map(method => option(method.name, method.title))
  """
    <details>
      <summary>Enter a request</summary>
      <form method="post" action="/api/requests" class="stacked">
        <label>Agency <select name="agency_id" required><option value=""></option>{agency_options}</select></label>
        <label>Records requested <input name="subject" size="60" maxlength="500" required></label>
        <label>Delivered by <select name="method">{method_options}</select></label>
        <label>When it reached the agency, on the agency's clock. If that was just now, leave this blank.
          <input name="delivered_at" type="datetime-local">
        </label>
        <button>Enter</button><output></output>
      </form>
    </details>
    """
}
