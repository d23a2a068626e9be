// The pages on which editors keep the agencies and the people.
import error
import markup
import tzdata
import server/http { IfSignedIn, Request, Response }
import server/verbs { Verbs }
import ./agencies { AgencyView }
import ./layout { Page, option }
import ./people { Person }
import ./state { Role, database }
import ./wording

pub fn add_routes(edit router: http.Router<Text>) {
  router.read("GET /agencies", agencies_page)
  router.read("GET /agencies/:id", agency_page)
  router.read("GET /people", people_page)
}

fn agencies_page(visitor: IfSignedIn<Text>, request: Request) -> Response {
  layout.show(visitor, :editor, () => database.read(request, state => {
    rows = agencies.by_name(state).map(agency => agency_row(agency))
    content: Html = """
      <table>
        <thead><tr><th>Agency</th><th>Time zone</th><th>Closes at</th><th>Has to answer in</th><th>Last holiday entered</th></tr></thead>
        <tbody>{rows}</tbody>
      </table>
      <h2>Add an agency</h2>
      <form method="post" action="/api/agencies" class="stacked">
        {agency_fields(none)}<button>Add</button><output></output>
      </form>
      """
    Page { title: "Agencies", content }
  }))
}

fn agency_row(agency: AgencyView) -> Html {
  last_holiday = agency.holidays.last().map(day => wording.date(day)) else "None"
  """
    <tr>
      <td><a href="/agencies/{agency.id}">{agency.name}</a></td>
      <td>{agency.time_zone}</td>
      <td>{wording.clock(agency.closes_at)}</td>
      <td>{wording.working_days(agency.days_to_answer)}</td>
      <td>{last_holiday}</td>
    </tr>
    """
}

fn agency_page(visitor: IfSignedIn<Text>, id: Str) -> Response {
  layout.show(visitor, :editor, () => {
    agency = agencies.view_of(id, error.found(database.state().agencies.get(id)))
    content: Html = """
      <p>Holidays and the time zone apply to every pending request. The closing time and the working days
        apply to the requests that are entered from now on, unless you choose to correct pending ones.</p>
      <form method="post" action="/api/agencies/{id}" data-method="PUT" autocomplete="off" data-then="/agencies" class="stacked">
        {agency_fields(agency)}
        <input name="version" type="number" value="{agency.version}" hidden>
        <label class="check"><input name="correct_pending" type="checkbox">
          The old closing time or working days were a mistake, so correct the pending requests that have them</label>
        <label class="check"><input name="record_extensions" type="checkbox">
          If this gives pending requests more days, save it and record that in their histories</label>
        <button>Save</button><output></output>
      </form>
      """
    Page { title: agency.name, content }
  })
}

// Other names, such as EST, may ignore summer time.
fn is_offered(zone: Str) -> Bool {
  zone == "UTC" or (zone.contains("/") and not zone.starts_with("Etc/"))
}

// The fields are blank for a new agency.
fn agency_fields(agency: AgencyView?) -> Html {
  present_zone = agency?.time_zone else ""
  zone_names = tzdata.names().filter(name => is_offered(name) or name == present_zone)
  zones = zone_names.map(name => option(name, name, name == present_zone))
  closes_at = agency.map(it => wording.clock(it.closes_at)) else ""
  days = agency.map(it => "{it.days_to_answer}") else ""
  holidays = agency.map(it => it.holidays.map(day => "{day}").join("\n")) else ""
  """
    <label>Name <input name="name" value="{agency?.name else ""}" size="40" maxlength="200" required></label>
    <label>Time zone <select name="time_zone" required><option value=""></option>{zones}</select></label>
    <label>Closes at <input name="closes_at" type="time" value="{closes_at}" required>
      <small>00:00 is the start of the day, and 23:59 is its end.</small>
    </label>
    <label>Working days to answer <input name="days_to_answer" type="number" value="{days}" min="1" max="1000" required></label>
    <label>Holidays, one on each line, such as 2027-07-05
      <textarea name="holidays" rows="8" data-lines>{holidays}</textarea>
    </label>
    """
}

fn people_page(visitor: IfSignedIn<Text>) -> Response {
  layout.show(visitor, :editor, () => {
    rows = people.by_email(database.members()).map(person => person_row(person))
    content: Html = """
      <p>Shutting someone out, or making an editor a reporter, also shuts out those whom they invited and who haven't yet chosen a password.</p>
      <table>{rows}</table>
      <h2>Invite someone</h2>
      <form method="post" action="/api/people">
        <label>Email <input name="email" type="email" required></label>
        <label>Role <select name="role">{role_options(:reporter)}</select></label>
        <button>Invite</button><output></output>
      </form>
      """
    Page { title: "People", content }
  })
}

fn role_options(current: Role) -> List<Html> {
  [Role.reporter, Role.editor].map(role => option(role.name, role.name, role == current))
}

fn person_row(person: Person) -> Html {
  if person.role is :chief { return "<tr><td>{person.email}</td><td>chief</td></tr>" }
  progress = if person.is_invited { "hasn't chosen a password yet" } else { "" }
  """
    <tr>
      <td>{person.email}<small>{progress}</small></td>
      <td><form method="post" action="/api/people/{person.id}" data-method="PUT" autocomplete="off">
        <select name="role" aria-label="Role">{role_options(person.role)}</select>
        <label class="check"><input name="has_access" type="checkbox" checked={person.has_access}> Has access</label>
        <input name="was_role" value="{person.role.name}" hidden>
        <input name="had_access" type="checkbox" checked={person.has_access} hidden>
        <button>Save</button><output></output>
      </form></td>
    </tr>
    """
}
