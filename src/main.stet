// A newsroom's board of public-records requests, each with a countdown to its deadline.
// NOTES.md lists the rules that must always hold, and README.md says what checks each of them.
import cores
import settings
import system
import server/auth
import server/config
import server/http
import server/mail
import server/members
import server/saved_state
import ./accounts
import ./agencies
import ./board
import ./board_pages
import ./editor_pages
import ./layout
import ./mail/request_mail
import ./mailing { Mailing }
import ./past/earlier_releases
import ./people
import ./refusals
import ./requests
import ./state { Role, database, store_options }
import ./views

// The board is drawn for a time that the clock gave during the same request.
claim before views.pending(_, _, now, _) inside http.run_route { Clock.now returned now }

fn add_routes(edit router: http.Router<Text>, mail_settings: Mailing) {
  accounts.add_routes(edit router, mail_settings)
  people.add_routes(edit router)
  agencies.add_routes(edit router)
  requests.add_routes(edit router)
  board.add_routes(edit router)
  layout.add_routes(edit router)
  board_pages.add_routes(edit router)
  editor_pages.add_routes(edit router)
  request_mail.add_work(edit router, mail_settings)
  router.health("/healthz", () => true)
}

fn sign_in(request: http.SignInRequest) -> auth.SignIn<Text> {
  members.identify_caller(request, database.members())
}

fn main() {
  system.private_file_modes()  // so that this machine's other users can't read what it saves
  host = settings.host("HOST") else "127.0.0.1"
  port = settings.port("PORT") else 8080
  public_url = settings.url("PUBLIC_URL")
  mail_settings = mailing.from_settings(public_url, port)
  http_config = http.Config {
    max_body: 65_536,
    staff_role: Role.editor.rank,
    logged_params: ["id"],
    public_url,
  }

  // Check the settings first, since opening the data may upgrade it, and that can't be undone.
  http_config.validate(host)
  with saved_state.Store = database.open(store_options) {
    people.appoint_chief()
    earlier_releases.upgrade_data()
    request_mail.reschedule_misplaced()
    cores.each(config.core_count(port), _ => {
      // Invitations and password mail use the Transport, which hides the relay's answers.
      with mail.Transport = mailing.relay(), settings.Given = settings.give(mailing.relay()) {
        http.serve(
          host,
          port,
          http_config,
          sign_in,
          refusals.respond,
          router => add_routes(edit router, mail_settings),
          store: database.upkeep(),
        )
      }
    })
  }
}
