// Signing in and out, and choosing a password by a mailed link.
import json { Json }
import server/account
import server/http { Anyone, NoLimit, Request, Response, SignedIn }
import server/members
import server/password_reset
import server/verbs { Verbs }
import ./mailing { Mailing }
import ./state { database }

// The library limits the rate of the public routes.
pub fn add_routes(edit router: http.Router<Text>, mailing: Mailing) {
  router.write("POST /api/logout", log_out)
  router.write("POST /api/forgot", ask_for_link)

  // These hash a password, so they get a longer time limit.
  router.with(members.slow, group => {
    group.write("POST /api/login", log_in)
    group.write("POST /api/password", set_password)
  })

  router.background(() => mail_links(mailing))
}

data Login is Json { email: Text, password: account.Password }

fn log_in(_: Anyone<NoLimit>, request: Request, login: Login) -> Response {
  members.log_in(
    request,
    members.Login(login.email, login.password),
    database,
    (_, _) => http.empty(204),
  )
}

fn log_out(caller: SignedIn<Text>, request: Request) -> Response {
  members.log_out(request, caller, database)
}

data Forgotten is Json { email: Text }

fn ask_for_link(_: Anyone<NoLimit>, request: Request, forgotten: Forgotten) -> Response {
  password_reset.request_code(request, forgotten.email, database)
  http.empty(202)
}

data NewPassword is Json { code: Text, password: account.Password }

fn set_password(_: Anyone<NoLimit>, request: Request, new: NewPassword) -> Response {
  password_reset.finish(request, new.code, new.password, database, (_, _) => http.empty(204))
}

fn mail_links(mailing: Mailing) {
  password_reset.mail_codes(
    mailing.sender.as_str(),
    database,
    code => "To choose your password for the request board, open {mailing.site}/password#{code}",
    subject: "Choose your password for the request board",
  )
}
