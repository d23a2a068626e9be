// What every page shares. A page only reads, and static/app.js sends its forms to the API.
import error
import markup
import server/http { Anyone, IfSignedIn, Response }
import server/page
import server/verbs { Verbs }
import ./state { Role }

const script: Literal = embed "static/app.js"
const style: Literal = embed "static/style.css"

pub fn add_routes(edit router: http.Router<Text>) {
  router.read("GET /app.js", (_: Anyone) => http.asset("text/javascript", script))
  router.read("GET /style.css", (_: Anyone) => http.asset("text/css", style))
  router.read("GET /password", (_: Anyone) => page.html(200, password_page()))
}

pub data Page { title: Text, content: Html }

// Shows a page to those who have this role or a higher one. A stranger gets the sign-in form at the
// same address, so a link in a mail still leads to its request.
pub fn show(
  visitor: IfSignedIn<Text>,
  needs: Role,
  draw: fn() -> Page fails error.Error,
) -> Response {
  // What a stranger gets doesn't depend on the page, so it can't tell them of any request.
  claim if visitor.caller is none {
    succeeds and identical(result, page.html(401, sign_in_page()))
  }

  claim if visitor.caller is some(caller) and caller.role < needs.rank { fails }

  caller = visitor.caller else return page.html(401, sign_in_page())
  if caller.role < needs.rank { fail error.forbidden("Only editors can open this page.") }

  Page { title, content } = draw()
  page.html(200, document(title, menu(caller.role >= Role.editor.rank), content))
}

// The part of a page that's drawn again at each change, and at each agency's midnight. Forms stay
// outside it, so that nobody loses what they're typing.
pub fn live(content: Html) -> Html {
  """
    <p id="offline" role="status" hidden>Reconnecting. What you see may be out of date.</p>
    <div id="live">{content}</div>
    """
}

pub fn option(value: Str, label: Str, is_selected: Bool = false) -> Html {
  "<option value='{value}' selected={is_selected}>{label}</option>"
}

fn document(title: Str, navigation: Html, content: Html) -> Html {
  """
    <!doctype html>
    <html lang="en">
    <meta charset="utf-8">
    <meta name="viewport" content="width=device-width, initial-scale=1">
    <title>{title}</title>
    <link rel="stylesheet" href="/style.css">
    <script src="/app.js" defer></script>
    {navigation}
    <main><h1>{title}</h1>{content}</main>
    </html>
    """
}

fn menu(is_editor: Bool) -> Html {
  for_editors: Html = if is_editor {
    `<a href="/agencies">Agencies</a> <a href="/people">People</a> <a href="/api/requests.csv">Export</a>`
  } else {
    ""
  }

  """
    <nav>
      <a href="/">Board</a> {for_editors}
      <form method="post" action="/api/logout" data-then="/"><output></output><button>Sign out</button></form>
    </nav>
    """
}

fn sign_in_page() -> Html {
  document(
    "Sign in to the request board",
    "",
    """
      <form method="post" action="/api/login" class="stacked">
        <label>Email <input name="email" type="email" autocomplete="username" required></label>
        <label>Password <input name="password" type="password" autocomplete="current-password" required></label>
        <button>Sign in</button><output></output>
      </form>
      <h2>Forgot your password?</h2>
      <form method="post" action="/api/forgot" data-done="If that address has an account, a link is on its way.">
        <label>Email <input name="email" type="email" required></label>
        <button>Mail me a link</button><output></output>
      </form>
      """,
  )
}

fn password_page() -> Html {
  document(
    "Choose your password",
    "",
    """
      <form method="post" action="/api/password" data-then="/">
        <input name="code" type="hidden">
        <label>New password <input name="password" type="password" autocomplete="new-password" minlength="8" required></label>
        <button>Save</button><output></output>
      </form>
      <p><a href="/">Go to the sign-in page</a></p>
      """,
  )
}
