// Sees to it that a form on a page saves one thing at most, however often it's sent or changed.
import error
import uuid
import server/http { Request, Response }
import server/saved_state
import ./state { State, database }

// Use this in place of `database.write`. The store only keeps an idempotency key for a day, and a
// page can stay open for longer. So a page also sends its form's id, which is kept for good.
pub inline fn write(
  request: Request,
  caller: any saved_state.Author,
  change: saved_state.Edit<State, Response>,
) -> Response {
  form_id = request.header("form-id").map(text => parse_id(text))
  database.write(request, caller, (state, tx) => {
    if form_id is some(id) {
      if state.saved_forms.has(id) { fail error.conflict(code: "key_reused") }
      state.saved_forms.insert(id, tx.now)
    }

    change(edit state, edit tx)
  })
}

fn parse_id(text: Str) -> uuid.Uuid {
  uuid.parse(text) else fail error.bad_request("form-id must be a UUID")
}
