// Puts a refused write into plain words that say what to do, since a form shows them as they are.
import error
import json { Json }
import server/http { Request, Response }

data RefusalBody is Json { error: Text, message: Text, field: Text? }

// Only the message differs from what `http.coded_errors` sends.
pub fn respond(request: Request, failure: error.Error) -> Response {
  if request.method is not "POST" | "PUT" { return http.coded_errors(request, failure) }

  code = http.error_code(request, failure)
  field = main_problem(failure)?.field
  http.json(failure.status, json.encode(RefusalBody {
    error: code,
    message: message(code, failure),
    field,
  }))
}

fn main_problem(failure: error.Error) -> error.Problem? {
  failure.problems().first_where(problem => problem.field == error.field_of(failure))
}

const to_get_a_link = """
  To get a new link, use "Forgot your password?" on the sign-in page. If this one was an invitation, ask an editor to invite you again.
  """

fn message(code: Str, failure: error.Error) -> Text {
  if main_problem(failure) is some(problem) { return about_field(problem) }

  match (failure.status, code) {
    (_, "unsure") => "That may not have been saved. It's safe to try again."
    (500..=599, _) => "The server couldn't do that. Try again in a minute, and if it keeps happening, tell whoever runs the board."
    (400, "bad_name") =>
      "That isn't an email address that the board can use. Check it, and try again."
    (400, "bad_password") => "{as_sentence(failure.public_message())} Choose another one."
    (401, "bad_password") => `That email and password don't match an account. Check them, or use "Forgot your password?" below.`
    (401, _) => "You're no longer signed in. Reload the page, and sign in again."
    (403, "bad_code") => "This link has expired, or can no longer be used. {to_get_a_link}"
    (403, "shut_out") => "You no longer have access to the board. Ask an editor to give it back."
    (403, "outranked") => "Only the chief can change an editor. Ask the chief to do it."
    (403, "forbidden") => "Only an editor can do that. Ask an editor to do it."
    (404, _) => "That wasn't found. Reload the page, and try again."
    (409, "taken") if failure.server_kind() is :name_taken => "That address already has an account. Check it in the list of people, where access can be given back."
    (409, "already_done") => "That has already been done. Reload the page to see it."
    (409, "key_reused") => "Your earlier try was saved, but any change that you made since wasn't. Reload the page to see what was saved."
    (409, _) if is_our_own(failure) => failure.public_message()
    (413, _) => "That's too much to save. Shorten it, and try again."
    (429, _) => "There have been too many tries. Wait a few minutes, and try again."
    (400, _) =>
      "The server couldn't read that ({failure.public_message()}). Reload the page, and try again."
    else =>
      "The server refused that. Reload the page from the board's usual address, and try again."
  }
}

// This program's own conflicts are worded where they're raised.
fn is_our_own(conflict: error.Error) -> Bool {
  conflict.server_kind() is :broken_rule
    or (conflict.server_kind() is :other and conflict.cause is :app)
}

fn as_sentence(words: Str) -> Text {
  "{words.first_bytes(1).upper_ascii()}{words.trim_prefix(words.first_bytes(1))}."
}

fn about_field(problem: error.Problem) -> Text {
  if problem.field == "code" { return "This link is incomplete. {to_get_a_link}" }
  "{field_title(problem.field)} {problem.reason}. Correct that, and try again."
}

fn field_title(field: Str) -> Text {
  if field.strip_prefix("holidays[") is some(rest)
      and rest.trim_suffix("]").to_int() is some(index) {
    return "Holiday number {index + 1}"
  }

  match field {
    "agency_id" => "The choice of agency"
    "closes_at" => "The closing time"
    "days" | "days_to_answer" => "The number of working days"
    "delivered_at" => "The time of delivery"
    "holidays" => "The list of holidays"
    "promised_on" => "The promised date"
    "subject" => "The description of the records"
    "time_zone" => "The time zone"
    "email" | "method" | "name" | "note" | "password" | "role" => "The {field}"
    else => "The field \"{field}\""
  }
}
