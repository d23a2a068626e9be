# Request board

A live page of a newsroom's pending public-records requests. Each has a countdown in working days,
which ticks over at its agency's own midnight. Reporters enter requests, record acknowledgments,
extensions and answers, and are mailed two working days before a deadline. Editors keep each
agency's time zone, closing time and holidays, invite people, and export the list as CSV.

SPEC.md is the brief. NOTES.md has the open questions, and what was decided where the brief is silent.

## Running it

    stet build
    SMTP=log MAIL_FROM=board@example.com CHIEF_EMAIL=chief@example.com \
      CHIEF_PASSWORD='a long password' tmp/main

Open http://localhost:8080 and sign in as the chief, who is the first editor. Add an agency under
Agencies, and invite the others under People.

| Setting | Meaning |
|-|-|
| `CHIEF_EMAIL`, `CHIEF_PASSWORD` | The first editor, who is added once |
| `SMTP` | The mail relay's HOST:PORT, or `log` to print mail instead while you try it out |
| `SMTP_LOGIN` | user:password@HOST, if the relay needs it |
| `MAIL_FROM` | The address that mail comes from |
| `PUBLIC_URL` | The site's address, for links in mail. Anywhere but localhost, serve it through an HTTPS proxy |
| `HOST`, `PORT`, `DATA` | Where it listens and saves: 127.0.0.1, 8080 and data/ unless they're set |

Time zone rules are built in, so build it again with a newer toolchain when a country changes its clocks.

## The API

The pages use a JSON API, which a script can use too:

    curl -c jar localhost:8080/api/login --json '{"email": "chief@example.com", "password": "a long password"}'
    curl -b jar localhost:8080/api/agencies --json '{"name": "City Clerk", "time_zone": "America/New_York",
      "closes_at": "17:00", "days_to_answer": 5, "holidays": ["2027-01-01", "2027-01-18"]}'
    curl -b jar localhost:8080/api/requests --json '{"agency_id": "THE ID", "subject": "Paving contracts",
      "method": "email", "delivered_at": "2026-12-31T17:30"}'

That request came after closing and before a long weekend, so the reply has `"received_on":"2027-01-04"`
and `"deadline":"2027-01-11"`.

| Route, under /api | Who | Body |
|-|-|-|
| `GET /requests` | Everyone | None. It lists the pending ones, with the most urgent first |
| `POST /requests` | Everyone | As above. `method` is `email`, `portal`, `mail`, `fax` or `in_person`. `delivered_at` is on the agency's clock unless it has an offset, and is now if it's left out |
| `GET /requests/:id` | Everyone | None. It has the history too |
| `POST /requests/:id/acknowledge`, `/answer`, `/withdraw` | Everyone | `{}`, or a `note` |
| `POST /requests/:id/extend` | Everyone | `days`, and perhaps a `note` |
| `GET /changes` | Everyone | None. It sends a `changed` event after each edit, and at each agency's midnight |
| `GET /requests.csv` | Editors | None |
| `GET /agencies` | Everyone | None |
| `POST /agencies`, `PUT /agencies/:id` | Editors | As above. A PUT adds the `version` that it read, and `"record_extensions": true` if it may give requests more days |
| `GET /people`, `POST /people`, `PUT /people/:id` | Editors | A POST has `email` and `role` (`reporter` or `editor`), and a PUT has `role` and `has_access` |
| `POST /login`, `/forgot`, `/password` | Strangers too | `email` and `password`; `email`; the mailed `code` and a `password` |
| `POST /logout` | Everyone | None |

"Everyone" is everyone who's signed in. Send an `idempotency-key` header to make a write safe to repeat.

## What's proved, and what isn't

**Proved,** for any holidays, given the delivery time and today's date on the agency's clock:
- A request counts as received that day if it arrives by closing time on a working day, and otherwise
  on the next working day.
- Its deadline is a working day, exactly the stated number of working days later, plus its extensions.
- Its countdown is the number of working days after today through the deadline. It says overdue
  exactly when today is later than the deadline.
- While the agency's calendar stays the same, neither a later date nor anything that's recorded,
  other than an extension, adds days.
- The day that's chosen for a reminder is the working day two before the deadline, or today if two or
  fewer are left.

**Checked at every save,** so a change that breaks one of these is refused:
- An edit of an agency adds days to a pending request only along with a recorded extension.
- A request is never removed or rewritten, and a closed one never changes.
- Only an editor changes an agency.

**Only tested:** turning a moment into the agency's date and time, including at midnight and across
clock changes; that the API, the pages and the CSV show what was worked out; the live stream; sending
reminders, through outages and crashes; who may use each route; and the largest data that's allowed.
The server is also compared with a plain model, on random histories.

**Not tested in a browser:** the pages' script and styles, in src/static/.
