# Request board

A live page of a newsroom's pending public-records requests. Each has a countdown in working days,
which ticks over at its agency's own midnight. Reporters enter requests, record acknowledgments,
follow-ups, extensions and answers, and are mailed two working days before a deadline. Editors keep
each agency's time zone, closing time and holidays, invite people, and export the list as CSV.

Each pending request has a chase day, which is the first working day after its deadline unless a
follow-up or the agency's promise puts it off. The board has three sections, "To chase", "Counting
down" and "Waiting", and a "Mine" switch. The reporter is mailed as the chase day begins, and every
fifth working day after it, until it moves or the request closes. If the reporter has left, or the relay
refuses their mail, the editors get it instead.

Any 5xx answer to a person's address, or to the mail for them, refuses their copy of a reminder or chase
mail. A relay that's over its sending limit may answer with a 5xx too, and the board doesn't tell that
from a refusal. The editors may then get a reporter's mail, and once one of them has it, another's copy
may be given up.

Anyone can correct a pending request's delivery time. Its dates and mail follow, and its history keeps
each time that it has had. A correction can't make the deadline later, since days left only go up
through an extension.

SPEC.md is the brief. NOTES.md has the rules that must hold, and what was decided where the brief is silent.

## Running it

    stet build
    SMTP=log MAIL_FROM=board@example.com CHIEF_EMAIL=chief@example.com \
      CHIEF_PASSWORD='a long password' tmp/main

Open http://localhost:8080 and sign in as the chief, who is the first editor. Add an agency under
Agencies, and invite the others under People.

| Setting | Meaning |
|-|-|
| `CHIEF_EMAIL`, `CHIEF_PASSWORD` | The chief, who is added once. To replace them, start with an address that has no account: the old chief becomes an editor, whom the new one can shut out |
| `SMTP` | The mail relay's HOST:PORT, or `log` to print mail instead while you try it out |
| `SMTP_LOGIN` | user:password@HOST, if the relay needs it |
| `MAIL_FROM` | The address that mail comes from |
| `PUBLIC_URL` | The site's address, for links in mail. Anywhere but localhost, serve it through an HTTPS proxy |
| `STET_BEHIND_PROXY` | Set it to `https` behind that proxy, or the server won't start |
| `HOST`, `PORT`, `DATA` | Where it listens and saves: 127.0.0.1, 8080 and data/ unless they're set |

Time zone rules are built in, so build it again with a newer toolchain when a country changes its clocks.
Back up the data before upgrading, since earlier releases can't read what this one saves.

## The API

The pages use a JSON API, which a script can use too:

    curl -c jar localhost:8080/api/login --json '{"email": "chief@example.com", "password": "a long password"}'
    curl -b jar localhost:8080/api/agencies --json '{"name": "City Clerk", "time_zone": "America/New_York",
      "closes_at": "17:00", "days_to_answer": 5, "holidays": ["2027-01-01", "2027-01-18"]}'
    curl -b jar localhost:8080/api/requests --json '{"agency_id": "THE ID", "subject": "Paving contracts",
      "method": "email", "delivered_at": "2026-12-31T17:30"}'

That request came after closing and before a long weekend, so the reply has `"received_on":"2027-01-04"`
and `"deadline":"2027-01-11"`.

| Route, under /api | Who | Body |
|-|-|-|
| `GET /requests` | Everyone | None. It lists the pending ones, with the most urgent first. With `?mine=true`, it lists only those that the caller entered |
| `POST /requests` | Everyone | As above. `method` is `email`, `portal`, `mail`, `fax` or `in_person`. `delivered_at` is an ISO 8601 date and time. It's on the agency's clock unless it has an offset, and is now if it's left out |
| `GET /requests/:id` | Everyone | None. It has the history too |
| `POST /requests/:id/acknowledge`, `/answer`, `/withdraw` | Everyone | `{}`, or a `note` |
| `POST /requests/:id/extend` | Everyone | `days`, and perhaps a `note` |
| `POST /requests/:id/follow-up` | Everyone | Perhaps a `note`, and perhaps `promised_on`, a date from today through 365 days ahead on the agency's clock |
| `POST /requests/:id/correct-delivery` | Everyone | `delivered_at`, which is read as above but is required, and perhaps a `note`. It's refused with 409 `closed` for a closed request, `too_many_corrections` after 20, and `adds_days` if the deadline would be later |
| `GET /changes` | Everyone | None. It sends a `changed` event after each edit, and at each agency's midnight |
| `GET /requests.csv` | Editors | None |
| `GET /agencies` | Everyone | None |
| `POST /agencies`, `PUT /agencies/:id` | Editors | As above. A PUT adds the `version` that it read, and `"record_extensions": true` if it may give requests more days. With `"correct_pending": true`, pending requests that have the old closing time or days take the new ones |
| `GET /people`, `POST /people`, `PUT /people/:id` | Editors | A POST has `email` and `role` (`reporter` or `editor`), and a PUT has `role` and `has_access`. To be sure that a PUT undoes nobody else's change, add the values that you read as `was_role` and `had_access`. If either is no longer true, it gets 409 `stale` and changes nothing |
| `POST /login`, `/forgot`, `/password` | Strangers too | `email` and `password`; `email`; the mailed `code` and a `password` |
| `POST /logout` | Everyone | None |

A pending request has `chase_on` and `needs_chasing`, and `last_followed_up_on` and `promised_on` where
it has them. A closed one has just `"needs_chasing": false`. A follow-up shows in the history as
`followed_up`, with any `promised_on`.

A correction shows in the history as `delivery_corrected`, with a `delivered_at` that has `before` and
`after`, both on the agency's clock.

An edit of the agency shows in a request's history with a `deadline`, which has `before` and `after`.
Its `event` is `extended_by_calendar` if the deadline is later and the days left rose, and otherwise
`deadline_moved` or `deadline_unchanged`.

"Everyone" is everyone who's signed in. Send an `idempotency-key` header to make a write safe to repeat
for a day. If that key has already saved a different write, the reply is 409 `key_reused`. The pages also
send a UUID as `form-id`, which can save one write ever, and gets the same refusal after that.
A refusal has an `error` code for scripts, a `message` for people, and perhaps the `field` at fault.

## What's proved, and what isn't

The proofs trust Stet's store and its time zone rules, and don't rule out a panic. For every rule
below, these two parts are only tested:
- **Going in:** that what's recorded is what was sent, such as a delivery time, an extension's days, a
  promise, a note and who sent it.
- **Coming out:** putting the values in JSON, CSV columns, pages and mail. That includes the order of
  the rows, that none is repeated, and that a request's history shows all that was recorded.

**Proved of the counting,** for any holidays and time zone, and times from 1970 through 9998:
- Today is the date on the agency's clocks. A delivery that was entered with an offset, or as "now", is
  read on those clocks too.
- A request is counted from its latest corrected delivery time, or else the one that it was entered with.
- It counts as received that day if it arrives by closing time on a working day, and otherwise on the
  next working day. With a closing time of 23:59, any time of day is in time.
- Its deadline is a working day, exactly the stated number of working days later, plus its extensions.
- Its countdown is the number of working days after today through the deadline. It says overdue
  exactly when today is later than the deadline, and never before the next day has begun at the agency.
- Its days left only go up through an extension or an edit of its agency, so long as the date there
  never goes back. That no time zone takes it back is only tested, from 2027 through 2039.

**Proved of chasing:**
- A follow-up, whatever it promises, leaves a request's status and countdown as they were.
- The chase day is the latest of the first working day after the deadline, the first after the latest
  promise, and the fifth after the last follow-up if that gave none.
- A request only needs chasing if it's pending and overdue, and its chase day has begun at the agency.
- The check on a promise passes just the dates from today through 365 days ahead. That every promise
  gets that check is only tested.

**Proved of what's shown:**
- Every pending request is on the board, and no closed one. Asked for one reporter's, it has all of
  theirs and no others. That "Mine" asks for the viewer's is only tested.
- Each of those is in exactly one section: "To chase" if it needs chasing, or else "Waiting" if it's
  overdue, and otherwise "Counting down".
- A request's days left, overdue mark and dates are the ones above, as of when they're asked for. That
  a reminder, or the reply to a write, uses the present time is only tested.
- The countdown's words have its number, and say "Overdue" just when it's negative.
- A closed request has no countdown or chase day, and shows the dates, zone and agency's name that were
  saved as it closed.
- The history's entry for an edit of the agency has the deadlines that were recorded. It's called
  unchanged just when they're the same, and an extension only if the new one is later. Some entries from
  earlier releases have no deadlines.
- The entry for a corrected delivery time names its author, and has the times from just before and
  after it. No other entry changes the time. That they're shown in the right zone is only tested.

**Proved of every change** to the saved data, and checked at each save too:
- A request is never removed, and nothing in its history is lost or rewritten. It saves its dates as it
  closes, and then never changes. That one which the first release closed is given the dates that it
  showed is only tested.
- A new request takes its agency's closing time and number of days. Only an edit of its agency changes
  those, and only while it's pending. That the right requests are then counted with the new ones, and
  only if the editor chose that, is only tested.
- Correcting a delivery time never raises the days left. That the other corrections are accepted is
  only tested.
- An edit of an agency that moves a pending request's deadline, or raises its days left, leaves one
  record of the editor, the time, and the deadline and days left before and after. Any other edit
  leaves none. The check on an edit refuses just the rises that aren't confirmed. That it's given the
  editor's real choice is only tested.
- Only an editor changes an agency, and a request's agency always exists.
- The id of a form that has saved something is never forgotten. That it then saves nothing more is only
  tested.

**Proved of reminders and chase mail:**
- After any change to a pending request or its agency, its reminder is set for the start of the day
  that's two working days before its deadline, if that's still ahead.
- Likewise, its chase mail is set for the start of the next day that gets one, or else is due now.
- Once the server picks up a reminder that's due, it queues a mail. It does so for a chase mail too, if
  the chase day hasn't moved.
- A chase mail is only sent about a request that needed chasing just before it went.
- Anyone who's mailed in the reporter's place is an editor or chief who has chosen a password. That only
  happens if the reporter has no access, or their copy was refused in this try or given up in an earlier
  one. Nobody is mailed who had no access when that was looked up.
- A try in which the reporter's copy is refused offers one to each of those editors who is still owed it,
  unless someone has it and the rest are left for the next try. That every 5xx counts as a refusal is
  only tested.
- A try at a mail that's still wanted only succeeds if the relay takes someone's copy, or an earlier try
  recorded that it had.

The rest of mailing is only tested:
- That each mail goes on time, about the right request, to just those people, and to all of them. Their
  access is looked up again for each try.
- That a mail that's due isn't dropped, through other changes, outages, refusals and crashes. That
  includes making a failed try again, passing on what earlier tries recorded, and not holding up other mail.
- That a reminder whose day has passed goes at once, while a chase mail waits for its next day, and
  that several missed days make one chase mail.
- That, as the server starts, it finds all that an earlier release left to put right: mail that's
  missing or set for the wrong time, deadlines that move now that 23:59 is the end of the day, and closed
  requests that have no saved dates.

**Proved of access:**
- The API for requests, agencies and the board needs a sign-in.
- Changing agencies, keeping people and exporting need a staff role. That this means editors and the
  chief is only tested.
- The check on a save of a person refuses just those whose `was_role` or `had_access` is wrong. That
  every save gets that check, and that the People page sends what it showed, are only tested.
- The pages' sign-in check gives a stranger only the sign-in form. That every page with data uses it,
  and that the editors' pages ask for an editor, are only tested.

**Checked at every save,** but not proved: the limits of 5,000 agencies and 10,000 pending requests.

**Also only tested:**
- The live stream.
- Which of a relay's answers count as refusals. Eighteen are tried at each step of a mail, from the
  greeting to the end of its text. test/fussy_relay.py, which tries a real relay, needs `openssl`.
- A request's limits, such as 20 corrections and 200 follow-ups.
- Ending the unused invitations of a leaver or a demoted editor, and replacing the chief.
  test/many_invitations.py has been run by hand with 300,000 invitations.
- The words of refusals, and the time zones on offer.
- Who may use each route, and that no reply tells a stranger or a leaver of a request or an agency.
- That valid requests are accepted. On random histories, the server's replies, board, histories, CSV and
  mail are compared with a plain model in six time zones, five of which change their clocks.
- The most agencies, holidays and pending requests that are allowed, and starting on data that earlier
  releases saved. slow/long_histories.py, which the gate doesn't run, tries 800 requests that have the
  most extensions, 50 of which have the longest history. Nor does it run slow/overdue_board.py, which
  tries 10,000 overdue requests. No test has every limit at once, which would take over 12 GB of memory.
- The pages' script: the forms, trying again after a lost reply, the live refresh and reconnecting.
  test/pages.js runs it under `nodejs`, in a stand-in for a browser. No test draws the pages or uses
  their styles.
