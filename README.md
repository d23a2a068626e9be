# Request board

A live page of a newsroom's pending public-records requests. Each has a countdown in working days,
which ticks over at its agency's own midnight. Reporters enter requests, record acknowledgments,
follow-ups, extensions and answers, and are mailed two working days before a deadline. Editors keep
each agency's time zone, closing time and holidays, invite people, and export the list as CSV.

Each pending request has a chase day, which is the first working day after its deadline unless a
follow-up or the agency's promise puts it off. The board has three sections, "To chase", "Counting
down" and "Waiting", and a "Mine" switch. The reporter is mailed as the chase day begins, and every
fifth working day after it, until it moves or the request closes.

Anyone can correct a pending request's delivery time. Its dates and mail follow, and its history keeps
each time that it has had. A correction can't make the deadline later, since days left only go up
through an extension.

SPEC.md is the brief. NOTES.md has the rules that must hold, and what was decided where the brief is silent.

## Running it

    stet build
    SMTP=log MAIL_FROM=board@example.com CHIEF_EMAIL=chief@example.com \
      CHIEF_PASSWORD='a long password' tmp/main

Open http://localhost:8080 and sign in as the chief, who is the first editor. Add an agency under
Agencies, and invite the others under People.

| Setting | Meaning |
|-|-|
| `CHIEF_EMAIL`, `CHIEF_PASSWORD` | The chief, who is added once. To replace them, start with an address that has no account: the old chief becomes an editor, whom the new one can shut out |
| `SMTP` | The mail relay's HOST:PORT, or `log` to print mail instead while you try it out |
| `SMTP_LOGIN` | user:password@HOST, if the relay needs it |
| `MAIL_FROM` | The address that mail comes from |
| `PUBLIC_URL` | The site's address, for links in mail. Anywhere but localhost, serve it through an HTTPS proxy |
| `STET_BEHIND_PROXY` | Set it to `https` behind that proxy, or the server won't start |
| `HOST`, `PORT`, `DATA` | Where it listens and saves: 127.0.0.1, 8080 and data/ unless they're set |

Time zone rules are built in, so build it again with a newer toolchain when a country changes its clocks.
Back up the data before upgrading, since earlier releases can't read what this one saves.

## The API

The pages use a JSON API, which a script can use too:

    curl -c jar localhost:8080/api/login --json '{"email": "chief@example.com", "password": "a long password"}'
    curl -b jar localhost:8080/api/agencies --json '{"name": "City Clerk", "time_zone": "America/New_York",
      "closes_at": "17:00", "days_to_answer": 5, "holidays": ["2027-01-01", "2027-01-18"]}'
    curl -b jar localhost:8080/api/requests --json '{"agency_id": "THE ID", "subject": "Paving contracts",
      "method": "email", "delivered_at": "2026-12-31T17:30"}'

That request came after closing and before a long weekend, so the reply has `"received_on":"2027-01-04"`
and `"deadline":"2027-01-11"`.

| Route, under /api | Who | Body |
|-|-|-|
| `GET /requests` | Everyone | None. It lists the pending ones, with the most urgent first. With `?mine=true`, it lists only those that the caller entered |
| `POST /requests` | Everyone | As above. `method` is `email`, `portal`, `mail`, `fax` or `in_person`. `delivered_at` is an ISO 8601 date and time. It's on the agency's clock unless it has an offset, and is now if it's left out |
| `GET /requests/:id` | Everyone | None. It has the history too |
| `POST /requests/:id/acknowledge`, `/answer`, `/withdraw` | Everyone | `{}`, or a `note` |
| `POST /requests/:id/extend` | Everyone | `days`, and perhaps a `note` |
| `POST /requests/:id/follow-up` | Everyone | Perhaps a `note`, and perhaps `promised_on`, a date from today through 365 days ahead on the agency's clock |
| `POST /requests/:id/correct-delivery` | Everyone | `delivered_at`, which is read as above but is required, and perhaps a `note`. It's refused with 409 `closed` for a closed request, `too_many_corrections` after 20, and `adds_days` if the deadline would be later |
| `GET /changes` | Everyone | None. It sends a `changed` event after each edit, and at each agency's midnight |
| `GET /requests.csv` | Editors | None |
| `GET /agencies` | Everyone | None |
| `POST /agencies`, `PUT /agencies/:id` | Editors | As above. A PUT adds the `version` that it read, and `"record_extensions": true` if it may give requests more days. With `"correct_pending": true`, pending requests that have the old closing time or days take the new ones |
| `GET /people`, `POST /people`, `PUT /people/:id` | Editors | A POST has `email` and `role` (`reporter` or `editor`), and a PUT has `role` and `has_access` |
| `POST /login`, `/forgot`, `/password` | Strangers too | `email` and `password`; `email`; the mailed `code` and a `password` |
| `POST /logout` | Everyone | None |

A pending request has `chase_on` and `needs_chasing`, and `last_followed_up_on` and `promised_on` where
it has them. A closed one has just `"needs_chasing": false`. A follow-up shows in the history as
`followed_up`, with any `promised_on`.

A correction shows in the history as `delivery_corrected`, with a `delivered_at` that has `before` and
`after`, both on the agency's clock.

An edit of the agency shows in a request's history with a `deadline`, which has `before` and `after`.
Its `event` is `extended_by_calendar` if the deadline is later and the days left rose, and otherwise
`deadline_moved` or `deadline_unchanged`.

"Everyone" is everyone who's signed in. Send an `idempotency-key` header to make a write safe to repeat.
A refusal has an `error` code for scripts, a `message` for people, and perhaps the `field` at fault.

## What's proved, and what isn't

The proofs are about calls that return, so they don't rule out a panic. They trust Stet's store and
its time zone rules.

**Proved of the counting,** for any holidays and time zone, and times from 1970 through 9998:
- Today is the date on the agency's clocks. A delivery that was entered as a moment is read on those
  clocks too. Reading what the reporter typed is only tested.
- A request is counted from the time that its latest correction gave, or else the time that it was
  entered with. That a correction records the time that was sent, and the limit of 20, are only tested.
- A request counts as received that day if it arrives by closing time on a working day, and otherwise
  on the next working day.
- Its deadline is a working day, exactly the stated number of working days later, plus its extensions.
- Its countdown is the number of working days after today through the deadline. It says overdue
  exactly when today is later than the deadline, and never before the next day has begun at the agency.
- While its closing time and days and the agency's holidays and zone stay the same, neither a later
  date nor any entry but an extension adds days. For a correction, that's because one that would is
  refused (see below). That a later moment never has an earlier date is only tested, for every zone
  from 2027 through 2039.

**Proved of chasing:**
- A follow-up, whatever it promises, leaves a request's status and countdown as they were.
- The chase day is the latest of the first working day after the deadline, the first after the latest
  promise, and the fifth after the last follow-up if that gave none.
- A request only needs chasing if it's pending and overdue, and its chase day has begun at the agency.
  A try at a chase mail only goes if the request needed chasing when that try read it.
- The check on a promise passes just the dates from today through 365 days ahead. That the route makes
  that check, and the limit of 200 follow-ups, are only tested.

**Proved of what's shown:**
- Every pending request is on the board, and no closed one. Asked for one reporter's, it has all of
  theirs and no others. That "Mine" asks for the viewer's is only tested.
- Each of those is in exactly one section: "To chase" if it needs chasing, or else "Waiting" if it's
  overdue, and otherwise "Counting down". Their order and counts on the page are only tested.
- The days left, overdue mark, day of receipt, deadline and chase day that go to the API, the pages and
  the CSV are the ones above, for a time that the clock gave during that call. In the reply to a write
  and in a reminder, that time is only tested.
- A closed request has no countdown or chase day, and shows the dates, zone and agency's name that it closed with.
- The entry for an edit of the agency has the deadlines that were recorded. If there are any, its
  `event` is `deadline_unchanged` just when they're the same, and is an extension only if the new one
  is later. Its place in the history, and its words on the page, are only tested.
- Each correction's entry names its author, and has the delivery times from just before and after it,
  and no other entry changes the time. That they're read in the right zone, that they keep their places
  among the agency's edits, and their words on the page, are only tested.
- The countdown's words have its number, and say "Overdue" just when it's negative. The proofs stop
  there: putting the values in JSON, CSV columns and the pages' tables is only tested.

**Proved of every change** that a route or a job can save, and checked at each save too:
- A new request takes its agency's closing time and number of days. They only change while it's
  pending, in an edit of its agency. Which requests take the new ones, that the editor has to choose
  that, and looking up the corrected ones, are only tested.
- A correction of a delivery time never raises the days left. The check on that refuses just those that
  would. That the route accepts the others is only tested.
- An edit of an agency that moves a pending request's deadline, or raises its days left, leaves one
  record of the editor, the time, and the deadline and days left before and after. Any other edit
  leaves none, and a record is never changed or removed. The step that records it refuses just those
  rises that the editor hasn't confirmed.
- If a change touches a pending request, its agency or its reminder, and the working day two before
  the deadline hasn't begun, a reminder is left waiting for the start of that day. The step that runs
  then only removes it along with adding a job. That the job is about the right request, that nothing
  else drops a reminder that's due, and that a late entry or correction is mailed about at once, are
  only tested.
- If a change touches a pending request, its agency or its chase mail, a chase mail is left either due,
  or waiting for the start of the next day that gets one. The step that runs then adds a job, if the
  chase day stands and has begun. That nothing else passes over a mail that's due, that missed days
  make one mail, and that a chase day that has already begun sends none at once, are only tested.
- A request is never removed, or rewritten apart from a correction of its closing time and days. It
  saves its dates as it closes, and then never changes. That an entry has the days, the note and the
  author that were sent is only tested.
- Only an editor changes an agency, and a request's agency always exists.

As the server starts, it gives the first release's closed requests their dates, and puts right any
reminder or chase mail that's missing or misplaced. Finding those rows is only tested.

**Proved of reminders and chase mail:** the people to mail are the reporter if they have access, and otherwise the
editors and chiefs who have access and have chosen a password. A try mails nobody who was without
access in the accounts that it read. That each try reads them afresh, and that every one of those
people is reached, are only tested.

**Proved of access:** the API for requests, agencies and the board needs a sign-in, and the routes
that change agencies, keep people or export are for staff. That staff means editors is only tested. A
page that goes through `layout.show` gives a stranger only the sign-in form. That every page with data
does so, and that the editors' pages ask for an editor, are only tested.

**Checked at every save,** but not proved: the limits of 5,000 agencies and 10,000 pending requests.

**Only tested:**
- Sending reminders and chase mail, through outages and crashes, and the live stream. test/fussy_relay.py, which needs
  `openssl`, tries a relay that refuses some addresses.
- Shutting out a leaver's unused invitations, and replacing the chief. test/many_invitations.py has
  been run by hand with 300,000 invitations.
- The words of refusals, and the time zones on offer.
- Who may use each route, and that no reply tells a stranger or a leaver of a request or an agency.
- That valid requests are accepted. On random histories, the server's replies, board, histories, CSV and
  mail are compared with a plain model in six time zones, five of which change their clocks.
- The most agencies, holidays and pending requests that are allowed, and starting on data that earlier
  releases saved. slow/long_histories.py, which the gate doesn't run, tries 800 requests that have the
  most extensions, 50 of which have the longest history. Nor does it run slow/overdue_board.sh, which
  tries 10,000 overdue requests. No test has every limit at once, which would take over 12 GB of memory.
- The pages' script: the forms, the live refresh and reconnecting. test/pages.js runs it under
  `nodejs`, in a stand-in for a browser. No test draws the pages or uses their styles.
