# Request board

A newsroom files public-records requests with many agencies, and each agency has a set number of
working days to answer. This server keeps a live page of the pending requests, each with a countdown
that ticks over at its agency's own midnight.

Reporters enter requests, and record acknowledgments, follow-ups, extensions and answers. They can also
correct a delivery time. Editors keep each agency's time zone, closing time and holidays, invite people,
and export the list as CSV.

The board has three sections. A request is in "Counting down" until its deadline has passed. It's in
"To chase" from its chase day, which is the first working day after the deadline unless a follow-up or
the agency's promise puts that off. In between, it's in "Waiting". A "Mine" switch shows only your own.

The reporter is mailed a reminder two working days before the deadline. They get a chase mail as the
chase day begins, and every fifth working day after it, until that day moves or the request closes. If
the reporter has left, or the mail relay refuses their mail, the editors get it instead.

## Running it

These commands build the server and start it, with its mail printed instead of sent:

    stet build
    SMTP=log MAIL_FROM=board@example.com CHIEF_EMAIL=chief@example.com \
      CHIEF_PASSWORD='a long password' tmp/main

Open http://localhost:8080 and sign in as the chief, who is the first editor. Add an agency under
Agencies, and then enter a request on the board. Invite the others under People.

A script can do the same through the API. In another terminal, this signs in, adds an agency and enters
a request:

    curl -s -c tmp/cookies localhost:8080/api/login \
      --json '{"email": "chief@example.com", "password": "a long password"}'
    agency_id=$(curl -s -b tmp/cookies localhost:8080/api/agencies --json '{"name": "City Clerk",
      "time_zone": "America/New_York", "closes_at": "17:00", "days_to_answer": 5,
      "holidays": ["2027-01-01", "2027-01-18"]}' | cut -d '"' -f 4)
    curl -s -b tmp/cookies localhost:8080/api/requests --json '{"agency_id": "'"$agency_id"'",
      "subject": "Paving contracts", "method": "email", "delivered_at": "2026-12-31T17:30"}'

That request came after closing and before a long weekend, so the reply has `"received_on":"2027-01-04"`
and `"deadline":"2027-01-11"`. It's now on the board.

The server takes these settings from its environment:

| Setting | Meaning |
|-|-|
| `CHIEF_EMAIL`, `CHIEF_PASSWORD` | The chief, who is added once. To replace them, start with an address that has no account: the old chief becomes an editor, whom the new one can shut out |
| `SMTP` | The mail relay's HOST:PORT, or `log` to print mail instead while you try it out |
| `SMTP_LOGIN` | user:password@HOST, if the relay needs it |
| `MAIL_FROM` | The address that mail comes from |
| `PUBLIC_URL` | The site's address, for links in mail. Anywhere but localhost, serve it through an HTTPS proxy |
| `STET_BEHIND_PROXY` | Set it to `https` behind that proxy, or the server won't start |
| `HOST`, `PORT`, `DATA` | Where it listens and saves: 127.0.0.1, 8080 and data/ unless they're set |

Time zone rules are built in, so build it again with a newer toolchain when a country changes its clocks.
Back up the data before upgrading, since an earlier release may not read what this one saves.

## Limits that a newsroom should know

- **A mistyped correction or extension can't be undone.** A correction may never make a deadline later,
  and an extension can't be shortened. Withdraw the request, and enter it again with its real delivery
  time. The new one has the agency's present closing time and days, and none of the old one's history.
- **One press closes a request, and no page lists the closed ones.** A closed request stays at its own
  address, which is in any mail about it. If you close one by mistake, enter it again.
- **A request that's entered overdue may get no mail for a week.** Nor may one that's made overdue after
  its reminder has gone, as by a correction. The board shows it as overdue at once, so look there.
- **Ticking `correct_pending` afterward does nothing.** That box only corrects the requests that have the
  closing time or days that the same edit replaces. Save the old value again without the box, and then save
  the right one with it.
- **Only the chief can take back an invitation to be an editor,** even one that another editor sent. So if
  you mistype the address, ask the chief to shut it out at once.
- **An account that a leaver invited stays, if its password was chosen.** The People page doesn't say who
  invited whom. When an editor leaves, go through it, and have any address that you don't know shut out.
- **One start with a mistyped `CHIEF_EMAIL` demotes the chief,** and starting again with the right address
  doesn't undo that. Start with another address of theirs that has no account, and shut out the mistyped
  one. To be safe, leave `CHIEF_EMAIL` and `CHIEF_PASSWORD` unset after the first start.
- **A relay's sending limit can look like a refusal,** since any 5xx answer to a person's address or mail
  counts as one. The editors may then get a reporter's mail, and once one of them has it, another's copy
  may be given up. Use a relay whose limit you won't reach.
- **A malformed 5xx counts as no answer.** The mail is then tried again for the same person, and doesn't
  go to the editors. Only the server's log tells of it.

## The API

The pages use the same JSON API. "Everyone" below is everyone who's signed in.

| Route, under /api | Who | Body |
|-|-|-|
| `GET /requests` | Everyone | None. It lists the pending ones, with the most urgent first. With `?mine=true`, it lists only those that the caller entered |
| `POST /requests` | Everyone | As in the example above. `method` is `email`, `portal`, `mail`, `fax` or `in_person`. `delivered_at` is an ISO 8601 date and time. It's on the agency's clock unless it has an offset, and is now if it's left out |
| `GET /requests/:id` | Everyone | None. It has the history too |
| `POST /requests/:id/acknowledge`, `/answer`, `/withdraw` | Everyone | `{}`, or a `note` |
| `POST /requests/:id/extend` | Everyone | `days`, and perhaps a `note` |
| `POST /requests/:id/follow-up` | Everyone | Perhaps a `note`, and perhaps `promised_on`, a date from today through 365 days ahead on the agency's clock |
| `POST /requests/:id/correct-delivery` | Everyone | `delivered_at`, which is read as above but is required, and perhaps a `note`. It's refused with 409 `closed` for a closed request, `too_many_corrections` after 20, and `adds_days` if the deadline would be later |
| `GET /changes` | Everyone | None. It sends a `changed` event after each edit, and at each agency's midnight |
| `GET /requests.csv` | Editors | None |
| `GET /agencies` | Everyone | None |
| `POST /agencies`, `PUT /agencies/:id` | Editors | As in the example above. A PUT adds the `version` that it read, and `"record_extensions": true` if it may give requests more days. With `"correct_pending": true`, pending requests that have the old closing time or days take the new ones |
| `GET /people`, `POST /people`, `PUT /people/:id` | Editors | A POST has `email` and `role` (`reporter` or `editor`), and a PUT has `role` and `has_access`. To be sure that a PUT undoes nobody else's change, add the values that you read as `was_role` and `had_access`. If either is no longer true, it gets 409 `stale` and changes nothing |
| `POST /login`, `/forgot`, `/password` | Strangers too | `email` and `password`; `email`; the mailed `code` and a `password` |
| `POST /logout` | Everyone | None |

A pending request has `chase_on` and `needs_chasing`, and `last_followed_up_on` and `promised_on` where
it has them. A closed one has just `"needs_chasing": false`. A follow-up shows in the history as
`followed_up`, with any `promised_on`.

A correction shows in the history as `delivery_corrected`, with a `delivered_at` that has `before` and
`after`, both on the agency's clock.

An edit of the agency shows in a request's history with a `deadline`, which has `before` and `after`.
Its `event` is `extended_by_calendar` if the deadline is later and the days left rose, and otherwise
`deadline_moved` or `deadline_unchanged`.

Send an `idempotency-key` header to make a write safe to repeat for a day. If that key has already saved
a different write, the reply is 409 `key_reused`. The pages also send a UUID as `form-id`, which can save
one write ever, and gets the same refusal after that.

A refusal has an `error` code for scripts, a `message` for people, and perhaps the `field` at fault.

## What's proved, and what's only tested

`stet prove --thorough` checks the proofs, and `stet test --thorough --scripts` runs the tests, which need
`python3`, `nodejs` and `openssl`. The proofs trust Stet's store and its time zone rules, and don't rule
out a panic. Those about dates hold for any holidays and time zone, from 1970 through 9998.

These are **proved**:

- A request counts as received on the right working day, and its deadline is exactly the stated number of
  working days later, plus its extensions. Its days left and its chase day are counted as NOTES.md says.
- It's never overdue before its deadline day has ended at the agency, and never needs chasing before its
  chase day has begun there.
- Its days left only go up through an extension, or through an edit of its agency that's recorded in its
  history, so long as the agency's date never goes back. A follow-up never changes its countdown.
- The board's list has every pending request and no closed one, each with those dates. Each falls in
  exactly one section.
- No request is ever removed, nothing in its history is lost or rewritten, and once a closed one has saved
  its dates, it never changes.
- Every change to a pending request or its agency leaves its next chase mail waiting for the right time,
  and its reminder too if that's still ahead.
- A chase mail is only sent about a request that needed chasing just before it went.
- Each try at a reminder or chase mail only mails people who had access as it began. It only turns to the
  editors if the reporter has no access, or their copy was refused in that try or given up in an earlier one.
- The API for requests and agencies needs a sign-in. Changing agencies, keeping people and exporting need
  a staff role, and only an editor can change an agency.

These are **only tested**:

- What's recorded is what was sent, and the JSON, CSV, pages and mail show it truly. On random histories,
  they're compared with a plain model in six time zones.
- An edit of an agency that adds days needs the editor's confirming, and `correct_pending` corrects the
  right requests.
- Each mail goes on time and reaches the right people, through outages, refusals and crashes. Which of a
  relay's answers count as refusals is only tested too.
- The staff are the editors and the chief, and the pages need a sign-in. A leaver is shut out along with
  their unused invitations, an out-of-date People page is refused, and a new chief replaces the old one.
- Trying a form again records nothing twice, and each refusal is in plain words.
- The pages refresh by themselves. Their script runs in a stand-in for a browser, and no test draws them.
- No time zone takes its date back, from 2027 through 2039.
- The limits in NOTES.md hold, and the server works at each of them. No test has every limit at once. The
  scripts in slow/ try the longest histories and the most overdue requests, and have to be run by hand.
- The server starts on data that earlier releases saved.

## Where to read more

SPEC.md is the owner's brief. NOTES.md has the rules that must always hold, and what was decided where the
brief is silent. AGENTS.md is for whoever changes the code.
