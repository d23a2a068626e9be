# Reviews

## 2027-01-07, of 885a2c3

**No bug found.**

### What was tried

All of this ran against the built server and a local mail relay, apart from two cases on a simulated clock.

- 9,000 random entries, corrections, extensions, follow-ups and edits of agencies, in eight time zones
  and with kills between them. Every date, count, refusal and history matched a model that was written
  for this review.
- 38 odd or broken ways to write a delivery time, both entering and correcting. Odd holidays, zones,
  names and addresses. Control characters and formulas in the mail and the export.
- A real midnight at an agency, with 20 requests being corrected across it. All 40 mails went once each.
- Strangers, leavers, writes from another site, and a repeated write before and after a kill.
- A relay that puts off or refuses 40 mails to one reporter. Another reporter's still went at once.
- 10,000 pending requests with 20 corrections and 10 follow-ups each, among 1,000 holidays. The board,
  the export, an edit of the agency and a restart each took under a second.
- A second server on the same data, and data that was cut short. Both refuse to start, and say why.

The pages' script was only read, since there was no browser. Upgrading older data wasn't tried.

### For the owner to decide

Each of these was seen, and could hurt someone. The first is the open question in NOTES.md, and most
of the rest follow from its rules. The agency is in New York, closes at 17:00, has 5 days and has a
holiday on 2027-01-18. Today is 2027-01-07.

1. **A mistyped correction can't be undone.** A request was delivered 2027-01-06T10:00 and extended by
   10 days. Correct it to 2026-01-05T10:00, with last year by mistake. It's at -248, and its reporter
   is mailed that it's overdue. The right time and the old time both get 409 `adds_days`. So does an
   honest correction from 10:00 to 17:30, though the ticket sets no such limit. The refusal says to
   withdraw it and enter it again, which is what the ticket set out to end. That also takes the
   agency's present days: once those were 10, a request due 2027-01-13 came back due 2027-01-21.
   Should a recorded correction be allowed to add days?
2. **A mistyped extension can't be undone either.** With 100 days in place of 10, a request delivered
   2027-01-05T10:00 is due 2027-06-02, and its mail waits until then. Withdrawing it is the only mend.
3. **A request can become overdue with no mail for a week.** One delivered 2027-01-04T10:00 has had its
   reminder, which gives 2027-01-11. A colleague corrects it to 2026-12-30T10:00, so it was due
   yesterday. It needs chasing at once, but its reporter's next mail is on 2027-01-14. Nor is there a
   mail at once for a request that's entered a day overdue, or that a corrected zone makes overdue.
4. **A refused reminder reaches nobody.** If the relay answers `552 5.2.2 mailbox full` or `550 5.1.1 no
   such user` for a reporter who has access, the reminder is given up after one try. The editors aren't
   mailed, and only the server's log tells of it.
5. **An editor who is shut out can keep a second account.** They invite another address of their own as
   an editor, and choose its password before they leave. It still exports the list afterward, and the
   list of people doesn't say who invited it.
6. **An old People page can let a leaver back in.** One editor shuts Ann out. Another then saves a new
   role for her, as from a page that still has "Has access" ticked. She can sign in again, and nobody
   is warned. An agency's form refuses such a stale edit.
7. **One start with a mistyped `CHIEF_EMAIL` demotes the chief for good.** The mistyped address becomes
   the chief, and starting again with the right one doesn't change that.
8. **Closing at 23:59 isn't quite the end of the day,** as the agency's form says that it is. A delivery
   at 2027-01-05T23:59:30 counts as received on 2027-01-06. A time that's left blank has seconds too.
9. **Setting the machine's clock back over a midnight gives a day back.** A request went from 2 days
   left to 3, with nothing in its history.

## 2027-01-07, of fc24548

**No bug found.** This review looked where the one above didn't.

### What was tried

- **Upgrades.** Each of the five earlier releases was built, filled by 400 random steps, killed and
  upgraded, both directly and through the others. Requests, histories, sign-ins, unused invitations
  and idempotency keys all carried over, and no upgrade sent mail. An upgrade of 29,900 requests took
  2 s, and one that was killed eight times lost nothing. Each earlier release refuses today's data,
  and leaves it as it was.
- **The data folder,** with a file that can't grow, replaced while in use, and reached through a link.
  The first two refuse writes, and nothing that was accepted was lost.
- **The pages' script,** in test/browser.js, since there's still no browser: a lost reply, a stale
  form, and a real midnight, at which the row moved to "To chase" within a second.
- **Watchers.** 40 of them on 10,000 requests, spread over 5,000 agencies with 1,000 holidays each,
  loaded each change in about 2 s. With agencies in all 600 zones, the server ends some streams, so
  their pages have to reconnect. With 40 zones it ended none.
- **A relay that fails everyone,** in 13 ways, such as hanging, a bad login, a refused sender and a
  daily limit. In 12, every reminder went within five minutes of its mending. The other is below.
- Every zone's name on the agency's form, 599 edits in one history, a repeat of a write whose reply is
  over 1 MB, the settings for an HTTPS proxy, and sessions and links after a change of role or password.

### For the owner to decide

Each of these was seen. The agency and the date are as above, and each request was delivered
2027-01-05T10:00 unless it says otherwise.

1. **A retry can record an extension twice.** The reply to an extension of 10 days is lost, and the
   page says "It's safe to try again". The reporter adds a note, and tries again. Both are recorded, so
   the request is due 2027-02-10 in place of 2027-01-27, and that can't be undone. A retry is only safe
   if the form is unchanged, which the page doesn't say.
2. **A relay that's set up wrongly can lose every reminder.** For ten seconds it answers each recipient
   with `550 relay not permitted`. Three reminders come due then, for requests delivered
   2027-01-04T10:00. None went once it was mended, and only the log says that they were given up. This
   widens matter 4 above, since nothing is wrong with anyone's address.
3. **A demoted editor can make themselves an editor again.** They invite a second address as an editor,
   and the chief then makes them a reporter. The unused link still works, and the new account gives the
   first its role back. Only shutting someone out ends their invitations.
4. **An editor can't take back their own invitation of an editor.** If they mistype the address,
   shutting it out gets 403 `outranked`. Until the chief does it, whoever got the mail can choose a
   password and export the list.
5. **Forgetting `correct_pending` can't be mended by ticking it afterward.** An editor corrects 5 days
   to 3 without it, and then saves again with it. That succeeds with no warning, but the request is
   still due 2027-01-12, and not 2027-01-08, since 5 is no longer the value being replaced.
6. **One press closes a request for good.** "Record the answer" asks for no confirming. The request
   leaves the board, and no page lists closed ones, so finding its history again takes its address.
