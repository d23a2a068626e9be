# Reviews

## 2027-01-07, of 885a2c3

**No bug found.**

### What was tried

All of this ran against the built server and a local mail relay, apart from two cases on a simulated clock.

- 9,000 random entries, corrections, extensions, follow-ups and edits of agencies, in eight time zones
  and with kills between them. Every date, count, refusal and history matched a model that was written
  for this review.
- 38 odd or broken ways to write a delivery time, both entering and correcting. Odd holidays, zones,
  names and addresses. Control characters and formulas in the mail and the export.
- A real midnight at an agency, with 20 requests being corrected across it. All 40 mails went once each.
- Strangers, leavers, writes from another site, and a repeated write before and after a kill.
- A relay that puts off or refuses 40 mails to one reporter. Another reporter's still went at once.
- 10,000 pending requests with 20 corrections and 10 follow-ups each, among 1,000 holidays. The board,
  the export, an edit of the agency and a restart each took under a second.
- A second server on the same data, and data that was cut short. Both refuse to start, and say why.

The pages' script was only read, since there was no browser. Upgrading older data wasn't tried.

### For the owner to decide

Each of these was seen, and could hurt someone. The first is the open question in NOTES.md, and most
of the rest follow from its rules. The agency is in New York, closes at 17:00, has 5 days and has a
holiday on 2027-01-18. Today is 2027-01-07.

1. **A mistyped correction can't be undone.** A request was delivered 2027-01-06T10:00 and extended by
   10 days. Correct it to 2026-01-05T10:00, with last year by mistake. It's at -248, and its reporter
   is mailed that it's overdue. The right time and the old time both get 409 `adds_days`. So does an
   honest correction from 10:00 to 17:30, though the ticket sets no such limit. The refusal says to
   withdraw it and enter it again, which is what the ticket set out to end. That also takes the
   agency's present days: once those were 10, a request due 2027-01-13 came back due 2027-01-21.
   Should a recorded correction be allowed to add days?
2. **A mistyped extension can't be undone either.** With 100 days in place of 10, a request delivered
   2027-01-05T10:00 is due 2027-06-02, and its mail waits until then. Withdrawing it is the only mend.
3. **A request can become overdue with no mail for a week.** One delivered 2027-01-04T10:00 has had its
   reminder, which gives 2027-01-11. A colleague corrects it to 2026-12-30T10:00, so it was due
   yesterday. It needs chasing at once, but its reporter's next mail is on 2027-01-14. Nor is there a
   mail at once for a request that's entered a day overdue, or that a corrected zone makes overdue.
4. **A refused reminder reaches nobody.** If the relay answers `552 5.2.2 mailbox full` or `550 5.1.1 no
   such user` for a reporter who has access, the reminder is given up after one try. The editors aren't
   mailed, and only the server's log tells of it.
5. **An editor who is shut out can keep a second account.** They invite another address of their own as
   an editor, and choose its password before they leave. It still exports the list afterward, and the
   list of people doesn't say who invited it.
6. **An old People page can let a leaver back in.** One editor shuts Ann out. Another then saves a new
   role for her, as from a page that still has "Has access" ticked. She can sign in again, and nobody
   is warned. An agency's form refuses such a stale edit.
7. **One start with a mistyped `CHIEF_EMAIL` demotes the chief for good.** The mistyped address becomes
   the chief, and starting again with the right one doesn't change that.
8. **Closing at 23:59 isn't quite the end of the day,** as the agency's form says that it is. A delivery
   at 2027-01-05T23:59:30 counts as received on 2027-01-06. A time that's left blank has seconds too.
9. **Setting the machine's clock back over a midnight gives a day back.** A request went from 2 days
   left to 3, with nothing in its history.
