# Notes

## Rules that must always hold

1. A request that arrives after closing time, or on a weekend or holiday, counts as received on the
   agency's next working day.
2. Its deadline is exactly the stated number of working days after that, plus its extensions.
3. Its days left never go up, except through a recorded extension. An edit of its agency that's
   confirmed and recorded counts as one, whatever its entry calls it.
4. It's never shown as overdue before its deadline day has ended in the agency's time zone.
5. Its reporter is mailed two working days before the deadline, even if the server restarts. So while
   that day is ahead, a pending request always has a reminder waiting for it. The reminder goes to
   someone who has access, and never to anyone who hasn't.
6. What was recorded about a request is never lost or rewritten, and a closed one never changes.
7. Only the newsroom sees its requests, and only editors change agencies or export the list.
8. No edit of an agency moves a pending request's deadline, or raises its days left, without a true
   entry in its history.
9. Nobody regains access or a role through an invitation that was unused when they lost it.
10. A follow-up or a promise never moves a deadline, adds days left, hides that a request is overdue,
    or changes the reminder before its deadline.
11. No late request is forgotten: every pending request is in exactly one section of the board, and
    always has its next chase mail waiting.
12. Nobody is told to chase a request that's closed, isn't overdue, or whose chase day is still ahead.
13. Once a request's delivery time is corrected, its day of receipt and deadline are those that the
    corrected time gives, with its extensions on top.
14. A request's history shows every delivery time that it has had, and who changed it.
15. A reminder or chase mail that's still wanted is never given up before the relay has taken it for
    someone who has access.
16. Trying again after a lost reply never records anything twice.
17. Nobody regains access or a role through an out-of-date page.
18. If the relay answers a reporter's reminder or chase mail with any 5xx, to their address or to the
    mail, it's offered to the editors.

## Other rules

- Every agency's weekend is Saturday and Sunday, on its own clock.
- The way of delivery adds no days in transit. For a letter, the reporter enters when it arrived.
- Closing at 00:00 is the start of the day, and 23:59 is its end, so all of that last minute is in
  time. The agency's form says so. Every other closing time is exact, even 23:59:30.
- A pending request that an earlier release counted as late in that minute takes the right dates at the
  upgrade, with no entry in its history. Its mail follows as it does after a correction. A closed one
  keeps its dates.
- A delivery at exactly the closing time is in time. One in the future, before 1970 or with no time
  of day is refused.
- Days left are working days, so the count stands still on weekends and holidays. It's 0 on the
  deadline day, and -1 ("overdue by 1") from the end of that day until the end of the next working day.
- Before the day of receipt, the count includes that day, so it's one more than the stated number.
- Setting the machine's clock back over a midnight, or building with newer time zone rules, can give
  a request a day back, and nothing records it. The first may also repeat a mail.
- While a request is pending, holidays and the time zone are always the agency's present ones.
- Correcting a time zone doesn't move a delivery that was typed on the agency's clock: 18:00 stays
  18:00. One that was entered with an offset, or as "now", is read again in the new zone, unless the
  first release saved it.
- An edit of an agency that raises any request's days left, as a late snow day does, is refused until
  the editor confirms it. A holiday that's still ahead only moves the deadline, so it needs no
  confirming.
- A request keeps the closing time and days that its agency had when it was entered. But if an edit
  chooses `correct_pending`, each pending request that has the closing time being replaced takes the
  new one, and likewise for the days. Extensions count on top, and its reminder follows.
- An edit of an agency that moves a pending request's deadline, either way, adds one entry to its
  history, with the editor and both dates. If only the days left rise, the entry says that the
  deadline is unchanged. It says "Extended" only if the deadline is later and the days left rose.
  Any other edit adds none. Entries that earlier releases recorded read as they did, with no dates.
- A correction of a delivery time is read and checked as a new request's time is, and counted with the
  request's own closing time and days. It may be later than the old time, so long as the day of receipt
  isn't, since it may never make the deadline later. It's recorded even if it changes nothing. A closed
  request refuses as `closed`, even if the time is out of range too.
- A correction's two times are deliveries like any other, so a corrected zone reads them again or leaves
  them alone in the same way. A closed request shows them in the zone that it closed with.
- A correction moves the reminder and the chase mail as an edit of the agency does. If it moves no
  date, it changes no mail.
- An extension counts from the old deadline, even if that has passed. An acknowledgment moves nothing.
- Anyone in the newsroom can record something on any request, and the history names them.
- An answered or withdrawn request leaves the board for good, and stays at its own address. To mend
  a mistake that a correction can't, withdraw the request if it's pending, and enter it again with its
  real delivery time.
- A closed request keeps the dates, the time zone and the agency's name that it closed with. One that
  the first release closed keeps those that it showed just before the upgrade.
- A reminder goes at the agency's midnight, as its day begins, or at once if that has passed. Each
  new deadline gets one, unless it's already overdue when it's entered, extended or corrected. One that
  was still waiting goes even then, and says that it's overdue. If an edit of the agency puts that day
  ahead again, there's another reminder, even for the same deadline.
- If the reporter has no access when the reminder goes, each editor and chief who has access and has
  chosen a password gets it instead. It names the reporter, and says that they no longer have access.
  One that went before the reporter left isn't sent again.
- Any 5xx answer to a person's address, or to the mail that's then offered for them, refuses their copy
  for good, even one that asks for a sign-in or blames the sender. So does an address that can't be
  given to the relay. A 4xx answer, or none, only puts a copy off. A relay that refuses the connection,
  the board's sign-in or the board's own address is down, so the mail waits and no copy is given up.
  None of this applies to invitations or password mail.
- If the relay refuses the reporter's copy for good, it goes to those same people instead, and says
  that the reporter's mail was refused. If the relay only puts it off, it waits for the reporter.
- Until the relay takes someone's copy, a reminder is tried for as long as its request is pending,
  reporter first, with waits that grow to ten minutes. After that, a copy that's refused for good is
  given up, and one that's put off is still tried. A copy may arrive twice after a crash. One that an
  earlier release gave up isn't sent again.
- A follow-up leaves the status as it was. Its promise has to be from today through 365 days ahead, on
  the agency's clock. It stands, even once it has passed, until a later follow-up gives another,
  earlier or later. A closed request refuses as `closed`, even if the promise is out of range too.
- A pending request's chase day is the latest of: the first working day after its deadline; the first
  after its standing promise; and, if its latest follow-up gave no promise, the fifth after the date
  of that follow-up. That date is read in the agency's present zone. An edit of the agency that moves
  only the chase day needs no confirming, and leaves no entry.
- A closed request has no chase day. Its follow-ups and promises show only in its history.
- The board has "To chase" (the chase day has begun at the agency), "Counting down" (not overdue) and
  "Waiting" (the rest). The first and last go by the date of the chase day, whatever the zone. Ties,
  and "Counting down", have the order of the API's list.
- "Mine" goes by who entered a request, not who followed it up. It's part of the board's address, so
  the Board link turns it off. The export always has everyone's requests.
- A chase mail goes as the chase day begins at the agency, and as every fifth working day after it
  begins. It goes to whoever would get a reminder, and is tried and given up as a reminder is. Several
  missed days make one mail. It gives the last follow-up's date, author and note.
- If entering, extending, correcting, an edit of the agency or upgrading gives a request a chase day
  that has already begun, its first chase mail waits for the next of those fifth days.
- A chase mail that hasn't gone yet is dropped if its request closes or its chase day moves, even to
  another day that has begun, or if a corrected zone puts that day ahead again. Nothing else drops it.
- The fifth days are counted with the agency's present holidays and zone. So an edit can put one ahead
  again, which gets another mail, or behind, which gets none.
- A save from the People page is refused as `stale` if that person's role or access isn't what the
  page showed, even if the editor is outranked too. One that was changed and changed back isn't stale.
  A page that an earlier release drew is always stale. It's told from a script by its Referer header.
- Only the chief can demote or shut out an editor. Agencies and accounts are never removed.
- At each start, if `CHIEF_EMAIL` names a chief, whether just added or not, every other chief becomes
  an editor. If it names nobody, or someone who isn't a chief, no role changes. So a former chief's
  address can't be made chief again.
- Shutting someone out, or making an editor a reporter, also shuts out all whom they invited and who
  haven't yet chosen a password, whatever their role, and even if another editor invited them too. No
  other change of role does, nor any save of someone who is already shut out. Giving an invitee access
  back doesn't revive their link, so invite them again. The first three releases didn't save who sent
  an invitation, so theirs are left as they are, as are those of anyone whom an earlier release demoted.
- The agency's form offers UTC, zones whose name has a slash, except Etc/, and the agency's present
  zone. The API accepts any zone, even one like EST that ignores summer time.
- Until its page is loaded again, a form saves one thing at most, however it's changed, and however much
  later it's sent. That goes for the editors' forms too. If an earlier try was saved, an unchanged form
  succeeds for a day. Otherwise the page says that the earlier try was saved, and to reload.
- Every refusal that a form can show is a plain sentence that says what to do.
- There can be 10,000 pending requests, 5,000 agencies and 1,000 holidays for each. A request can
  have 20 corrections of its delivery time, 200 follow-ups, and 100 extensions of up to 1,000 working
  days. It can't be extended past 2,500 working days in all, though a correction of its days may take
  it there. Nothing limits closed requests, which stay in memory, or invitations.
