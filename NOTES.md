# Notes

## Rules that must always hold

1. A request that arrives after closing time, or on a weekend or holiday, counts as received on the
   agency's next working day. Its deadline is exactly the stated number of working days after that, plus
   its extensions. If its delivery time has been corrected, both come from the corrected time.
2. Its days left never go up, except through a recorded extension. An edit of its agency that's
   confirmed and recorded counts as one, whatever its entry calls it.
3. It's never shown as overdue before its deadline day has ended in the agency's time zone.
4. A follow-up or a promise never moves a deadline, adds days left, hides that a request is overdue,
   or changes the reminder before its deadline.
5. What was recorded about a request is never lost or rewritten, and a closed one never changes. Its
   history shows every delivery time that it has had, and who changed it. It also has a true entry for
   each edit of its agency that moved its deadline or raised its days left.
6. No request is forgotten, even if the server restarts. Every pending one is in exactly one section of
   the board, and has its next chase mail waiting. Its reminder goes two working days before its deadline,
   and is always waiting while that day is ahead.
7. Nobody is told to chase a request that's closed, isn't overdue, or whose chase day is still ahead.
8. A reminder or chase mail goes to the reporter. It's offered to the editors if the reporter has no
   access, or the relay answers their address or their mail with any 5xx. It never goes to anyone who
   has no access, and while it's still wanted, it's never given up before the relay has taken it for someone.
9. Only the newsroom sees its requests, and only editors change agencies or export the list.
10. Nobody regains access or a role through an out-of-date page, or through an invitation that was
    unused when they lost it.
11. Trying again after a lost reply never records anything twice.

## Other rules

### Counting

- Every agency's weekend is Saturday and Sunday, on its own clock.
- The way of delivery adds no days in transit. For a letter, the reporter enters when it arrived.
- A delivery at exactly the closing time is in time. Closing at 00:00 is the start of the day, and 23:59
  is its end, so all of that last minute is in time. Every other closing time is exact, even 23:59:30.
- A delivery time that's in the future, is before 1970 or has no time of day is refused.
- Days left are working days, so the count stands still on weekends and holidays. It's 0 on the
  deadline day, and -1 ("overdue by 1") from the end of that day until the end of the next working day.
  Before the day of receipt, the count includes that day, so it's one more than the stated number.
- An extension counts from the old deadline, even if that has passed. An acknowledgment moves nothing.
- Setting the machine's clock back over a midnight, or building with newer time zone rules, can give
  a request a day back, and nothing records it. The first may also repeat a mail.

### Recording what happens

- Anyone in the newsroom can record something on any request, and the history names them.
- A correction of a delivery time is counted with the request's own closing time and days. It may be
  later than the old time, so long as the day of receipt isn't. It's recorded even if it changes nothing.
- A follow-up doesn't change the status. Its promise stands, even once it has passed, until a later
  follow-up gives another, earlier or later.
- If an entry could be refused for several reasons, a closed request comes first. Then come a delivery
  time that isn't valid, a limit on the request's entries, and last a promise that's out of range or a
  correction that adds days.
- A closed request keeps the dates, the time zone and the agency's name that it closed with. Its
  follow-ups and promises show only in its history.
- Until its page is loaded again, a form saves one thing at most, however it's changed, and however much
  later it's sent. If an earlier try was saved, an unchanged form succeeds for a day. Otherwise the page
  says that the earlier try was saved, and to reload.
- Every refusal that a form can show is a plain sentence that says what to do.

### Editing an agency

- A pending request always has its agency's present holidays and time zone. It keeps the closing time and
  days that it was entered with, unless an edit chooses `correct_pending`. That corrects each of the two
  separately, and extensions count on top.
- A new time zone doesn't move a delivery time that was typed on the agency's clock: 18:00 stays 18:00.
  One that was entered with an offset, or as "now", is read again in the new zone. The same goes for a
  correction's two times.
- An edit that raises any request's days left, as a late snow day does, is refused until the editor
  confirms it. A holiday that's still ahead only moves the deadline, so it needs no confirming.
- An edit adds one entry to a request's history if it moves the deadline either way, or raises the days
  left, and otherwise none. The entry has the editor and both dates. It says "Extended" only if the
  deadline is later and the days left rose.
- The agency's form offers UTC, zones whose name has a slash, except Etc/, and the agency's present
  zone. The API accepts any zone, even one like EST that ignores summer time.

### The board

- A pending request's chase day is the latest of: the first working day after its deadline; the first
  after its standing promise; and, if its latest follow-up gave no promise, the fifth after the date
  of that follow-up. That date is read in the agency's present zone.
- "To chase" and "Waiting" go by the date of the chase day, whatever the zone. Ties, and "Counting down",
  have the order of the API's list.
- "Mine" goes by who entered a request, not who followed it up. It's part of the board's address, so
  the Board link turns it off. The export always has everyone's requests.

### When mail goes

- A reminder goes at the agency's midnight, as its day begins, or at once if that has passed. Each
  new deadline gets one, unless it's already overdue. One that was still waiting goes even then, and says
  that it's overdue. If an edit of the agency puts its day ahead again, there's another reminder, even
  for the same deadline.
- A chase mail goes at the agency's midnight too, and gives the last follow-up's date, author and note.
  Several missed days make one mail. If a request is given a chase day that has already begun, its first
  chase mail waits for the next of its fifth days.
- The fifth days are counted with the agency's present holidays and zone. So an edit can put one ahead
  again, which gets another mail, or behind, which gets none.
- A chase mail that hasn't gone yet is dropped if its request closes or its chase day moves, even to
  another day that has begun, or if a new time zone puts that day ahead again. Nothing else drops it.

### Who gets a reminder or chase mail

- In the reporter's place, it goes to each editor and chief who has access and has chosen a password. It
  names the reporter, and says whether they have left or their mail was refused. A mail that went before
  the reporter left isn't sent again.
- An address that can't be given to the relay counts as refused. A 4xx, or no answer, only puts a copy
  off, and a reporter's then waits for them. A relay that refuses the connection, the board's sign-in or
  the board's own address is down, so the mail waits.
- Until the relay takes someone's copy, each try begins with the reporter, and the waits grow to ten
  minutes. After that, a copy that's refused is given up, and one that's put off is still tried. A copy
  may arrive twice after a crash.

### People

- Only the chief can demote or shut out an editor. Agencies and accounts are never removed.
- A save from the People page is refused as `stale` if that person's role or access isn't what the
  page showed, even if the editor is outranked too. One that was changed and changed back isn't stale.
  A save with no `was_role` is always stale if its Referer is the People page.
- Shutting someone out, or making an editor a reporter, also shuts out all whom they invited and who
  haven't yet chosen a password, whatever their role, and even if another editor invited them too. No
  other change of role does, nor any save of someone who is already shut out. Giving an invitee access
  back doesn't revive their link, so invite them again.
- At each start, if `CHIEF_EMAIL` names a chief, whether just added or not, every other chief becomes
  an editor. If it names nobody, or someone who isn't a chief, no role changes.

### Limits

- There can be 10,000 pending requests, 5,000 agencies and 1,000 holidays for each. A request can
  have 200 follow-ups, and 100 extensions of up to 1,000 working days. It can't be extended past 2,500
  working days in all, though `correct_pending` may take it there. Nothing limits closed requests, which
  stay in memory, or invitations.

### Data from earlier releases

- A request that the first release closed keeps the dates that it showed just before the upgrade. A
  delivery time that it saved counts as typed on the agency's clock.
- An edit of an agency that the first three releases recorded shows no dates. They didn't save who sent
  an invitation, so theirs don't end when the sender loses access.
- A pending request that the first six releases counted as late in the minute after 23:59 takes the right
  dates at the upgrade, with no entry in its history, and its mail follows.
