# Notes

## Open questions

1. **What if correcting a calendar would give a request more days?** The spec wants deadlines to
   skip every holiday, and also wants days left never to rise without a recorded extension. A snow
   day that's entered late can't do both. Such an edit is refused until the editor confirms it, and
   is then recorded as an extension on each request that gains days. A holiday that's still ahead
   moves the deadline without changing the working days left, so it needs no confirming.
2. **Does the way of delivery change the day of receipt?** The spec gives no days in transit, so it
   doesn't. For a letter, the reporter enters when it reached the agency.
3. **Is every agency's weekend Saturday and Sunday?** It's taken to be, on the agency's own clock,
   since the spec doesn't list weekends among the things that editors keep.

## Rules that must always hold

1. A request that arrives after closing time, or on a weekend or holiday, counts as received on the
   agency's next working day.
2. Its deadline is exactly the stated number of working days after that, plus its extensions.
3. Its days left never go up, except through a recorded extension.
4. It's never shown as overdue before its deadline day has ended in the agency's time zone.
5. Its reporter is mailed two working days before the deadline, even if the server restarts.
6. What was recorded about a request is never lost or rewritten.
7. Only the newsroom sees its requests, and only editors change agencies or export the list.
