# Earlier releases

The board has to start on data that any earlier release saved. This page says what each one saved, and
what's in the samples of their data that are kept here. The exact types are in saved/, where files 0001
through 0007 are the first seven releases'. The code that allows for them is in src/past/.

## What each release saved

| Release | What it began to save, and what today's program has to allow for |
|-|-|
| First | Agencies, requests and the times of reminders. A delivery was always a time on the agency's clock, and a closed request had no dates of its own. An agency's edit that added days was an `extended_by_calendar` entry in the request. A reminder's job was just the request's id, and a reminder could be left out. |
| Second | A delivery as it was entered, and a request's dates as it closes. An edit that added days was a `gained_by_calendar` entry. |
| Third | Edits that added days went in a table of their own, "gains", with no deadlines. There could be several chiefs. |
| Fourth | "Gains" became recounts, which have both deadlines and cover every edit that moves one. It added corrected terms, and who sent each invitation. A reminder's job became JSON, with `mailed_ids`. |
| Fifth | Follow-ups, and chase mail. |
| Sixth | Corrections of a delivery time. Like those before it, it took a delivery after 23:59:00 to be too late for a closing time of 23:59, gave up a refused mail at once, and left a demoted editor's invitations alone. Their People pages didn't send what they showed. |
| Seventh | The forms that have saved something, whether a mail has been taken for anyone, and whether the deadlines from the minute after 23:59 have been mended. |
| Eighth | The same as the seventh. Its two types of job, `Reminder` and `ChaseMail`, are now both read as a `MailJob`, which has the same JSON. |

## The samples

Each folder is a data folder that the built program of that release wrote on 2027-01-07, New York time. Don't edit one.

- **first** has two requests that were delivered to one agency at 2026-11-23T10:00. Each gained a day when
  2026-11-27 was made a holiday. Then one was answered, and the other was extended by 2 days.
- **first_at_23_59** has two requests that were delivered at 2027-01-05T23:59:30 to an agency that closes
  at 23:59. Both were due on 2027-01-13, and one was answered.
- **second** has a request like the one that was extended in first.
- **third** has a request that was due on 2026-12-14, and gained a day when 2026-12-25 was made a holiday.
  Another's reminder is waiting for the relay, and second@example.com is a second chief.
- **fourth** has the chief's requests A, which is due on 2027-01-12, and B, which was due on 2026-12-14.
  Another like B was answered.
- **fifth** has a request that was delivered at 2026-12-08T15:00Z, extended by 2 days and followed up. Then
  an edit of its agency corrected its days from 5 to 4.
- **sixth** was saved in the afternoon. Ed is an editor, Bob is a reporter, and Ann has left. Eve invited X
  as an editor, and was then made a reporter.
  - Bob's reminder was refused. Of Ann's, the chief's copy was refused and Ed's was put off.
  - Six more requests were delivered at 23:59:30 to an agency that closes at 23:59. The tests call them
    `ahead`, `soon`, `reminded`, `saturday`, `overdue` and `answered`. That release gave a later deadline
    to each pending one but `saturday`. It had sent the reminders of `reminded`, `saturday` and `overdue`,
    and a promise sets the chase day of `reminded`.
- **eighth** was saved just after 19:00 in New York, which was midnight for its second agency. The relay
  was answering 550 for Ann and the chief, and 452 for Eve. So of the reminder about one of Ann's
  requests, and the chase mail about another, Ed has his copies and Eve's are waiting.
