// The record that an edit of an agency leaves in the history of a pending request.
import time
import ./filing { Countdown }

pub data DeadlineChange { before: time.Date, after: time.Date }  // They may be the same.

// What an edit of its agency did to a pending request's countdown, if it moved the deadline or
// raised the days left. It's shown in the history, after the entries that were there at the time.
pub data Recount {
  at: Moment,
  editor_id: Text,
  earlier_entries: Size,
  days_left_before: Int,
  days: Int,                         // how far the days left rose, which is negative if they fell
  deadline: DeadlineChange? = none,  // The third release left it out, and only recorded rises.
}

// Whether an edit of a request's agency, which took its countdown from `was` to `is_now`, has left
// a true record if it had to, and none otherwise.
pub spec fn is_recount_right(recount: Recount?, was: Countdown, is_now: Countdown) -> Bool {
  is_needed = is_now.deadline != was.deadline or is_now.days_left > was.days_left
  recorded = recount else return not is_needed
  is_needed
    and recorded.days_left_before == was.days_left
    and recorded.days_left_before + recorded.days == is_now.days_left
    and recorded.deadline is some(dates)
    and dates.before.day_number() == was.deadline
    and dates.after.day_number() == is_now.deadline
}

pub fn records_edit(recount: Recount?, was: Countdown, is_now: Countdown) -> Bool {
  claim result == is_recount_right(recount, was, is_now)

  rise = is_now.days_left - was.days_left
  if is_now.deadline == was.deadline and rise <= 0 { return recount is none }
  Recount { days_left_before, days, deadline: some(dates), .. } = recount else return false
  (days_left_before, days) == (was.days_left, rise)
    and (dates.before.day_number(), dates.after.day_number()) == (was.deadline, is_now.deadline)
}

// So an edit of an agency never leaves a request with more days than its record accounts for, or
// with a deadline that its record doesn't give.
pub proof fn edits_are_never_hidden(recount: Recount?, was: Countdown, is_now: Countdown) {
  require records_edit(recount, was, is_now)
  claim is_now.days_left - was.days_left <= (recount?.days else 0)
  claim is_now.deadline
    == if recount is some(it) and it.deadline is some(dates) {
      dates.after.day_number()
    } else {
      was.deadline
    }
}
