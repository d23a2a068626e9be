// Mails about a late request as its chase day begins at the agency, and as every fifth working day
// after that begins. A row in `State.chases` always waits for the next of those times.
import ./agency { AgencyDay }
import ./filing { Filing }
import ./state { Chase, State, is_chase_waiting }

// Call this after any change to a pending request or its agency.
pub fn schedule(edit state: State, id: Str, filing: Filing, agency: AgencyDay, now: Moment) {
  spec chase_day = filing.chase_day(agency)
  claim is_chase_waiting(state.chases.row(id), filing, agency, now)
  claim state.chases.differs_only_at(old state.chases, id)

  // A mail that has come due is kept for just as long as its chase day stands, and none is added.
  claim state.chases.row(id) is some(chase)
    and if (old state).chases.row(id) is some(was) and was.day == chase_day <= agency.today {
      chase.last_due == was.last_due
        and chase.next_at
          == if was.next_at <= now { was.next_at } else { agency.next_chase_time(chase_day) }
    } else {
      chase.last_due is none and chase.next_at == agency.next_chase_time(chase_day)
    }

  day = filing.chase_day(agency)
  var chase = Chase { day, next_at: agency.next_chase_time(day) }
  if state.chases.get(id) is some(saved) and saved.day == day and day <= agency.today {
    chase.last_due = saved.last_due
    if saved.next_at <= now { chase.next_at = saved.next_at }
  }

  state.chases.put(id, chase)
}
