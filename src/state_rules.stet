// The test for each rule that `State.rules` lists, in the same order. Each is given the stored data
// from before and after a change, and returns true if the change keeps to the rule.
import ./agency { AgencyDay }
import ./filing { Filing }
import ./recount { Recount, records_edit }
import ./state { Chase, Role, State }

pub fn every_agency_exists(before: State, after: State) -> Bool {
  after.filings.all_new_values(before.filings, it => it.agency_id, id => after.agencies.has(id))
    and after.agencies.all_changes(before.agencies, (_, _, agency) => agency is not none)
}

pub fn new_requests_have_agency_terms(before: State, after: State) -> Bool {
  after.filings.all_changes(before.filings, (id, was, _) => {
    (none, some(filing)) = (was, after.filing(id)) else return true
    agency = after.agencies.get(filing.agency_id) else return false
    filing.terms() == agency.terms()
  })
}

pub fn requests_are_only_added_to(before: State, after: State) -> Bool {
  after.filings.all_changes(before.filings, (id, _, is_now) => only_adds(before.filing(id), is_now))
}

// Whether a change leaves a request as it was, apart from new entries in a pending one's history,
// and a final timeline for one that had none.
fn only_adds(before: Filing?, after: Filing?) -> Bool {
  was = before else return true
  is_now = after else return false
  kept = if was.is_pending() {
    is_now.history.first_items(was.history.size)
  } else {
    is_now.history[..]
  }

  was.final_timeline is none
    and kept == was.history[..]
    and was == Filing { ..is_now, history: was.history, final_timeline: none }
}

pub fn closed_requests_keep_dates(before: State, after: State, now: Moment) -> Bool {
  after.filings.all_changes(before.filings, (_, was, is_now) => {
    filing = is_now else return true
    was_closed = was is some(it) and not it.is_pending()
    filing.is_pending() or has_present_timeline(after, filing, was_closed, now)
  })
}

// A request that was already closed is only saved again if the first release closed it.
fn has_present_timeline(state: State, filing: Filing, was_closed: Bool, now: Moment) -> Bool {
  day = (state.agencies.get(filing.agency_id) else return false).at(now)
  if was_closed {
    return filing.final_timeline == some(filing.first_release_timeline(day))
  }

  filing.final_timeline == some(filing.timeline(day, filing.countdown(day)))
}

// `only_extensions_add_days` proves that time never adds days, and nor do most entries. That leaves
// extensions, which may, and two that have rules: a corrected delivery, and an edit of an agency.
pub fn corrections_add_no_days(before: State, after: State, now: Moment) -> Bool {
  after.filings.all_changes(
    before.filings,
    (id, _, _) => not gains_by_correction(before, after, id, now),
  )
}

fn gains_by_correction(before: State, after: State, id: Str, now: Moment) -> Bool {
  (some(was), some(is_now)) = (before.filing(id), after.filing(id)) else return false
  if is_now.present_delivery() == was.present_delivery() { return false }

  day = (after.agencies.get(is_now.agency_id) else return false).at(now)
  is_now.countdown(day).days_left > was.countdown(day).days_left
}

pub fn only_editors_change_agencies(before: State, after: State, rank: Int) -> Bool {
  after.agencies.all_changes(before.agencies, (_, _, _) => rank >= Role.editor.rank)
}

pub fn terms_only_change_with_agency(before: State, after: State) -> Bool {
  after.corrected_terms.all_changes(before.corrected_terms, (id, _, _) => {
    filing = before.filing(id) else return false
    old_agency = before.agencies.get(filing.agency_id) else return false
    new_agency = after.agencies.get(filing.agency_id) else return false
    filing.is_pending()
      and new_agency.version != old_agency.version
      and after.filing(id) == some(filing.corrected(old_agency.terms(), new_agency.terms()))
  })
}

pub fn agency_edits_are_recorded(before: State, after: State, now: Moment) -> Bool {
  after.agencies.all_changes(before.agencies, (agency_id, was, is_now) => {
    (some(old_agency), some(new_agency)) = (was, is_now) else return true
    (old_day, new_day) = (old_agency.at(now), new_agency.at(now))
    before.pending_with(agency_id).all(((id, filing)) => {
      key = (id, new_agency.version)
      added: Recount? = if before.recounts.has(key) { none } else { after.recounts.get(key) }
      edited = after.filing(id) else return false
      records_edit(added, filing.countdown(old_day), edited.countdown(new_day))
    })
  })
}

pub fn recounts_are_of_this_edit(before: State, after: State, user_id: Str, now: Moment) -> Bool {
  after.recounts.all_changes(before.recounts, (key, was, is_now) => {
    (none, some(recount)) = (was, is_now) else return false
    recount.editor_id == user_id
      and recount.at == now
      and is_from_this_edit(before, after, key.0, key.1, recount)
  })
}

// Whether a new recount is one of those that `agency_edits_are_recorded` tests, and comes last in
// its history.
fn is_from_this_edit(before: State, after: State, id: Str, version: Int, recount: Recount) -> Bool {
  filing = before.filings.get(id) else return false
  filing.is_pending()
    and recount.earlier_entries == filing.history.size
    and version_of(before, filing.agency_id) != some(version)
    and version_of(after, filing.agency_id) == some(version)
}

// One change can't save all of an agency's requests, since their histories may be long.
pub fn agency_edits_save_no_requests(before: State, after: State) -> Bool {
  after.agencies.all_changes(before.agencies, (_, _, _) => false)
    or after.filings.all_changes(before.filings, (_, _, _) => false)
}

pub type MailKind = reminder | chase

// A mail can go wrong by a change to its own row, to its request or to that one's agency.
pub fn mail_waits(kind: MailKind, before: State, after: State, now: Moment) -> Bool {
  State { agencies, filings, reminders, chases, .. } = after
  own_rows_pass = match kind {
    :reminder =>
      reminders.all_changes(before.reminders, (id, _, _) => has_mail(kind, before, after, id, now))
    :chase =>
      chases.all_changes(before.chases, (id, _, _) => has_mail(kind, before, after, id, now))
  }

  own_rows_pass
    and filings.all_changes(before.filings, (id, _, _) => has_mail(kind, before, after, id, now))
    and agencies.all_changes(before.agencies, (agency_id, _, agency) => {
      day = (agency else return true).at(now)
      after.pending_with(agency_id)
        .all(((id, filing)) => kind.is_waiting(after, id, filing, day, now))
    })
}

// This passes over an edited agency's requests, which are tested together so that their calendar is
// built once.
fn has_mail(kind: MailKind, before: State, after: State, id: Str, now: Moment) -> Bool {
  filing = after.filing(id) else return true
  if not filing.is_pending() { return true }
  if version_of(before, filing.agency_id) != version_of(after, filing.agency_id) { return true }

  agency = after.agencies.get(filing.agency_id) else return true
  kind.is_waiting(after, id, filing, agency.at(now), now)
}

pub fn MailKind.is_waiting(
  self,
  state: State,
  id: Str,
  filing: Filing,
  agency: AgencyDay,
  now: Moment,
) -> Bool {
  match self {
    :reminder => is_reminder_waiting(state.reminders.get(id), filing, agency, now)
    :chase => is_chase_waiting(state.chases.get(id), filing, agency, now)
  }
}

// Whether a pending request has a reminder waiting for its day, if that's ahead. After that day has
// begun, it has to be due or gone.
pub fn is_reminder_waiting(
  reminder: Moment?,
  filing: Filing,
  agency: AgencyDay,
  now: Moment,
) -> Bool {
  at = agency.reminder_time(filing.countdown(agency).deadline)
  if at > now { reminder == some(at) } else { (reminder else now) <= now }
}

// Whether a pending request has a chase mail waiting for the next day that gets one. Once its chase
// day has begun, the mail may be due instead.
pub fn is_chase_waiting(chase: Chase?, filing: Filing, agency: AgencyDay, now: Moment) -> Bool {
  Chase { day, next_at, .. } = chase else return false
  day == filing.chase_day(agency)
    and (next_at == agency.next_chase_time(day) or (next_at <= now and day <= agency.today))
}

fn version_of(state: State, agency_id: Str) -> Int? {
  state.agencies.read(agency_id, agency => agency.version)
}

pub fn invitations_keep_senders(before: State, after: State, user_id: Str) -> Bool {
  after.invitations.all_changes(
    before.invitations,
    (key, _, sent) => sent is not none and key.0 == user_id,
  )
}

pub fn saved_forms_stay(before: State, after: State) -> Bool {
  after.saved_forms.all_old_rows(before.saved_forms, _ => false)
}
