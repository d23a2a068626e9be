// The stored data, and the rules that every change to it has to follow.
import unicode
import uuid
import server/members
import server/saved_state { Tx }
import server/store
import ./agency { Agency, AgencyDay, Terms }
import ./calendar { Day }
import ./filing { Filing }
import ./recount { Recount, records_edit }

// A higher role includes the lower ones. The chief is the editor whom the operator sets up.
pub table Role | rank: Int {
  reporter     | 0
  editor       | 1
  chief        | 2
}

pub data AgencyIndexes { name: store.Index<Text>, time_zone: store.Index<Text> }

pub AgencyIndexes is store.Indexes<Text, Agency> {
  fn add_keys(edit self, _id: Text, agency: Agency) {
    @name.add_unique(unicode.name_key(agency.name))
    @time_zone.add(agency.time_zone)
  }
}

pub data FilingIndexes { pending_with: store.Index<Text> }

pub FilingIndexes is store.Indexes<Text, Filing> {
  fn add_keys(edit self, _id: Text, filing: Filing) {
    if filing.is_pending() { @pending_with.add(filing.agency_id) }
  }
}

pub data ReminderIndexes { due: store.Due }

pub ReminderIndexes is store.Indexes<Text, Moment> {
  fn add_keys(edit self, _id: Text, at: Moment) { @due.add(at) }
}

// Where a pending request's chase mail stands.
pub data Chase {
  day: Day,         // the chase day that these times are counted from
  next_at: Moment,  // If this has passed, it's about to become a job.
  // the latest time that became a job, which is the only one still wanted
  last_due: Moment? = none,
}

pub data ChaseIndexes { due: store.Due }

pub ChaseIndexes is store.Indexes<Text, Chase> {
  fn add_keys(edit self, _id: Text, chase: Chase) { @due.add(chase.next_at) }
}

pub type State {
  pub agencies: store.Table<Text, Agency, store.InMemory, AgencyIndexes> = store.Table(),
  pub filings: store.Table<Text, Filing, store.InMemory, FilingIndexes> = store.Table(),
  // By the request's id, and the version of its agency that the edit made. They're kept apart
  // from the requests so that an edit of an agency needn't save those again.
  pub recounts: store.Table<(Text, Int), Recount> = store.Table(),
  // By the request's id, and kept apart for the same reason. They override the request's own.
  pub corrected_terms: store.Table<Text, Terms> = store.Table(),
  // When to remind each request's reporter, by the request's id.
  pub reminders: store.Table<Text, Moment, store.InMemory, ReminderIndexes> = store.Table(),
  // By the request's id.
  pub chases: store.Table<Text, Chase, store.InMemory, ChaseIndexes> = store.Table(),
  // When each invitation was last sent, by the ids of its sender and of the person invited.
  pub invitations: store.Table<(Text, Text), Moment> = store.Table(),
  // When each form on a page saved something, by the id that the page gave it.
  pub saved_forms: store.Table<uuid.Uuid, Moment> = store.Table(),
  // Whether `repairs` has seen to the deadlines that moved when 23:59 became the end of the day.
  pub has_mended_23_59: Bool = false,
  pub readonly revision: Int = 0,  // It goes up whenever an agency or a request changes.
}

// The table of recounts keeps the name that it was first saved under, when it only had the edits
// that gave a request more days. With any other name, those rows would be lost.
pub State is store.Tables { recounts as "gains" }

pub fn State.agency(self, id: Str) -> Agency {
  @agencies.get(id) else panic("a request's agency is never removed")
}

// A request as it stands, with any correction of its terms.
pub fn State.filing(self, id: Str) -> Filing? { @as_corrected(id, try @filings.get(id)) }

fn State.as_corrected(self, id: Str, saved: Filing) -> Filing {
  saved.with_terms(@corrected_terms.get(id) else saved.terms())
}

pub fn State.pending_with(self, agency_id: Str) -> List<(Text, Filing)> {
  claim every pair in result {
    @filing(pair.0) == some(pair.1) and pair.1.is_pending() and pair.1.agency_id == agency_id
  }

  claim every id: Text {
    if @filing(id) is some(filing) and filing.is_pending() and filing.agency_id == agency_id {
      result.has((id, filing))
    }
  }

  @filings
    .all_with_key(it => it.pending_with, agency_id)
    .to_list()
    .map(((id, saved)) => (id, @as_corrected(id, saved)))
}

// An id for a new agency or request. `tx.new_id` never gives one twice, but a proof can't know
// that. Without this test, it would have to allow for an agency that's new and already has
// requests, or a new request whose terms are already corrected, and those would break the rules.
pub fn State.unused_id(self, edit tx: Tx) -> Text {
  id = tx.new_id()
  if @agencies.has(id) or not @pending_with(id).is_empty() or @corrected_terms.has(id) {
    panic("the store never gives an id twice")
  }

  id
}

pub const database = saved_state.Database<State>.new()

pub const store_options: saved_state.Options = saved_state.Options {
  members: members.Options { token_transport: :cookie, names: :confirmed_emails },
}

pub State is saved_state.Stored {
  keeps_members = true
  keeps_jobs = true

  fn add_to_change(before: State, edit after: State, edit _tx: Tx) {
    is_unchanged = after.agencies.all_changes(before.agencies, (_, _, _) => false)
      and after.filings.all_changes(before.filings, (_, _, _) => false)
    if not is_unchanged { after.revision += 1 }
  }

  fn rules(before: State, after: State, edit tx: Tx) {
    // A new table won't compile until it's listed here.
    State {
      agencies,
      filings,
      recounts,
      corrected_terms,
      reminders: _,
      chases: _,
      invitations,
      saved_forms,
      has_mended_23_59: _,
      revision: _,
    } = after

    by_editor = agencies.all_changes(before.agencies, (_, _, _) => tx.role >= Role.editor.rank)
    kept_editor = tx.keeps_rule("only an editor can change an agency", by_editor)
    proved require kept_editor

    has_agency = filings.all_new_values(before.filings, it => it.agency_id, id => agencies.has(id))
      and agencies.all_changes(before.agencies, (_, _, agency) => agency is not none)
    kept_agency = tx.keeps_rule("a request's agency exists", has_agency)
    proved require kept_agency

    has_terms = filings.all_changes(before.filings, (id, was, _) => {
      (none, some(filing)) = (was, after.filing(id)) else return true
      has_agency_terms(after, filing)
    })

    kept_terms = tx.keeps_rule("a new request has its agency's closing time and days", has_terms)
    proved require kept_terms

    follow_agency = corrected_terms.all_changes(
      before.corrected_terms,
      (id, _, _) => is_corrected_by_this_edit(before, after, id),
    )
    kept_corrections =
      tx.keeps_rule("a pending request's terms only change with its agency's", follow_agency)
    proved require kept_corrections

    only_grows =
      filings.all_changes(before.filings, (id, _, is_now) => only_adds(before.filing(id), is_now))
    kept_history = tx.keeps_rule("a request is never removed or rewritten", only_grows)
    proved require kept_history

    has_dates = filings.all_changes(before.filings, (_, was, is_now) => {
      filing = is_now else return true
      was_closed = was is some(it) and not it.is_pending()
      filing.is_pending() or has_present_timeline(after, filing, was_closed, tx.now)
    })

    kept_dates = tx.keeps_rule("a request keeps the dates that it closed with", has_dates)
    proved require kept_dates

    // filing.stet proves that time never adds days, and nor do most entries. That leaves
    // extensions, which may, and these two: a corrected delivery, and an edit of an agency.
    gains_nothing = filings.all_changes(
      before.filings,
      (id, _, _) => not gains_by_correction(before, after, id, tx.now),
    )
    kept_days = tx.keeps_rule("a corrected delivery never adds days left", gains_nothing)
    proved require kept_days

    has_records = recounts_are_right(before, after, tx.now)
    kept_records =
      tx.keeps_rule("an edit that moves a deadline or adds days left is recorded", has_records)
    proved require kept_records

    // One change can't save all of an agency's requests, since their histories may be long.
    is_small = agencies.all_changes(before.agencies, (_, _, _) => false)
      or filings.all_changes(before.filings, (_, _, _) => false)
    kept_small = tx.keeps_rule("an edit of an agency saves none of its requests", is_small)
    proved require kept_small

    are_new = recounts.all_changes(before.recounts, (key, was, is_now) => {
      (none, some(recount)) = (was, is_now) else return false
      recount.editor_id == tx.user_id
        and recount.at == tx.now
        and is_from_this_edit(before, after, key.0, key.1, recount)
    })

    kept_recounts = tx.keeps_rule("a recount is of this edit, and then stays", are_new)
    proved require kept_recounts

    has_reminders = reminders_wait(before, after, tx.now)
    kept_reminders = tx.keeps_rule("a pending request's reminder waits for its day", has_reminders)
    proved require kept_reminders

    has_chases = chases_wait(before, after, tx.now)
    kept_chases = tx.keeps_rule("a pending request's next chase mail is waiting", has_chases)
    proved require kept_chases

    by_sender = invitations.all_changes(
      before.invitations,
      (key, _, sent) => sent is not none and key.0 == tx.user_id,
    )
    kept_senders = tx.keeps_rule("who sent an invitation is never lost or forged", by_sender)
    proved require kept_senders

    stay_saved = saved_forms.all_old_rows(before.saved_forms, _ => false)
    kept_forms = tx.keeps_rule("a form that has saved something is never forgotten", stay_saved)
    proved require kept_forms

    tx.guard_rule(
      "there are at most 5,000 agencies",
      agencies.size() <= 5_000,
      message: "There's no room for more than 5,000 agencies. Choose one that has no requests, and edit it instead.",
    )

    tx.guard_rule(
      "at most 10,000 requests are pending",
      filings.all_by(it => it.pending_with).count() <= 10_000,
      message: "There's no room for more than 10,000 pending requests. Record an answer or withdraw one, and try again.",
    )
  }
}

// Whether a change leaves a request as it was, apart from new entries in a pending one's history,
// and a final timeline for one that had none.
pub fn only_adds(before: Filing?, after: Filing?) -> Bool {
  was = before else return true
  is_now = after else return false
  kept = if was.is_pending() {
    is_now.history.first_items(was.history.size)
  } else {
    is_now.history[..]
  }

  was.final_timeline is none
    and kept == was.history[..]
    and was == Filing { ..is_now, history: was.history, final_timeline: none }
}

fn has_agency_terms(state: State, filing: Filing) -> Bool {
  agency = state.agencies.get(filing.agency_id) else return false
  filing.terms() == agency.terms()
}

fn is_corrected_by_this_edit(before: State, after: State, id: Str) -> Bool {
  filing = before.filing(id) else return false
  old_agency = before.agencies.get(filing.agency_id) else return false
  new_agency = after.agencies.get(filing.agency_id) else return false
  filing.is_pending()
    and new_agency.version != old_agency.version
    and after.filing(id) == some(filing.corrected(old_agency.terms(), new_agency.terms()))
}

// A request that was already closed is only saved again if the first release closed it.
fn has_present_timeline(state: State, filing: Filing, was_closed: Bool, now: Moment) -> Bool {
  day = (state.agencies.get(filing.agency_id) else return false).at(now)
  if was_closed {
    return filing.final_timeline == some(filing.first_release_timeline(day))
  }

  filing.final_timeline == some(filing.timeline(day, filing.countdown(day)))
}

fn gains_by_correction(before: State, after: State, id: Str, now: Moment) -> Bool {
  (some(was), some(is_now)) = (before.filing(id), after.filing(id)) else return false
  if is_now.present_delivery() == was.present_delivery() { return false }

  day = (after.agencies.get(is_now.agency_id) else return false).at(now)
  is_now.countdown(day).days_left > was.countdown(day).days_left
}

fn recounts_are_right(before: State, after: State, now: Moment) -> Bool {
  after.agencies.all_changes(before.agencies, (agency_id, was, is_now) => {
    (some(old_agency), some(new_agency)) = (was, is_now) else return true
    (old_day, new_day) = (old_agency.at(now), new_agency.at(now))
    before.pending_with(agency_id).all(((id, filing)) => {
      key = (id, new_agency.version)
      added: Recount? = if before.recounts.has(key) { none } else { after.recounts.get(key) }
      edited = after.filing(id) else return false
      records_edit(added, filing.countdown(old_day), edited.countdown(new_day))
    })
  })
}

// Whether a new recount is one of those that `recounts_are_right` tests, and comes last in its
// history.
fn is_from_this_edit(before: State, after: State, id: Str, version: Int, recount: Recount) -> Bool {
  filing = before.filings.get(id) else return false
  filing.is_pending()
    and recount.earlier_entries == filing.history.size
    and version_of(before, filing.agency_id) != some(version)
    and version_of(after, filing.agency_id) == some(version)
}

// A reminder can go wrong by a change to its own row, to its request or to that one's agency.
fn reminders_wait(before: State, after: State, now: Moment) -> Bool {
  State { agencies, filings, reminders, .. } = after
  reminders.all_changes(before.reminders, (id, _, _) => has_reminder(before, after, id, now))
    and filings.all_changes(before.filings, (id, _, _) => has_reminder(before, after, id, now))
    and agencies.all_changes(before.agencies, (agency_id, _, agency) => {
      day = (agency else return true).at(now)
      pending = after.pending_with(agency_id)
      pending.all(((id, filing)) => is_on_time(reminders.get(id), filing, day, now))
    })
}

// Whether a pending request has a reminder waiting for its day, if that's ahead. After that day has
// begun, it has to be due or gone.
pub fn is_on_time(reminder: Moment?, filing: Filing, agency: AgencyDay, now: Moment) -> Bool {
  at = agency.reminder_time(filing.countdown(agency).deadline)
  if at > now { reminder == some(at) } else { (reminder else now) <= now }
}

fn has_reminder(before: State, after: State, id: Str, now: Moment) -> Bool {
  (filing, agency) = to_test_alone(before, after, id) else return true
  is_on_time(after.reminders.get(id), filing, agency.at(now), now)
}

// A chase mail can go wrong in the same three ways as a reminder.
fn chases_wait(before: State, after: State, now: Moment) -> Bool {
  State { agencies, filings, chases, .. } = after
  chases.all_changes(before.chases, (id, _, _) => has_chase(before, after, id, now))
    and filings.all_changes(before.filings, (id, _, _) => has_chase(before, after, id, now))
    and agencies.all_changes(before.agencies, (agency_id, _, agency) => {
      day = (agency else return true).at(now)
      pending = after.pending_with(agency_id)
      pending.all(((id, filing)) => is_chase_waiting(chases.get(id), filing, day, now))
    })
}

// Whether a pending request has a chase mail waiting for the next day that gets one. Once its chase
// day has begun, the mail may be due instead.
pub fn is_chase_waiting(chase: Chase?, filing: Filing, agency: AgencyDay, now: Moment) -> Bool {
  Chase { day, next_at, .. } = chase else return false
  day == filing.chase_day(agency)
    and (next_at == agency.next_chase_time(day) or (next_at <= now and day <= agency.today))
}

fn has_chase(before: State, after: State, id: Str, now: Moment) -> Bool {
  (filing, agency) = to_test_alone(before, after, id) else return true
  is_chase_waiting(after.chases.get(id), filing, agency.at(now), now)
}

// A pending request and its agency. This leaves out an edited agency's requests, which are tested
// together so that their calendar is built once.
fn to_test_alone(before: State, after: State, id: Str) -> (Filing, Agency)? {
  filing = try after.filing(id)
  if not filing.is_pending() { return none }
  if version_of(before, filing.agency_id) != version_of(after, filing.agency_id) { return none }

  (filing, try after.agencies.get(filing.agency_id))
}

fn version_of(state: State, agency_id: Str) -> Int? {
  state.agencies.read(agency_id, agency => agency.version)
}
