// The stored data, and the list of rules that every change to it has to follow.
import unicode
import uuid
import server/members
import server/saved_state { Tx }
import server/store
import ./agency { Agency, AgencyDay, Terms }
import ./calendar { Day }
import ./filing { Filing }
import ./recount { Recount }
import ./state_rules

// A higher role includes the lower ones. The chief is the editor whom the operator sets up.
pub table Role | rank: Int {
  reporter     | 0
  editor       | 1
  chief        | 2
}

pub data AgencyIndexes { name: store.Index<Text>, time_zone: store.Index<Text> }

pub AgencyIndexes is store.Indexes<Text, Agency> {
  fn add_keys(edit self, _id: Text, agency: Agency) {
    @name.add_unique(unicode.name_key(agency.name))
    @time_zone.add(agency.time_zone)
  }
}

pub data FilingIndexes { pending_with: store.Index<Text> }

pub FilingIndexes is store.Indexes<Text, Filing> {
  fn add_keys(edit self, _id: Text, filing: Filing) {
    if filing.is_pending() { @pending_with.add(filing.agency_id) }
  }
}

pub data ReminderIndexes { due: store.Due }

pub ReminderIndexes is store.Indexes<Text, Moment> {
  fn add_keys(edit self, _id: Text, at: Moment) { @due.add(at) }
}

// Where a pending request's chase mail stands.
pub data Chase {
  day: Day,         // the chase day that these times are counted from
  next_at: Moment,  // If this has passed, it's about to become a job.
  // the latest time that became a job, which is the only one still wanted
  last_due: Moment? = none,
}

pub data ChaseIndexes { due: store.Due }

pub ChaseIndexes is store.Indexes<Text, Chase> {
  fn add_keys(edit self, _id: Text, chase: Chase) { @due.add(chase.next_at) }
}

pub type State {
  pub agencies: store.Table<Text, Agency, store.InMemory, AgencyIndexes> = store.Table(),
  pub filings: store.Table<Text, Filing, store.InMemory, FilingIndexes> = store.Table(),
  // By the request's id, and the version of its agency that the edit made. They're kept apart
  // from the requests so that an edit of an agency needn't save those again.
  pub recounts: store.Table<(Text, Int), Recount> = store.Table(),
  // By the request's id, and kept apart for the same reason. They override the request's own.
  pub corrected_terms: store.Table<Text, Terms> = store.Table(),
  // When to remind each request's reporter, by the request's id.
  pub reminders: store.Table<Text, Moment, store.InMemory, ReminderIndexes> = store.Table(),
  // By the request's id.
  pub chases: store.Table<Text, Chase, store.InMemory, ChaseIndexes> = store.Table(),
  // When each invitation was last sent, by the ids of its sender and of the person invited.
  pub invitations: store.Table<(Text, Text), Moment> = store.Table(),
  // When each form on a page saved something, by the id that the page gave it.
  pub saved_forms: store.Table<uuid.Uuid, Moment> = store.Table(),
  // Only src/past/ uses this, so that it mends an earlier release's deadlines just once.
  pub has_mended_23_59: Bool = false,
  pub readonly revision: Int = 0,  // It goes up whenever an agency or a request changes.
}

// The table of recounts keeps the name that it was first saved under, when it only had the edits
// that gave a request more days. With any other name, those rows would be lost.
pub State is store.Tables { recounts as "gains" }

pub fn State.agency(self, id: Str) -> Agency {
  @agencies.get(id) else panic("a request's agency is never removed")
}

// A request as it stands, with any correction of its terms.
pub fn State.filing(self, id: Str) -> Filing? { @as_corrected(id, try @filings.get(id)) }

fn State.as_corrected(self, id: Str, saved: Filing) -> Filing {
  saved.with_terms(@corrected_terms.get(id) else saved.terms())
}

pub fn State.pending_with(self, agency_id: Str) -> List<(Text, Filing)> {
  claim every pair in result {
    @filing(pair.0) == some(pair.1) and pair.1.is_pending() and pair.1.agency_id == agency_id
  }

  claim every id: Text {
    if @filing(id) is some(filing) and filing.is_pending() and filing.agency_id == agency_id {
      result.has((id, filing))
    }
  }

  @filings
    .all_with_key(it => it.pending_with, agency_id)
    .to_list()
    .map(((id, saved)) => (id, @as_corrected(id, saved)))
}

// `is_chosen` is given each pending request's id, the request, and its agency at this moment.
pub fn State.pending_ids_where(
  self,
  now: Moment,
  is_chosen: fn(Str, Filing, AgencyDay) -> Bool,
) -> List<Text> {
  var ids = List<Text>()
  for agency_id in @agencies.all().keys() {
    filings = @pending_with(agency_id)
    if filings.is_empty() { continue }

    day = @agency(agency_id).at(now)
    for (id, filing) in filings {
      if is_chosen(id, filing, day) { ids.push(id) }
    }
  }

  ids
}

// An id for a new agency or request. `tx.new_id` never gives one twice, but a proof can't know
// that. Without this test, it would have to allow for an agency that's new and already has
// requests, or a new request whose terms are already corrected, and those would break the rules.
pub fn State.unused_id(self, edit tx: Tx) -> Text {
  id = tx.new_id()
  if @agencies.has(id) or not @pending_with(id).is_empty() or @corrected_terms.has(id) {
    panic("the store never gives an id twice")
  }

  id
}

pub const database = saved_state.Database<State>.new()

pub const store_options: saved_state.Options = saved_state.Options {
  members: members.Options { token_transport: :cookie, names: :confirmed_emails },
}

pub State is saved_state.Stored {
  keeps_members = true
  keeps_jobs = true

  fn add_to_change(before: State, edit after: State, edit _tx: Tx) {
    is_unchanged = after.agencies.all_changes(before.agencies, (_, _, _) => false)
      and after.filings.all_changes(before.filings, (_, _, _) => false)
    if not is_unchanged { after.revision += 1 }
  }

  // Each rule is tested at every save. One with a `proved require` is also proved of every route
  // and job.
  fn rules(before: State, after: State, edit tx: Tx) {
    // A new table won't compile until it's listed here. Decide then what rules it needs.
    State {
      agencies: _,
      filings: _,
      recounts: _,
      corrected_terms: _,
      reminders: _,
      chases: _,
      invitations: _,
      saved_forms: _,
      has_mended_23_59: _,
      revision: _,
    } = after

    // Requests
    kept_agencies =
      tx.keeps_rule("a request's agency exists", state_rules.every_agency_exists(before, after))
    proved require kept_agencies

    kept_new_terms = tx.keeps_rule(
      "a new request has its agency's closing time and days",
      state_rules.new_requests_have_agency_terms(before, after),
    )
    proved require kept_new_terms

    kept_history = tx.keeps_rule(
      "a request is never removed or rewritten",
      state_rules.requests_are_only_added_to(before, after),
    )
    proved require kept_history

    kept_dates = tx.keeps_rule(
      "a request keeps the dates that it closed with",
      state_rules.closed_requests_keep_dates(before, after, tx.now),
    )
    proved require kept_dates

    kept_days = tx.keeps_rule(
      "a corrected delivery never adds days left",
      state_rules.corrections_add_no_days(before, after, tx.now),
    )
    proved require kept_days

    // Edits of an agency
    kept_editors = tx.keeps_rule(
      "only an editor can change an agency",
      state_rules.only_editors_change_agencies(before, after, tx.role),
    )
    proved require kept_editors

    kept_terms = tx.keeps_rule(
      "a pending request's terms only change with its agency's",
      state_rules.terms_only_change_with_agency(before, after),
    )
    proved require kept_terms

    kept_records = tx.keeps_rule(
      "an edit that moves a deadline or adds days left is recorded",
      state_rules.agency_edits_are_recorded(before, after, tx.now),
    )
    proved require kept_records

    kept_recounts = tx.keeps_rule(
      "a recount is of this edit, and then stays",
      state_rules.recounts_are_of_this_edit(before, after, tx.user_id, tx.now),
    )
    proved require kept_recounts

    kept_apart = tx.keeps_rule(
      "an edit of an agency saves none of its requests",
      state_rules.agency_edits_save_no_requests(before, after),
    )
    proved require kept_apart

    // Mail
    kept_reminders = tx.keeps_rule(
      "a pending request's reminder waits for its day",
      state_rules.mail_waits(:reminder, before, after, tx.now),
    )
    proved require kept_reminders

    kept_chases = tx.keeps_rule(
      "a pending request's next chase mail is waiting",
      state_rules.mail_waits(:chase, before, after, tx.now),
    )
    proved require kept_chases

    // Invitations and forms
    kept_senders = tx.keeps_rule(
      "who sent an invitation is never lost or forged",
      state_rules.invitations_keep_senders(before, after, tx.user_id),
    )
    proved require kept_senders

    kept_forms = tx.keeps_rule(
      "a form that has saved something is never forgotten",
      state_rules.saved_forms_stay(before, after),
    )
    proved require kept_forms

    // An honest request can break these two, so each has a message for the caller.
    tx.guard_rule(
      "there are at most 5,000 agencies",
      after.agencies.size() <= 5_000,
      message: "There's no room for more than 5,000 agencies. Choose one that has no requests, and edit it instead.",
    )

    tx.guard_rule(
      "at most 10,000 requests are pending",
      after.filings.all_by(it => it.pending_with).count() <= 10_000,
      message: "There's no room for more than 10,000 pending requests. Record an answer or withdraw one, and try again.",
    )
  }
}
