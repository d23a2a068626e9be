// Adding an entry to a pending request's history, and why it may refuse one.
part of filing

pub type EntryRefusal =
  | already_acknowledged
  | extended_too_far
  | too_many_follow_ups
  | promise_out_of_range
  | too_many_corrections
  | adds_days

const max_corrections = 20
const max_follow_ups = 200
const max_extensions = 100
const max_days_allowed = 2_500  // about ten years
const max_days_promised = 365

fn Filing.extension_count(self) -> Int { @history.count(entry => entry.event is :extended(_)) }

fn Filing.follow_up_count(self) -> Int { @history.count(entry => entry.event is :followed_up(_)) }

fn Filing.correction_count(self) -> Int {
  @history.count(entry => entry.event is :delivery_corrected(_))
}

fn may_promise(date: time.Date, agency: AgencyDay) -> Bool {
  claim result == (agency.today <= date.day_number() <= agency.today + 365)

  0 <= date.day_number() - agency.today <= max_days_promised
}

// Days left only go up through an extension, and a correction isn't one.
fn Filing.would_gain_days(self, corrected: Delivery, agency: AgencyDay) -> Bool {
  @countdown_from(corrected, agency).days_left > @countdown(agency).days_left
}

// The first that applies wins. A limit comes before a check on the entry's date, since once the
// limit is reached, no other date would help.
fn Filing.refusal(self, event: Event, agency: AgencyDay) -> EntryRefusal? {
  match event {
    :acknowledged if @status() is :acknowledged => :already_acknowledged
    :extended(days)
      if @extension_count() >= max_extensions or @days_allowed() + days > max_days_allowed =>
        :extended_too_far
    :followed_up(_) if @follow_up_count() >= max_follow_ups => :too_many_follow_ups
    :followed_up(some(date)) if not may_promise(date, agency) => :promise_out_of_range
    :delivery_corrected(_) if @correction_count() >= max_corrections => :too_many_corrections
    :delivery_corrected(corrected) if @would_gain_days(corrected, agency) => :adds_days
    :acknowledged
      | :extended(_)
      | :followed_up(_)
      | :delivery_corrected(_)
      | :gained_by_calendar(_)
      | :extended_by_calendar
      | :answered
      | :withdrawn => none
  }
}

pub fn Filing.record(edit self, entry: Entry, agency: AgencyDay) {
  proved require @is_pending()

  claim if fails { self == old self }
  claim if succeeds {
    self == Filing { ..old self, history: @history }
      and @history.value == old @history.value + [entry]
  }

  claim if entry.event is :answered | :withdrawn { succeeds and not @is_pending() }

  // Within the limits, a promise or a correction is refused just when its date is wrong.
  claim if entry.event is :followed_up(some(date)) {
    succeeds == ((old self).follow_up_count() < 200 and may_promise(date, agency))
  }

  claim if entry.event is :delivery_corrected(corrected) {
    succeeds
      == ((old self).correction_count() < 20
        and (old self).countdown_from(corrected, agency).days_left
          <= (old self).countdown(agency).days_left)
  }

  // An extension adds exactly its days, and nothing else adds any.
  claim if succeeds {
    @days_allowed() - (old self).days_allowed()
      == if entry.event is :extended(days) { days } else { 0 }
  }

  // A correction gives the request its delivery, and nothing else changes that.
  claim if succeeds {
    @present_delivery()
      == if entry.event is :delivery_corrected(corrected) {
        corrected
      } else {
        (old self).present_delivery()
      }
  }

  if @refusal(entry.event, agency) is some(reason) { fail reason }
  @history.edit_value(entries => entries.push(entry))
}
