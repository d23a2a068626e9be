// Adding an entry to a request's history, and the limits on that.
part of filing

pub type Refusal =
  | closed
  | already_acknowledged
  | extended_too_far
  | too_many_follow_ups
  | too_many_corrections

const max_corrections = 20
const max_follow_ups = 200
const max_extensions = 100
const max_days_allowed = 2_500  // about ten years

fn Filing.extension_count(self) -> Int { @history.count(entry => entry.event is :extended(_)) }

fn Filing.follow_up_count(self) -> Int { @history.count(entry => entry.event is :followed_up(_)) }

fn Filing.correction_count(self) -> Int {
  @history.count(entry => entry.event is :delivery_corrected(_))
}

fn Filing.refusal(self, event: Event) -> Refusal? {
  if not @is_pending() { return :closed }
  match event {
    :acknowledged if @status() is :acknowledged => :already_acknowledged
    :extended(days)
      if @extension_count() >= max_extensions or @days_allowed() + days > max_days_allowed =>
        :extended_too_far
    :followed_up(_) if @follow_up_count() >= max_follow_ups => :too_many_follow_ups
    :delivery_corrected(_) if @correction_count() >= max_corrections => :too_many_corrections
    :acknowledged
      | :extended(_)
      | :followed_up(_)
      | :delivery_corrected(_)
      | :gained_by_calendar(_)
      | :extended_by_calendar
      | :answered
      | :withdrawn => none
  }
}

pub fn Filing.record(edit self, entry: Entry) {
  claim if fails { self == old self }
  claim if succeeds {
    self == Filing { ..old self, history: @history }
      and @history.value == old @history.value + [entry]
  }

  claim if not (old self).is_pending() { fails }
  claim if (old self).is_pending() and entry.event is :answered | :withdrawn {
    succeeds and not @is_pending()
  }

  // An extension adds exactly its days, and nothing else adds any.
  claim if succeeds {
    @days_allowed() - (old self).days_allowed()
      == if entry.event is :extended(days) { days } else { 0 }
  }

  // A correction gives the request its delivery, and nothing else changes that.
  claim if succeeds {
    @present_delivery()
      == if entry.event is :delivery_corrected(corrected) {
        corrected
      } else {
        (old self).present_delivery()
      }
  }

  if @refusal(entry.event) is some(reason) { fail reason }
  @history.edit_value(entries => entries.push(entry))
}
