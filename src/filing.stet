// A public-records request and its history, as they're saved. The code calls it a filing, to tell
// it from an HTTP request.
part filing/countdown, filing/chase_day, filing/recording, past/first_filing

import time
import zone
import server/store
import ./agency { AgencyDay, Terms, WorkingDays, is_in_range }
import ./calendar { Day, end_of_day, time_never_adds_days }

pub type Subject = Text
  where not it.is_blank() and it.char_count() <= 500, "must have 1 to 500 characters"

pub type Note = Text where it.char_count() <= 1_000, "can have at most 1,000 characters"

pub table Method | title: Str {
  email          | "email"
  portal         | "online portal"
  mail           | "mail"
  fax            | "fax"
  in_person      | "hand"
}

pub type GainedDays = Int where it >= 1

// Only the first two releases saved `extended_by_calendar` and `gained_by_calendar`, for what's now
// a `Recount`. Those days come from the calendar, so the events themselves add none.
pub type Event =
  | acknowledged
  | extended(WorkingDays)
  | gained_by_calendar(GainedDays)
  | extended_by_calendar
  | answered
  | withdrawn
  | followed_up(promised_on: time.Date?)
  | delivery_corrected(Delivery)

pub data Entry { at: Moment, author_id: Text, event: Event, note: Note }

pub fn Event.promise(self) -> time.Date? {
  if self is :followed_up(promised_on) { promised_on } else { none }
}

// A delivery is kept as it was entered, so that correcting the agency's time zone can't falsify it.
pub type Delivery = at_moment(Moment) | on_agency_clock(zone.LocalTime)

pub fn Delivery.local_time(self, agency_zone: zone.Zone) -> zone.LocalTime {
  claim if self is :on_agency_clock(typed) { result == typed }
  claim if self is :at_moment(at) and is_in_range(at) {
    result.date.at(result.time).ms() == at.ms() + 1_000 * agency_zone.offset_at(at).seconds
  }

  match self {
    :at_moment(moment) => agency_zone.to_local(moment)
    :on_agency_clock(local) => local
  }
}

// All that's shown of a request that depends on its agency's settings, apart from the countdown.
pub data Timeline {
  agency: Text,
  time_zone: Text,
  delivered_at: zone.LocalTime,
  received_on: time.Date,
  deadline: time.Date,
}

// `closes_at` and `days_to_answer` are the agency's as they were when the request was entered, so
// that new hours or a new law don't move older deadlines. An editor may correct them, so read a
// request with `State.filing`. A pending request's deadline isn't stored, so it can't disagree with
// the agency's holidays. A closed one's is, so that it never changes.
pub data Filing {
  agency_id: Text,
  subject: Subject,
  reporter_id: Text,
  method: Method,
  delivery: Delivery,  // as it was first entered, so count from `present_delivery`
  closes_at: time.TimeOfDay,
  days_to_answer: WorkingDays,
  history: Frozen<List<Entry>> = Frozen.of([]),  // It may take 1.3 MB, so copies share it.
  final_timeline: Timeline? = none,
} where @final_timeline is none or not is_open(@history)

fn is_open(history: [Entry]) -> Bool {
  not history.any(entry => entry.event is :answered | :withdrawn)
}

pub fn Filing.terms(self) -> Terms {
  Terms { closes_at: @closes_at, days_to_answer: @days_to_answer }
}

pub fn Filing.with_terms(self, terms: Terms) -> Filing {
  Filing { ..self, closes_at: terms.closes_at, days_to_answer: terms.days_to_answer }
}

// The closing time and the days are each corrected only if they're the ones being replaced.
pub fn Filing.corrected(self, replaced: Terms, right: Terms) -> Filing {
  @with_terms(Terms {
    closes_at: if @closes_at == replaced.closes_at { right.closes_at } else { @closes_at },
    days_to_answer: if @days_to_answer == replaced.days_to_answer {
      right.days_to_answer
    } else {
      @days_to_answer
    },
  })
}

pub type Status = filed | acknowledged | answered | withdrawn

pub fn Filing.status(self) -> Status {
  if @history.any(entry => entry.event is :answered) { return :answered }
  if @history.any(entry => entry.event is :withdrawn) { return :withdrawn }
  if @history.any(entry => entry.event is :acknowledged) { :acknowledged } else { :filed }
}

pub fn Filing.is_pending(self) -> Bool {
  claim result == every entry in @history {
    entry.event is not :answered and entry.event is not :withdrawn
  }

  is_open(@history)
}

// The delivery as it stood after this many entries: the latest correction's, or else the first.
pub spec fn Filing.delivery_after(self, entries: Int) -> Delivery {
  decreases entries

  if entries <= 0 or entries > @history.size { return @delivery }
  if @history[entries - 1].event is :delivery_corrected(corrected) { return corrected }
  @delivery_after(entries - 1)
}

pub fn Filing.present_delivery(self) -> Delivery {
  claim result == @delivery_after(@history.size)

  latest = @history.last_where(entry => entry.event is :delivery_corrected(_))
  if latest?.event is some(:delivery_corrected(delivery)) { delivery } else { @delivery }
}
