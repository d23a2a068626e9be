// A request as the first release saved it. test/releases/README.md says what each release saved.
part of filing

pub Filing is store.Row {
  version = 2
  fn upgrade(take old: FilingV1) -> Filing {
    Filing {
      agency_id: old.agency_id,
      subject: old.subject,
      reporter_id: old.reporter_id,
      method: old.method,
      delivery: :on_agency_clock(zone.LocalTime { date: old.delivered_on, time: old.delivered_at }),
      closes_at: old.closes_at,
      days_to_answer: old.days_to_answer,
      history: Frozen.of(old.history),
    }
  }
}

// The first release kept every delivery as a time on the agency's clock.
data FilingV1 {
  agency_id: Text,
  subject: Subject,
  reporter_id: Text,
  method: Method,
  delivered_on: time.Date,
  delivered_at: time.TimeOfDay,
  closes_at: time.TimeOfDay,
  days_to_answer: WorkingDays,
  history: List<Entry> = [],
}

pub FilingV1 is store.Row

pub fn Filing.lacks_final_timeline(self) -> Bool { not @is_pending() and @final_timeline is none }

// What a request that the first release closed was showing, since its dates weren't saved. That
// release took a delivery after 23:59:00 to be late, just as any earlier closing time does.
pub fn Filing.first_release_timeline(self, agency: AgencyDay) -> Timeline {
  is_last_minute = @present_delivery().local_time(agency.zone).time > end_of_day
  closes_at = if is_last_minute and @closes_at == end_of_day {
    end_of_day.plus(-1m)
  } else {
    @closes_at
  }

  @timeline(agency, Filing { ..self, closes_at }.countdown(agency))
}
