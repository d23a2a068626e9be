// Runs the server beside a slow, plain model that's written from SPEC.md's words, and uses none of
// the server's code. The agency is in Tokyo, which is always nine hours ahead of UTC.
import time
import server/scenarios { checkpoint, move_clock }
import ./newsroom { TestAgency, edit_agency, log_in, new_agency, new_request, with_server }

with scenarios

type Hours = Int where 0 <= it <= 40
type Offset = Int where -6 <= it <= 12
type Days = Int where 1 <= it <= 4
type Step = pass(Hours) | enter(Hours) | extend(u8, Days) | toggle_holiday(Offset, Bool)
type Steps = List<Step> where it.size <= 16

data Modeled { path: Text, delivered: Moment, days: Int, days_left: Int? = none, entries: Int = 0 }

fn now() -> Moment { Moment.from_ms(checkpoint().at) }

fn shifted(date: time.Date, days: Int) -> time.Date {
  date.plus_days(days) else panic("that's near 2027")
}

fn is_open(date: time.Date, holidays: [time.Date]) -> Bool {
  date.weekday() <= 5 and not holidays.has(date)
}

fn next_open(date: time.Date, holidays: [time.Date]) -> time.Date {
  next = shifted(date, 1)
  if is_open(next, holidays) { next } else { next_open(next, holidays) }
}

fn deadline_of(request: Modeled, holidays: [time.Date]) -> time.Date {
  var date = time.date(request.delivered + 9h)
  is_late = request.delivered + 9h > date.start_of_day() + 17h
  if is_late or not is_open(date, holidays) { date = next_open(date, holidays) }
  for _ in 0..request.days { date = next_open(date, holidays) }
  date
}

test "deadlines match the model, and days left rise only with a new entry" (steps: Steps) {
  set_time_limit(5m)
  with_server(() => {
    chief = log_in("chief")
    tokyo = TestAgency { time_zone: "Asia/Tokyo", days_to_answer: 2 }
    agency_id = new_agency(chief, tokyo)
    var holidays = List<time.Date>(), version = 1, requests = List<Modeled>()

    for step in [Step.enter(2)] + steps {
      match step {
        :pass(hours) => move_clock(1h * hours)
        :enter(hours_ago) => {
          delivered = now() - 1h * hours_ago
          requests.push(Modeled {
            path: new_request(chief, agency_id, "{delivered}"),
            delivered,
            days: 2,
          })
        }
        :extend(which, days) => {
          edit request = requests[Int(which) % requests.size]
          expect chief.post("{request.path}/extend", "\{\"days\":{days}}").status() == 200
          request.days += days
        }
        :toggle_holiday(offset, is_confirmed) => {
          date = shifted(time.date(now() + 9h), offset)
          edited = if holidays.has(date) {
            holidays.filter(it => it != date)
          } else {
            holidays + [date]
          }

          agency = TestAgency { ..tokyo, holidays: edited.map(it => "{it}") }
          reply = edit_agency(chief, agency_id, version, agency, is_confirmed)
          if reply.status() == 200 {
            holidays = edited
            version += 1
          } else {
            expect reply.text_at("error") == "adds_days" and not is_confirmed and offset <= 0
          }
        }
      }

      today = time.date(now() + 9h)
      for edit request in requests {
        (shown, deadline) = (chief.get(request.path), deadline_of(request, holidays))
        (days_left, entries) = (shown.int_at("request.days_left"), shown.int_at("history.size"))
        expect shown.text_at("request.deadline") == "{deadline}"
        expect shown.json_at("request.is_overdue") == "{today > deadline}"
        if today <= deadline {
          expect days_left
            == today.through(deadline).count(it => it > today and is_open(it, holidays))
        }

        if request.days_left is some(earlier) {
          expect days_left <= earlier or entries > request.entries
        }

        request.days_left = days_left
        request.entries = entries
      }
    }
  })
}
