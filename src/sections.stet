// The three sections of the board.
import ./views { RequestView }

pub table Section | title: Str {
  to_chase        | "To chase"
  counting_down   | "Counting down"
  waiting         | "Waiting"
}

fn section_of(request: RequestView) -> Section {
  if request.needs_chasing { return :to_chase }
  if request.is_overdue { :waiting } else { :counting_down }
}

// Those of the pending requests that belong here. Ties stay in the order that they came in.
pub fn Section.rows(self, pending: [RequestView]) -> List<RequestView> {
  claim every row: RequestView {
    result.has(row)
      == (pending.has(row) and match self {
        :to_chase => row.needs_chasing
        :counting_down => not row.needs_chasing and not row.is_overdue
        :waiting => not row.needs_chasing and row.is_overdue
      })
  }

  claim result.size == pending.count(request => section_of(request) == self)

  var rows = pending.filter(request => section_of(request) == self)
  if self is not :counting_down { rows.sort_by(request => request.pending_chase_on()) }
  rows
}

// No request is left out, or shown twice.
pub proof fn each_is_in_one_section(pending: [RequestView]) {
  claim if Section.to_chase.rows(pending) returns to_chase
      and Section.counting_down.rows(pending) returns counting_down
      and Section.waiting.rows(pending) returns waiting {
    to_chase.size + counting_down.size + waiting.size == pending.size and every row in pending {
      Int(to_chase.has(row)) + Int(counting_down.has(row)) + Int(waiting.has(row)) == 1
    }
  }
}
