// The rules only see what a change edits. So as the server starts, this brings the rows that an
// earlier release saved up to them.
import server/rules
import ./state { State, database }

pub fn run() {
  for ids in closed_without_timeline(database.state()).chunks(100) {
    database.change(rules.no_caller(), (state, tx) => {
      for id in ids { keep_timeline(edit state, id, tx.now) }
    })
  }
}

fn closed_without_timeline(state: State) -> List<Text> {
  var ids = List<Text>()
  for row in state.filings.all() {
    if row.value().lacks_final_timeline() { ids.push(row.key()) }
  }

  ids
}

// What it showed as it closed wasn't saved, so it keeps what it shows now.
fn keep_timeline(edit state: State, id: Str, now: Moment) {
  var filing = state.filings.get(id) else panic("a request is never removed")
  if not filing.lacks_final_timeline() { return }
  filing.keep_timeline(state.agency(filing.agency_id).at(now))
  state.filings.put(id, filing)
}
