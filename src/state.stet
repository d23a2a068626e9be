// The stored data, and the rules that every change to it has to follow.
import unicode
import server/members
import server/saved_state { Tx }
import server/store
import ./agency { Agency }
import ./filing { Filing }

// A higher role includes the lower ones. The chief is the editor whom the operator sets up.
pub table Role | rank: Int {
  reporter     | 0
  editor       | 1
  chief        | 2
}

pub data AgencyIndexes { name: store.Index<Text> }

pub AgencyIndexes is store.Indexes<Text, Agency> {
  fn add_keys(edit self, _id: Text, agency: Agency) {
    @name.add_unique(unicode.name_key(agency.name))
  }
}

pub type State {
  pub agencies: store.Table<Text, Agency, store.InMemory, AgencyIndexes> = store.Table(),
  pub filings: store.Table<Text, Filing> = store.Table(),
}

pub State is store.Tables

pub fn State.agency(self, id: Str) -> Agency {
  @agencies.get(id) else panic("a request's agency is never removed")
}

pub const database = saved_state.Database<State>.new()

pub const store_options: saved_state.Options = saved_state.Options {
  members: members.Options { token_transport: :cookie, names: :confirmed_emails },
}

pub State is saved_state.Stored {
  keeps_members = true

  fn rules(before: State, after: State, edit tx: Tx) {
    State { agencies, filings } = after  // A new table won't compile until it's listed here.

    by_editor = agencies.all_changes(before.agencies, (_, _, _) => tx.role >= Role.editor.rank)
    tx.guard_rule("only an editor can change an agency", by_editor)

    has_agency = filings.all_new_values(before.filings, it => it.agency_id, id => agencies.has(id))
      and agencies.all_changes(before.agencies, (_, _, agency) => agency is not none)
    tx.guard_rule("a request's agency exists", has_agency)

    history_is_kept =
      filings.all_changes(before.filings, (_, was, is_now) => only_adds(was, is_now))
    tx.guard_rule("a request is never removed or rewritten", history_is_kept)

    tx.guard_rule(
      "there are at most 5,000 agencies",
      agencies.size() <= 5_000,
      message: "There's no room for more than 5,000 agencies.",
    )
  }
}

// Whether a change leaves a request as it was, apart from new entries in a pending one's history.
fn only_adds(before: Filing?, after: Filing?) -> Bool {
  was = before else return true
  is_now = after else return false
  was.is_pending()
    and was == Filing { ..is_now, history: is_now.history.first_items(was.history.size) }
}
