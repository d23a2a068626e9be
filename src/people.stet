// The routes by which editors decide who is in the newsroom. Nobody joins by themselves. An editor
// can only change those of a lower role, so it takes the chief to change an editor.
import error
import json { Json }
import server/http { Created, Reply, Request, Response, Staff }
import server/members { Member, Members }
import server/password_reset
import server/rules
import server/saved_state { Tx }
import server/verbs { Verbs }
import ./state { Role, State, database }

pub fn add_routes(edit router: http.Router<Text>) {
  claim before http.Router.adds(_, route, _) { route.entry is :staff }

  router.read("GET /api/people", (_: Staff<Text>) => PeopleList {
    people: by_email(database.members()),
  })

  router.write("POST /api/people", invite)
  router.write("PUT /api/people/:id", update)
}

pub data Person { id: Text, email: Text, role: Role, has_access: Bool, is_invited: Bool }
pub Person is Json

data PeopleList is Json { people: List<Person> }

fn person_for(member: Member) -> Person {
  role = Role.all.first_where(it => it.rank == member.role) else panic("every rank is a role's")
  Person {
    id: member.id,
    email: member.name,
    role,
    has_access: not member.disabled,
    is_invited: member.invited,
  }
}

pub fn by_email(people: Members) -> List<Person> {
  people.list().items.map(member => person_for(member)).sorted_by(person => person.email[..])
}

// Only the operator makes a chief, since nobody outranks one.
type GivenRole = Role where it is not :chief, "must be reporter or editor"

data Invitation is Json { email: Text, role: GivenRole }

fn invite(editor: Staff<Text>, request: Request, invitation: Invitation) -> Response {
  database.write(request, editor, (state, tx) => {
    id = password_reset.invite(edit tx, invitation.email, members.as_staff(editor), database).id
    state.invitations.put((tx.user_id, id), tx.now)
    members.set_role(edit tx, id, invitation.role.rank, members.as_staff(editor), database)
    Created(person_for(error.found(tx.members.get(id)))).respond()
  })
}

data Access is Json { role: GivenRole, has_access: Bool }

// Someone who leaves is disabled and not removed, so that the requests' histories still name them.
fn update(editor: Staff<Text>, request: Request, id: Str, access: Access) -> Response {
  database.write(request, editor, (state, tx) => {
    had_access = not error.found(tx.members.get(id)).disabled
    if access.has_access {
      members.enable(edit tx, id, members.as_staff(editor), database)
    } else {
      members.disable(edit tx, id, members.as_staff(editor), database)
      if had_access { end_invitations(state, edit tx, id) }
    }

    members.set_role(edit tx, id, access.role.rank, members.as_staff(editor), database)
    http.json_of(200, person_for(error.found(tx.members.get(id))))
  })
}

// An unused invitation may be to an address of the leaver's own. It ends even if it's for an
// editor, whom the caller may not outrank.
fn end_invitations(state: State, edit tx: Tx, leaver_id: Str) {
  for (_, id) in state.invitations.all().under(leaver_id).keys() {
    invitee = tx.members.get(id) else panic("accounts are never removed")
    if invitee.invited {
      members.disable(edit tx, id, members.allowed_by_app(), database)
    }
  }
}

// Call this as the server starts. If CHIEF_EMAIL names a chief, who may be new, any other becomes
// an editor. An address that's already someone else's changes nothing.
pub fn appoint_chief() {
  members.add_admin_from_env("CHIEF_EMAIL", "CHIEF_PASSWORD", database, role: Role.chief.rank)
  people = database.members()
  named = people.by_name(Env.get("CHIEF_EMAIL") else "") else return
  if named.role != Role.chief.rank { return }

  for other in people.list().items.filter(it => it.role == Role.chief.rank and it.id != named.id) {
    database.change(rules.no_caller(), (_, tx) => {
      members.set_role(edit tx, other.id, Role.editor.rank, members.allowed_by_app(), database)
    })
  }
}
