// The routes by which editors decide who is in the newsroom. Nobody joins by themselves. An editor
// can only change those of a lower role, so it takes the chief to change an editor.
import error
import json { Json }
import server/http { Created, Reply, Request, Response, Staff }
import server/members { Member, Members }
import server/password_reset
import server/rules
import server/saved_state { Tx }
import server/verbs { Verbs }
import ./past/earlier_releases
import ./state { Role, State, database }
import ./submissions

pub fn add_routes(edit router: http.Router<Text>) {
  claim before http.Router.adds(_, route, _) { route.entry is :staff }

  router.read("GET /api/people", (_: Staff<Text>) => PeopleList {
    people: by_email(database.members()),
  })

  router.write("POST /api/people", invite)

  // Shutting someone out, or demoting them, looks at every invitation that they sent.
  router.with(http.Options { cpu: 10s }, group => group.write("PUT /api/people/:id", update))
}

pub data Person { id: Text, email: Text, role: Role, has_access: Bool, is_invited: Bool }
pub Person is Json

data PeopleList is Json { people: List<Person> }

fn person_for(member: Member) -> Person {
  role = Role.all.first_where(it => it.rank == member.role) else panic("every rank is a role's")
  Person {
    id: member.id,
    email: member.name,
    role,
    has_access: not member.disabled,
    is_invited: member.invited,
  }
}

fn person_with(people: Members, id: Str) -> Person { person_for(error.found(people.get(id))) }

pub fn by_email(people: Members) -> List<Person> {
  people.list().items.map(member => person_for(member)).sorted_by(person => person.email[..])
}

// Only the operator makes a chief, since nobody outranks one.
type GivenRole = Role where it is not :chief, "must be reporter or editor"

data Invitation is Json { email: Text, role: GivenRole }

fn invite(editor: Staff<Text>, request: Request, invitation: Invitation) -> Response {
  submissions.write(request, editor, (state, tx) => {
    id = password_reset.invite(edit tx, invitation.email, members.as_staff(editor), database).id
    state.invitations.put((tx.user_id, id), tx.now)
    members.set_role(edit tx, id, invitation.role.rank, members.as_staff(editor), database)
    Created(person_with(tx.members, id)).respond()
  })
}

// `was_role` and `had_access` are what the editor was shown, so that they can't undo a change that
// they haven't seen. A script may leave them out.
data Access is Json { role: GivenRole, has_access: Bool, was_role: Role?, had_access: Bool? }

fn Access.check_is_fresh(self, person: Person) {
  claim fails
    == ((@was_role is some(role) and role != person.role)
      or (@had_access is some(had) and had != person.has_access))

  was = (@was_role else person.role, @had_access else person.has_access)
  if was != (person.role, person.has_access) { fail stale() }
}

fn stale() -> error.Error {
  error.conflict(
    "This page is out of date, so nothing was saved. Reload it to see their role and access, and try again.",
    code: "stale",
  )
}

// Someone who leaves is disabled and not removed, so that the requests' histories still name them.
fn update(editor: Staff<Text>, request: Request, id: Str, access: Access) -> Response {
  if earlier_releases.is_from_old_people_page(request, access.was_role) { fail stale() }
  end_surplus_invitations(editor, id, access)
  submissions.write(request, editor, (state, tx) => {
    access.check_is_fresh(person_with(tx.members, id))
    invitee_ids = invitations_to_end(state, tx.members, id, access)
    if access.has_access {
      members.enable(edit tx, id, members.as_staff(editor), database)
    } else {
      members.disable(edit tx, id, members.as_staff(editor), database)
    }

    end_invitations(edit tx, invitee_ids)
    members.set_role(edit tx, id, access.role.rank, members.as_staff(editor), database)
    http.json_of(200, person_with(tx.members, id))
  })
}

fn is_unused(people: Members, invitee_id: Str) -> Bool {
  invitee = people.get(invitee_id) else panic("accounts are never removed")
  invitee.invited and not invitee.disabled
}

// Those who are to be shut out if this person loses their access or their role, since any of them
// may be an address of the person's own. There are none if the person has already left.
fn invitations_to_end(state: State, people: Members, sender_id: Str, access: Access) -> List<Text> {
  sender = person_with(people, sender_id)
  is_loss = sender.has_access and (not access.has_access or access.role.rank < sender.role.rank)
  if not is_loss { return [] }

  state.invitations.all()
    .under(sender_id)
    .map(row => row.key().1)
    .filter(id => is_unused(people, id))
}

// An invitation ends even if it's for an editor, whom the caller may not outrank.
fn end_invitations(edit tx: Tx, invitee_ids: [Text]) {
  for id in invitee_ids {
    if is_unused(tx.members, id) {
      members.disable(edit tx, id, members.allowed_by_app(), database)
    }
  }
}

const batch_size = 1_000

// Someone may have sent more invitations than one change can end. This ends all but one batch,
// which is left for the change that shuts them out or demotes them.
fn end_surplus_invitations(editor: Staff<Text>, sender_id: Str, access: Access) {
  invitee_ids = invitations_to_end(database.state(), database.members(), sender_id, access)
  for batch in invitee_ids[min(batch_size, invitee_ids.size)..].chunks(batch_size) {
    database.change(editor, (_, tx) => {
      // These change nothing, but fail unless the editor may make this save.
      sender = person_with(tx.members, sender_id)
      access.check_is_fresh(sender)
      members.set_role(edit tx, sender_id, sender.role.rank, members.as_staff(editor), database)
      end_invitations(edit tx, batch)
    })
  }
}

// Call this as the server starts. If CHIEF_EMAIL names a chief, who may be new, any other becomes
// an editor. An address that's already someone else's changes nothing.
pub fn appoint_chief() {
  members.add_admin_from_env("CHIEF_EMAIL", "CHIEF_PASSWORD", database, role: Role.chief.rank)
  people = database.members()
  named = people.by_name(Env.get("CHIEF_EMAIL") else "") else return
  if named.role != Role.chief.rank { return }

  for other in people.list().items.filter(it => it.role == Role.chief.rank and it.id != named.id) {
    database.change(rules.no_caller(), (_, tx) => {
      members.set_role(edit tx, other.id, Role.editor.rank, members.allowed_by_app(), database)
    })
  }
}
