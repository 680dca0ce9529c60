// Logging in, and the admin's routes for accounts. Nobody can sign up by themselves.
import error
import json { Json }
import server/account
import server/http { Anyone, Created, NoLimit, Request, Response, SignedIn, Staff }
import server/members
import server/verbs { Verbs }
import ../access { Role }
import ../state { database, State }

pub fn add_routes(edit router: http.Router<Text>) {
  router.write("POST /logout", end_session)
  router.read("GET /me", show_self)
  router.read("GET /people", list_people)

  // These hash a password, so they get a longer time limit.
  router.with(http.Options { ..members.slow, sensitive: true }, group => {
    group.write("POST /login", begin_session)
    group.write("POST /people", create_person)
    group.write("PATCH /people/:id", update_person)
    group.write("PUT /me/password", change_password)
  })
}

// server/members limits the rate of logins itself.
fn begin_session(_: Anyone<NoLimit>, request: Request) -> Response {
  members.log_in_by_name(request, database)
}

fn end_session(caller: SignedIn<Text>, request: Request) -> Response {
  members.log_out(request, caller, database)
}

fn change_password(caller: SignedIn<Text>, request: Request) -> Response {
  current = account.password_in(request, "current_password")
  members.new_password(
    request,
    caller,
    current,
    account.password_in(request),
    database,
    (_, member) => { member.to_response() },
  )
}

data PersonView is Json { id: Text, name: Text, roles: List<Role>, disabled: Bool }

fn view(state: State, member: members.Member) -> PersonView {
  PersonView {
    id: member.id,
    name: member.name,
    roles: state.roles_of(member.id),
    disabled: member.disabled,
  }
}

fn show_self(caller: SignedIn<Text>) -> PersonView {
  view(database.state(), error.found(database.members().get(caller.id)))
}

data People is Json { people: List<PersonView> }

fn list_people(_: Staff<Text>) -> People {
  state = database.state()
  People { people: database.members().list().items.map(member => view(state, member)) }
}

type Roles = List<Role> where it.size <= Role.all.size

data NewPerson is Json { name: Text, password: Text, roles: Roles }

fn create_person(admin: Staff<Text>, request: Request, new: NewPerson) -> Response {
  password = members.hash_password(new.password, database)
  database.write(request, admin, (state, tx) => {
    member = members.add_account(edit tx, new.name, password, database)
    state.roles.insert(member.id, new.roles)
    Created(view(state, member.to_member())).respond()
  })
}

// Accounts are disabled and never deleted, so a name in an item's history always means one person.
data PersonChanges { roles: Roles?, disabled: Bool?, password: Text? }
PersonChanges is Json { null_is_none = false }

fn update_person(
  admin: Staff<Text>,
  request: Request,
  id: Str,
  changes: PersonChanges,
) -> Response {
  password = changes.password.map(text => members.hash_password(text, database))
  database.write(request, admin, (state, tx) => {
    _ = error.found(tx.members.get(id))
    if changes.roles is some(roles) { state.roles.put(id, roles) }
    if password is some(hash) {
      members.set_password(edit tx, id, hash, members.as_staff(admin), database)
    }

    match changes.disabled {
      some(true) => members.disable(edit tx, id, members.as_staff(admin), database)
      some(false) => members.enable(edit tx, id, members.as_staff(admin), database)
      none => {}
    }

    http.json_of(200, view(state, error.found(tx.members.get(id))))
  })
}
