// Logging in, and the admin's routes for accounts. Nobody can sign up by themselves.
import json { Json }
import server/http { Anyone, Created, NoLimit, Request, Response, SignedIn, Staff }
import server/members
import server/verbs { Verbs }
import ../access { Role }
import ../state { database }

pub fn add_routes(edit router: http.Router<Text>) {
  router.write("POST /logout", end_session)

  // These hash a password, so they get a longer time limit.
  router.with(http.Options { ..members.slow, sensitive: true }, group => {
    group.write("POST /login", begin_session)
    group.write("POST /people", create_person)
  })
}

// server/members limits the rate of logins itself.
fn begin_session(_: Anyone<NoLimit>, request: Request) -> Response {
  members.log_in_by_name(request, database)
}

fn end_session(caller: SignedIn<Text>, request: Request) -> Response {
  members.log_out(request, caller, database)
}

type Roles = List<Role> where it.size <= Role.all.size

data NewPerson is Json { name: Text, password: Text, roles: Roles }
data PersonView is Json { id: Text, name: Text, roles: List<Role> }

fn create_person(admin: Staff<Text>, request: Request, new: NewPerson) -> Response {
  password = members.hash_password(new.password, database)
  database.write(request, admin, (state, tx) => {
    member = members.add_account(edit tx, new.name, password, database)
    state.roles.insert(member.id, new.roles)
    Created(PersonView { id: member.id, name: member.name, roles: new.roles }).respond()
  })
}
