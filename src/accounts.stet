// Logging in, and the people who may. Nobody signs up by themselves.
import error
import json { Json }
import server/account
import server/http { Anyone, Created, NoLimit, Reply, Request, Response }
import server/members
import server/verbs { Verbs }
import ./roles { Administrator, Reader, Role }
import ./state { database }

pub fn add_routes(edit router: http.Router<Text>) {
  router.write("POST /logout", log_out)
  router.read("GET /people", list)
  router.write("DELETE /people/:id", remove)

  // These hash a password, so they get a longer time limit.
  router.with(members.slow, group => {
    group.write("POST /login", log_in)
    group.write("POST /password", change_password)
    group.write("POST /people", add)
  })
}

// server/members limits the rate of logins itself.
fn log_in(_: Anyone<NoLimit>, request: Request) -> Response {
  members.log_in_by_name(request, database)
}

fn log_out(caller: Reader, request: Request) -> Response {
  members.log_out(request, caller, database)
}

data PasswordChange is Json { old_password: account.Password, new_password: account.Password }

fn change_password(caller: Reader, request: Request, change: PasswordChange) -> Response {
  members.new_password(
    request,
    caller,
    change.old_password,
    change.new_password,
    database,
    (_, member) => member.to_response(),
  )
}

data NewPerson is Json { name: Text, password: Text, role: Role }
data Person is Json { id: Text, name: Text, role: Role }
data People is Json { people: List<Person> }

fn list(_: Administrator) -> People {
  People {
    people: database.members().list().items.map(member => {
      Person { id: member.id, name: member.name, role: roles.of_member(member) }
    }),
  }
}

fn add(caller: Administrator, request: Request, new: NewPerson) -> Response {
  password = members.hash_password(new.password, database)
  database.write(request, caller, (_, tx) => {
    member = members.add_account(edit tx, new.name, password, database)
    members.set_role(edit tx, member.id, new.role.rank, members.as_staff(caller), database)
    Created(Person { id: member.id, name: member.name, role: new.role }).respond()
  })
}

// What they logged stays on record, under their name. An administrator may remove another, as a
// successor has to, but not themselves, so there is always one left.
fn remove(caller: Administrator, request: Request, id: Str) -> Response {
  database.write(request, caller, (_, tx) => {
    if id == tx.user_id {
      fail error.conflict("You can't remove yourself.", code: "own_account")
    }

    members.remove_account(edit tx, id, members.allowed_by_app(), database)
    http.empty(204)
  })
}
