// People's accounts. Nobody can sign themselves up: a manager adds them.
import json { Json }
import server/account
import server/http { Anyone, Created, NoLimit, Reply, Request, Response }
import server/members
import server/verbs { Verbs }
import ./access { Manager, Role, Worker }
import ./paging { Page, Wanted }
import ./state { database }

pub fn add_routes(edit router: http.Router<Text>) {
  router.write("POST /logout", log_out)
  router.read("GET /people", list)
  router.write("DELETE /people/:id", remove)

  // These hash a password, so they get a longer time limit.
  router.with(members.slow, group => {
    group.write("POST /login", log_in)
    group.write("PUT /password", change_password)
    group.write("POST /people", add)
  })
}

// server/members limits this itself.
fn log_in(_: Anyone<NoLimit>, request: Request) -> Response {
  members.log_in_by_name(request, database)
}

fn log_out(caller: Worker, request: Request) -> Response {
  members.log_out(request, caller, database)
}

data PasswordChange is Json { old_password: account.Password, new_password: account.Password }

fn change_password(caller: Worker, request: Request, change: PasswordChange) -> Response {
  members.new_password(
    request,
    caller,
    change.old_password,
    change.new_password,
    database,
    (_, member) => { member.to_response() },
  )
}

data NewPerson is Json { name: Text, password: Text, role: Role }
data Person is Json { id: Text, name: Text, role: Role }

// The library refuses a role above the caller's own.
fn add(caller: Manager, request: Request, new: NewPerson) -> Response {
  password = members.hash_password(new.password, database)
  database.write(request, caller, (_, tx) => {
    member = members.add_account(edit tx, new.name, password, database)
    members.set_role(edit tx, member.id, new.role.rank, members.as_staff(caller), database)
    Created(Person { id: member.id, name: member.name, role: new.role }).respond()
  })
}

fn list(_: Manager, wanted: Wanted) -> Page<Person> {
  page = database.members().list(wanted.from, wanted.limit)
  people = page.items.map(member => Person {
    id: member.id,
    name: member.name,
    role: Role.of(member.role),
  })

  Page { items: people, next: page.next }
}

// What they posted stays.
fn remove(caller: Manager, request: Request, id: Str) -> Response {
  database.write(request, caller, (_, tx) => {
    // `as_staff` only covers those below the caller, which would leave nobody to remove an admin.
    permission = if Role.of(tx.role) is :admin and id != tx.user_id {
      members.allowed_by_app()
    } else {
      members.as_staff(caller)
    }

    members.remove_account(edit tx, id, permission, database)
    http.empty(204)
  })
}
