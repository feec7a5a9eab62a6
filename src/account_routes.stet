// The staff's accounts. Nobody signs up: a librarian adds each person.
import error
import json { Json }
import server/account
import server/http { Anyone, NoLimit, Request, Response, SignedIn }
import server/members
import server/verbs { Verbs }
import ./access { Librarian, Role }
import ./paging { Paging }
import ./state { database }

pub fn add_routes(edit router: http.Router<Text>) {
  router.write("POST /logout", log_out)
  router.read("GET /staff", list)
  router.write("DELETE /staff/:id", remove)

  // These hash a password, so they get a longer time limit.
  router.with(members.slow, group => {
    group.write("POST /login", log_in)
    group.write("POST /password", change_password)
    group.write("POST /staff", add)
  })
}

// server/members limits guessing by itself.
fn log_in(_: Anyone<NoLimit>, request: Request) -> Response {
  members.log_in_by_name(request, database)
}

fn log_out(caller: SignedIn<Text>, request: Request) -> Response {
  members.log_out(request, caller, database)
}

data PasswordChange is Json { password: account.Password, new_password: account.Password }

// The caller's sessions end, and the library adds a new token to the reply.
fn change_password(caller: SignedIn<Text>, request: Request, change: PasswordChange) -> Response {
  members.new_password(
    request,
    caller,
    change.password,
    change.new_password,
    database,
    (_, member) => { member.to_response() },
  )
}

data NewPerson is Json { name: Text, password: Text, role: Role }
data Person is Json { id: Text, name: Text, role: Role }
data People is Json { staff: List<Person>, next: Text? }

fn add(by: Librarian, request: Request, new: NewPerson) -> Response {
  password = members.hash_password(new.password, database)
  database.write(request, by.caller, (_, tx) => {
    member = members.add_account(edit tx, new.name, password, database)
    members.set_role(edit tx, member.id, new.role.rank, members.allowed_by_app(), database)
    http.json_of(201, Person { id: member.id, name: member.name, role: new.role })
  })
}

fn list(_: Librarian, paging: Paging) -> People {
  page = database.members().list(paging.from, paging.limit)
  People {
    staff: page.items.map(member => Person {
      id: member.id,
      name: member.name,
      role: access.role_of(member.role),
    }),
    next: page.next,
  }
}

// A librarian may remove another, but not themselves, so there's always one left.
fn remove(by: Librarian, request: Request, id: Str) -> Response {
  database.write(request, by.caller, (_, tx) => {
    _ = error.found(tx.members.get(id))
    if id == tx.user_id {
      fail error.conflict("ask another librarian to remove you", code: "own_account")
    }

    members.remove_account(edit tx, id, members.allowed_by_app(), database)
    http.empty(204)
  })
}
