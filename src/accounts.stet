// The routes for the staff's accounts. Nobody signs up: an admin adds each person.
import error
import json { Json }
import server/account
import server/http { Anyone, Created, NoLimit, Reply, Request, Response, SignedIn }
import server/members
import server/saved_state
import server/verbs { Verbs }
import ./roles { Admin, Role }
import ./state { database }
import ./turns

pub fn add_routes(edit router: http.Router<Text>) {
  router.write("POST /logout", log_out)
  router.read("GET /staff", list_staff)
  router.write("PUT /staff/:id/role", set_role)
  router.write("DELETE /staff/:id", dismiss)

  // Hashing a password needs a longer time limit.
  router.with(members.slow, group => {
    group.write("POST /login", log_in)
    group.write("POST /password", change_password)
    group.write("POST /staff", add_staff)
  })
}

// server/members limits the rate of guesses itself.
fn log_in(_: Anyone<NoLimit>, request: Request) -> Response {
  turns.between_releases(() => members.log_in_by_name(request, database))
}

fn log_out(caller: SignedIn<Text>, request: Request) -> Response {
  turns.between_releases(() => members.log_out(request, caller, database))
}

data PasswordChange is Json { old_password: account.Password, password: account.Password }

fn change_password(caller: SignedIn<Text>, request: Request, change: PasswordChange) -> Response {
  turns.between_releases(() => {
    members.new_password(
      request,
      caller,
      change.old_password,
      change.password,
      database,
      (_, _) => {
        http.json(200, json.object().finish())  // The library adds the new token.
      },
    )
  })
}

data Person is Json { id: Text, name: Text, role: Role }
data People is Json { staff: List<Person> }

fn list_staff(_: Admin) -> People {
  active = database.members().list().items.filter(member => not member.disabled)
  People {
    staff: active.map(member => Person {
      id: member.id,
      name: member.name,
      role: Role.of_rank(member.role),
    }),
  }
}

data NewPerson is Json { name: Text, password: Text, role: Role }

fn add_staff(admin: Admin, request: Request, new: NewPerson) -> Response {
  password = members.hash_password(new.password, database)
  turns.between_releases(() => database.write(request, admin.caller, (_, tx) => {
    member = members.add_account(edit tx, new.name, password, database)
    members.set_role(edit tx, member.id, new.role.rank, members.allowed_by_app(), database)
    Created(Person { id: member.id, name: member.name, role: new.role }).respond()
  }))
}

data RoleChange is Json { role: Role }

fn set_role(admin: Admin, request: Request, id: Str, change: RoleChange) -> Response {
  turns.between_releases(() => database.write(request, admin.caller, (_, tx) => {
    members.set_role(edit tx, id, change.role.rank, permission_over(tx, id), database)
    http.empty(204)
  }))
}

// The account is kept, so that the releases that were made with it can still be traced.
fn dismiss(admin: Admin, request: Request, id: Str) -> Response {
  turns.between_releases(() => database.write(request, admin.caller, (_, tx) => {
    members.disable(edit tx, id, permission_over(tx, id), database)
    http.empty(204)
  }))
}

// An admin manages everyone but themselves, so there's always one left.
fn permission_over(tx: saved_state.Tx, id: Str) -> members.Permission {
  if id == tx.user_id {
    fail error.forbidden("ask another admin", code: "own_account")
  }

  members.allowed_by_app()
}
