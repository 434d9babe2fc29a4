// Signing up, logging in and logging out, and changing passwords and roles.
import error
import json { Json }
import unicode
import server/account
import server/http { Anyone, NoLimit, Request, Response, SignedIn }
import server/members
import server/verbs { Verbs }
import ./access { Admin, Role }
import ./state { database }

pub fn add_routes(edit router: http.Router<Text>) {
  router.write("POST /logout", log_out)
  router.write("PUT /members/:name/role", set_role)

  // These hash a password, so they get a longer time limit.
  router.with(members.slow, group => {
    group.write("POST /join", join)
    group.write("POST /login", log_in)
    group.write("PUT /password", change_password)
    group.write("PUT /members/:name/password", set_password)
  })
}

// server/members limits the rate of these two itself.
fn join(_: Anyone<NoLimit>, request: Request) -> Response {
  // server/members would take the name for an unconfirmed address, and find nobody by it.
  if members.login_in(request, "name").name.has('@') {
    fail error.bad_request(
      "a name can't have an @, since this service doesn't check email addresses",
      code: "bad_name",
    )
  }

  members.sign_up_by_name(request, database)
}

fn log_in(_: Anyone<NoLimit>, request: Request) -> Response {
  members.log_in_by_name(request, database)
}

fn log_out(caller: SignedIn<Text>, request: Request) -> Response {
  members.log_out(request, caller, database)
}

data PasswordChange is Json { old_password: account.Password, new_password: Text }

fn change_password(caller: SignedIn<Text>, request: Request, change: PasswordChange) -> Response {
  check_not_name(change.new_password, error.found(database.members().get(caller.id)).name)
  new_password = account.Password.new(change.new_password)
  members.new_password(
    request,
    caller,
    change.old_password,
    new_password,
    database,
    (_, changed) => { changed.to_response() },
  )
}

data NewPassword is Json { password: Text }

fn set_password(admin: Admin, request: Request, name: Str, new: NewPassword) -> Response {
  member = error.found(database.members().by_name(name))
  access.check_outranks(admin, member)
  check_not_name(new.password, member.name)
  hash = members.hash_password(new.password, database)

  // Either role may have changed during the hashing, so `as_staff` compares them again.
  database.write(request, admin, (_, tx) => {
    members.set_password(edit tx, member.id, hash, members.as_staff(admin), database)
    http.empty(204)
  })
}

// server/members applies its other rules to every new password, but this one only on joining.
fn check_not_name(password: Str, name: Str) {
  if unicode.name_key(password) == unicode.name_key(name) {
    fail error.bad_request("the password can't be the member's name", code: "bad_password")
  }
}

data NewRole is Json { role: Role }

fn set_role(admin: Admin, request: Request, name: Str, new: NewRole) -> Response {
  database.write(request, admin, (_, tx) => {
    member = error.found(tx.members.by_name(name))
    access.check_may_give(tx, new.role)
    members.set_role(edit tx, member.id, new.role.rank, members.as_staff(admin), database)
    http.empty(204)
  })
}
