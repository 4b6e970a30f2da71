// Signing up and logging in. Anyone may make an account, and it shows them nothing until a clerk
// names it on a job. So the office needn't know a party's password. Nothing shows who made an
// account, though, so the office asks each party for theirs.
import error
import server/account
import server/http { Anyone, NoLimit, Request, Response, SignedIn }
import server/members
import server/verbs { Verbs }
import ./state { database }

pub fn add_routes(edit router: http.Router<Text>) {
  router.write("POST /logout", log_out)

  // These hash a password, so they get a longer time limit.
  router.with(members.slow, group => {
    group.write("POST /join", join)
    group.write("POST /login", log_in)
    group.write("POST /password", change_password)
  })
}

// server/members limits the rate of these two itself.
fn join(_: Anyone<NoLimit>, request: Request) -> Response {
  // The library won't find a member by an address that isn't confirmed, and we send no mail.
  is_address = account.text_in(request, "name").contains("@")
  error.check(not is_address, "a name can't have an @ in it", code: "bad_name")
  members.sign_up_by_name(request, database)
}

fn log_in(_: Anyone<NoLimit>, request: Request) -> Response {
  members.log_in_by_name(request, database)
}

fn log_out(caller: SignedIn<Text>, request: Request) -> Response {
  members.log_out(request, caller, database)
}

// The library ends the account's tokens, and adds a new one to the reply.
fn change_password(caller: SignedIn<Text>, request: Request) -> Response {
  old_password = account.password_in(request, "old_password")
  new_password = account.password_in(request, "new_password")
  members.new_password(
    request,
    caller,
    old_password,
    new_password,
    database,
    (_, member) => http.json_of(200, member),
  )
}
