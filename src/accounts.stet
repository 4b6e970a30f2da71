// Signing up, logging in, and taking access away. Anyone may make an account, and it shows them
// nothing until a clerk names it on a job. So the office needn't know a party's password. Nothing
// shows who made an account, though, so the office asks each party for their account's name.
import error
import server/account
import server/http { Anyone, NoLimit, Request, Response, SignedIn, Staff }
import server/members
import server/verbs { Verbs }
import ./access
import ./state { database }

pub fn add_routes(edit router: http.Router<Text>) {
  router.write("POST /logout", log_out)
  router.write("POST /accounts/disable", disable)
  router.write("POST /accounts/enable", enable)

  // These hash a password, so they get a longer time limit.
  router.with(members.slow, group => {
    group.write("POST /join", join)
    group.write("POST /login", log_in)
    group.write("POST /password", change_password)
  })
}

// server/members limits the rate of these two itself.
fn join(_: Anyone<NoLimit>, request: Request) -> Response {
  // The library won't find a member by an address that isn't confirmed, and we send no mail.
  is_address = account.text_in(request, "name").contains("@")
  error.check(not is_address, "a name can't have an @ in it", code: "bad_name")
  members.sign_up_by_name(request, database)
}

fn log_in(_: Anyone<NoLimit>, request: Request) -> Response {
  members.log_in_by_name(request, database)
}

fn log_out(caller: SignedIn<Text>, request: Request) -> Response {
  members.log_out(request, caller, database)
}

// The library ends the account's tokens, and adds a new one to the reply.
fn change_password(caller: SignedIn<Text>, request: Request) -> Response {
  old_password = account.password_in(request, "old_password")
  new_password = account.password_in(request, "new_password")
  members.new_password(
    request,
    caller,
    old_password,
    new_password,
    database,
    (_, member) => http.json_of(200, member),
  )
}

fn disable(clerk: Staff<Text>, request: Request) -> Response {
  name = account.text_in(request, "name")
  database.write(request, clerk, (_, tx) => {
    (member, permission) = access.account_to_manage(tx, name)
    tx.allow_when_full()
    members.disable(edit tx, member.id, permission, database)
    http.json_of(200, members.Member { ..member, disabled: true })
  })
}

fn enable(clerk: Staff<Text>, request: Request) -> Response {
  name = account.text_in(request, "name")
  database.write(request, clerk, (_, tx) => {
    (member, permission) = access.account_to_manage(tx, name)
    members.enable(edit tx, member.id, permission, database)
    http.json_of(200, members.Member { ..member, disabled: false })
  })
}
