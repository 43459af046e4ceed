// Logging in and out, and the accounts that an admin hands out. Nobody can sign up by themselves.
import error
import json { Json }
import server/account
import server/http { Anyone, Created, NoLimit, Reply, Request, Response, SignedIn, Staff }
import server/members
import server/page
import server/verbs { Verbs }
import ./access { Role }
import ./pages
import ./state { database }

pub fn add_routes(edit router: http.Router<Text>) {
  router.write("POST /logout", log_out)
  router.read("GET /accounts", list)
  router.write("DELETE /accounts/:id", remove)

  // These hash a password, so they get a longer time limit.
  router.with(members.slow, group => {
    group.write("POST /login", log_in)
    group.write("POST /password", change_password)
    group.write("POST /accounts", create)
  })
}

data Account is Json { id: Text, name: Text, role: Role }

fn describe(member: members.Member) -> Account {
  Account { id: member.id, name: member.name, role: access.role_with_rank(member.role) }
}

// server/members limits the guesses itself.
fn log_in(_: Anyone<NoLimit>, request: Request) -> Response {
  login = members.login_in(request, "name")
  is_browser = wants_page(request)
  members.log_in(request, login, database, (_, member) => {
    if not is_browser { return http.json_of(200, describe(member)) }
    if member.role >= Role.officer.rank {
      http.redirect("/speaker")
    } else {
      http.redirect("/board")
    }
  })
}

fn wants_page(request: Request) -> Bool {
  request.accepts(["application/json", "text/html"]) == "text/html"
}

// The response to any failure. A browser that has to log in gets the form.
pub fn respond_to_failure(request: Request, failure: error.Error) -> Response {
  // A malformed Accept header just gets the usual JSON.
  is_browser = wants_page(request) catch _ { false }
  if failure.status != 401 or not is_browser { return http.coded_errors(request, failure) }
  is_wrong = failure.server_kind() is :bad_password
  page.html(401, pages.login(if is_wrong { "Wrong name or password." } else { "Please log in." }))
}

// A browser is sent to the board, which then asks it to log in.
fn log_out(caller: SignedIn<Text>, request: Request) -> Response {
  is_browser = wants_page(request) catch _ { false }
  response = if is_browser { http.redirect("/board") } else { http.empty(204) }
  members.log_out(request, caller, database, response)
}

data PasswordChange is Json { password: account.Password, new_password: account.Password }

fn change_password(caller: SignedIn<Text>, request: Request, form: PasswordChange) -> Response {
  members.new_password(request, caller, form.password, form.new_password, database, (_, _) => {
    http.empty(204)
  })
}

data Accounts is Json { accounts: List<Account> }

fn list(_: Staff<Text>) -> Accounts {
  Accounts { accounts: database.members().list().items.map(describe) }
}

data NewAccount is Json { name: Text, password: Text, role: Role }

fn create(admin: Staff<Text>, request: Request, form: NewAccount) -> Response {
  hash = members.hash_password(form.password, database)
  database.write(request, admin, (_, tx) => {
    added = members.add_account(edit tx, form.name, hash, database)
    members.set_role(edit tx, added.id, form.role.rank, members.as_staff(admin), database)
    Created(Account { id: added.id, name: added.name, role: form.role }).respond()
  })
}

// Admins may remove each other, since they leave too. They can't remove themselves, so there's
// always one left.
fn remove(admin: Staff<Text>, request: Request, id: Str) -> Response {
  database.write(request, admin, (_, tx) => {
    if id == tx.user_id {
      fail error.conflict("you can't remove yourself", code: "own_account")
    }

    members.remove_account(edit tx, id, members.allowed_by_app(), database)
    http.empty(204)
  })
}
