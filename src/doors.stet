// The doors' badge readers, which send swipes with a key that an admin gives them.
import json { Json }
import server/account
import server/api_keys
import server/http { Created, Reply, Request, Response, Staff }
import server/members
import server/saved_state { Tx }
import server/verbs { Verbs }
import ./roll { Name }
import ./state { database }

// Every door's key belongs to this team, and its label is the door's name.
const team = "doors"

pub fn add_routes(edit router: http.Router<Text>) {
  router.read("GET /doors", list)
  router.with(members.slow, group => group.write("POST /doors", create))
  router.write("DELETE /doors/:id", remove)
}

data Door is Json { id: Text, name: Text }

// `made_by` is none once that account is removed. Its holder saw the key, which still works.
data ListedDoor { id: Text, name: Text, made_at: Moment, made_by: Text? }
ListedDoor is Json { writes_null = true }
data Doors is Json { doors: List<ListedDoor> }

fn list(_: Staff<Text>) -> Doors {
  accounts = database.members()
  doors = api_keys.list(accounts, :team(team)).map(key => {
    maker = if key.creator is some(id) { accounts.get(id) } else { none }
    ListedDoor { id: key.id, name: key.label, made_at: key.created_at, made_by: maker?.name }
  })

  Doors { doors }
}

// Ten minutes after logging in, the admin has to send their password too.
data NewDoor is Json { name: Name, password: account.Password? }

// The library adds the key to the response, and that's the only time it's shown.
fn create(admin: Staff<Text>, request: Request, form: NewDoor) -> Response {
  api_keys.create(
    request,
    http.caller_of_staff(admin),
    form.password,
    form.name,
    database,
    password_grace: 10m,
    (_, _, key) => Created(Door { id: key.id, name: key.label }).respond(),
    rights: :team(team),
  )
}

fn remove(admin: Staff<Text>, request: Request, id: Str) -> Response {
  database.write(request, admin, (_, tx) => {
    api_keys.revoke(edit tx, :team(team), id)
    http.empty(204)
  })
}

// The name of the door that's making this change, or none if it isn't a door's.
pub fn name_of_caller(tx: Tx) -> Text? {
  keys = api_keys.list(tx.members, :team(team))
  keys.first_where(key => tx.user_id == "key:{key.id}")?.label
}
