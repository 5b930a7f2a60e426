// The routes for a course's scanner keys. A key can upload batches to its course and nothing else,
// and works until it's revoked.
import json { Json }
import server/account
import server/api_keys
import server/http { Created, Request, Response, SignedIn }
import server/members
import server/verbs { Verbs }
import ./access
import ./state { database }

pub fn add_routes(edit router: http.Router<Text>) {
  router.with(members.slow, group => group.write("POST /courses/:course/scanner-keys", create))
  router.read("GET /courses/:course/scanner-keys", list)
  router.write("DELETE /courses/:course/scanner-keys/:id", revoke)
}

data NewKey is Json { label: Text, password: account.Password }

// This needs the password, so that a stolen session can't make a key that outlasts it. The library
// adds the key's text to the reply, which is the only time that it's shown.
fn create(caller: SignedIn<Text>, request: Request, course: Str, new: NewKey) -> Response {
  api_keys.create(
    request,
    caller,
    new.password,
    new.label,
    database,
    password_grace: 0s,
    respond: (state, tx, key) => {
      _ = access.teacher(state, tx.user_id, course)
      Created(key).respond()
    },
    rights: :team(course),
    prefix: "scanner_",
  )
}

data KeyList is Json { keys: List<api_keys.Key> }

fn list(caller: SignedIn<Text>, request: Request, course: Str) -> KeyList {
  database.read(request, state => { _ = access.teacher(state, caller.id, course) })
  KeyList { keys: api_keys.list(database.members(), :team(course)) }
}

fn revoke(caller: SignedIn<Text>, request: Request, course: Str, id: Str) -> Response {
  database.write(request, caller, (state, tx) => {
    _ = access.teacher(state, tx.user_id, course)
    api_keys.revoke(edit tx, :team(course), id)
    http.empty(204)
  })
}
