// The routes by which an admin manages users and their tokens.
import codec
import error
import json { Json }
import server/auth
import server/http { Request, Response }
import server/verbs { Verbs }
import ./access { Admin }
import ./name { check_visible, Name }
import ./paging { Page, Wanted }
import ./role { Role }
import ./state { database, User }

pub fn add_routes(edit router: http.Router<Text>) {
  router.read("GET /users", list)
  router.write("POST /users", create)
  router.write("POST /users/:id/token", replace_token)
  router.write("DELETE /users/:id/token", revoke_token)
}

data NewUser is Json { name: Name, role: Role }
data UserView is Json { id: Text, name: Text, role: Role, has_token: Bool }

fn view(id: Str, user: User) -> UserView {
  UserView { id, name: user.name, role: user.role, has_token: user.token_hash is not none }
}

fn create(caller: Admin, request: Request, new: NewUser) -> Response {
  error.check(new.role is not :admin, "admins are listed in ADMIN_TOKENS", code: "bad_role")
  check_visible("name", new.name)
  token = auth.new_token()
  user = User { name: new.name, role: new.role, token_hash: codec.hex(token.hash) }
  response = database.write(request, caller.by, (state, tx) => {
    id = tx.new_id()
    state.users.insert(id, user)
    http.json_of(201, view(id, user))
  })

  response.with_token("token", token)
}

fn list(_: Admin, request: Request, wanted: Wanted) -> Page<UserView> {
  database.read(request, state => {
    paging.of(state.users.all().page(wanted.from, wanted.limit, (id, user) => view(id, user)))
  })
}

fn replace_token(caller: Admin, request: Request, id: Str) -> Response {
  token = auth.new_token()
  response = database.write(request, caller.by, (state, _) => {
    user = User { ..error.found(state.users.get(id)), token_hash: codec.hex(token.hash) }
    state.users.put(id, user)
    http.json_of(201, view(id, user))
  })

  response.with_token("token", token)
}

fn revoke_token(caller: Admin, request: Request, id: Str) -> Response {
  database.write(request, caller.by, (state, tx) => {
    tx.allow_when_full()
    if not state.users.update(id, user => { user.token_hash = none }) { fail error.not_found() }
    http.empty(204)
  })
}
