// The routes by which an admin manages users and their tokens.
import codec
import error
import json { Json }
import server/auth
import server/http { Request, Response }
import server/verbs { Verbs }
import ./access { Admin }
import ./name { Name }
import ./role { Role }
import ./state { database, User }

pub fn add_routes(edit router: http.Router<Text>) { router.write("POST /users", create) }

data NewUser is Json { name: Name, role: Role }
data UserView is Json { id: Text, name: Text, role: Role, has_token: Bool }

fn view(id: Str, user: User) -> UserView {
  UserView { id, name: user.name, role: user.role, has_token: user.token_hash is not none }
}

fn create(caller: Admin, request: Request, new: NewUser) -> Response {
  error.check(new.role is not :admin, "admins are listed in ADMIN_TOKENS", code: "bad_role")
  token = auth.new_token()
  user = User { name: new.name, role: new.role, token_hash: codec.hex(token.hash) }
  response = database.write(request, caller.by, (state, tx) => {
    id = tx.new_id()
    state.users.insert(id, user)
    http.json_of(201, view(id, user))
  })

  response.with_token("token", token)
}
