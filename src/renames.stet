// The route by which a formulator corrects an ingredient's name. That isn't a revision, so it adds
// no version of the ingredient.
import error
import json { Json }
import server/http { Request, Response }
import server/verbs { Verbs }
import ./access { Formulator }
import ./freshness
import ./ingredients
import ./name { check_visible, Name }
import ./recompute
import ./state { append, database, Rename, State }

pub fn add_routes(edit router: http.Router<Text>) {
  router.write("PUT /ingredients/:id/name", rename)
}

data NewName is Json { name: Name }

fn rename(caller: Formulator, request: Request, id: Str, sent: NewName) -> Response {
  check_visible("name", sent.name)
  database.write(request, caller.by, (state, tx) => {
    save(edit state, id, sent.name, tx.now)
    http.json_of(200, ingredients.current_view(state, id))
  })
}

fn save(edit state: State, id: Str, name: Name, now: Moment) {
  if not state.ingredients.has(id) { fail error.not_found() }
  if name == state.current_name(id) { return }

  before = freshness.snapshot(state)
  _ = append(edit state.renames, id, Rename { name })
  recompute.reprint(edit state, before, :renamed(id), now)
}
