// The route by which a formulator corrects an ingredient's name. That isn't a revision, so it adds
// no version of the ingredient.
import error
import json { Json }
import server/http { Request, Response }
import server/verbs { Verbs }
import ./access { Formulator }
import ./freshness { sources }
import ./ingredients
import ./name { check_visible, Name }
import ./recompute
import ./state { append, database, Rename, State }

pub fn add_routes(edit router: http.Router<Text>) {
  router.write("PUT /ingredients/:id/name", rename)
}

data NewName is Json { name: Name }

fn rename(caller: Formulator, request: Request, id: Str, sent: NewName) -> Response {
  check_visible("name", sent.name)
  database.write(request, caller.by, (state, tx) => {
    save(edit state, id, sent.name, tx.now)
    http.json_of(200, ingredients.current_view(state, id))
  })
}

fn save(edit state: State, id: Str, name: Name, now: Moment) {
  claim if succeeds { sources(state).name_of(id) == some(name) }
  claim every other: Text {
    other == id or sources(state).name_of(other) == sources(old state).name_of(other)
  }

  // No supplier, version, value, allergen or part changes, and those are all that limits count.
  claim identical(state.ingredients, (old state).ingredients)
    and identical(state.ingredient_versions, (old state).ingredient_versions)

  claim if sources(old state).name_of(id) == some(name) { succeeds and identical(state, old state) }

  if not state.ingredients.has(id) { fail error.not_found() }
  if name == state.current_name(id) { return }

  before = freshness.snapshot(state)
  _ = append(edit state.renames, id, Rename { name })
  recompute.reprint(edit state, before, :renamed(id), now)
}
