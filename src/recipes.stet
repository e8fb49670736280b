// The routes for recipes and their versions.
import error
import json { Json }
import server/http { Request, Response }
import server/saved_state { Tx }
import server/verbs { Verbs }
import ./access { Employee, Formulator }
import ./freshness
import ./mix { Yield }
import ./name { check_visible }
import ./nesting
import ./paging { Page, Wanted }
import ./recipe { Line, Recipe }
import ./recompute
import ./state { append, database, RecipeVersion, State, Versioned }

pub fn add_routes(edit router: http.Router<Text>) {
  router.read("GET /recipes", list)
  router.read("GET /recipes/:id", show)
  router.read("GET /recipes/:id/versions/:version", show_version)

  // allow(mass-assignment): the formulator sets every field
  router.write("POST /recipes", create)

  // allow(mass-assignment): the formulator sets every field
  router.write("PUT /recipes/:id", revise)
}

data RecipeView is Json {
  id: Text,
  version: Int,
  name: Text,
  serving_size: Text,
  yield: Yield,
  lines: List<Line>,
  by: Text,
  at: Moment,
}

fn view(state: State, id: Str, version: Int) -> RecipeView {
  RecipeVersion { recipe, by, at } = error.found(state.recipe_versions.get((id, version)))
  Recipe { name, serving_size, yield, lines } = recipe
  RecipeView { id, version, name, serving_size, yield, lines, by, at }
}

fn current_view(state: State, id: Str) -> RecipeView {
  view(state, id, state.recipe_versions.count_under(id))
}

fn list(_: Employee, request: Request, wanted: Wanted) -> Page<RecipeView> {
  database.read(request, state => {
    all = state.recipes.all()
    paging.of(all.page(wanted.from, wanted.limit, (id, _) => current_view(state, id)))
  })
}

fn show(_: Employee, request: Request, id: Str) -> RecipeView {
  database.read(request, state => current_view(state, id))
}

fn show_version(_: Employee, request: Request, id: Str, version: Int) -> RecipeView {
  database.read(request, state => view(state, id, version))
}

fn create(caller: Formulator, request: Request, sent: Recipe) -> Response {
  check_visible("name", sent.name)
  database.write(request, caller.by, (state, tx) => {
    check_references(state, sent)
    id = tx.new_id()
    save(edit state, tx, id, sent)
    http.json_of(201, current_view(state, id))
  })
}

data CircularView is Json { error: Text, message: Text, cycle: List<Text> }

fn revise(caller: Formulator, request: Request, id: Str, sent: Recipe) -> Response {
  check_visible("name", sent.name)
  database.write(request, caller.by, (state, tx) => {
    if sent != error.found(state.recipes.get(id)) {
      check_references(state, sent)
      if nesting.cycle_made_by(state, id, sent) is some(cycle) {
        message = "a recipe can't contain itself"
        return http.json(409, json.encode(CircularView {
          error: "circular_recipe",
          message,
          cycle,
        }))
      }

      save(edit state, tx, id, sent)
    }

    http.json_of(200, current_view(state, id))
  })
}

fn save(edit state: State, tx: Tx, id: Str, sent: Recipe) {
  before = freshness.snapshot(state)
  state.recipes.put(id, sent)
  row = RecipeVersion { recipe: sent, by: tx.user_id, at: tx.now }
  version = append(edit state.recipe_versions, id, row)
  recompute.reprint(edit state, before, :recipe(Versioned { id, version }), tx.now)
}

fn check_references(state: State, sent: Recipe) {
  if state.rounding_tables.size() == 0 {
    fail error.conflict("an admin has to set the rounding tables first", code: "no_rounding_tables")
  }

  if not state.serving_sizes.has(sent.serving_size) {
    fail error.new(422, "there's no such serving size", code: "unknown_serving_size")
  }

  for at, line in sent.lines {
    if not state.has_source(line) {
      fail error.new(422, "lines[{at}] names nothing that exists", code: "unknown_line")
    }
  }
}
