// The routes for ingredients and their versions.
import error
import json { Json }
import server/http { Request, Response }
import server/verbs { Verbs }
import ./access { AnyUser, Supplier }
import ./food { Allergen, Declaration, Per100g }
import ./freshness { sources }
import ./name { Name }
import ./paging { Page, Wanted }
import ./recompute
import ./state { Versioned, append, database, latest, Ingredient, IngredientVersion, State }

// Suppliers are outsiders, so what they can store is limited.
const max_ingredients_per_supplier = 10_000
const max_versions = 10_000

pub fn add_routes(edit router: http.Router<Text>) {
  router.read("GET /ingredients", list)
  router.read("GET /ingredients/:id", show)
  router.read("GET /ingredients/:id/versions/:version", show_version)

  // allow(mass-assignment): the supplier states every value
  router.write("POST /ingredients", create)

  // allow(mass-assignment): the supplier states every value
  router.write("PUT /ingredients/:id", revise)
}

pub data IngredientView is Json {
  id: Text,
  name: Text,
  supplier: Text,
  version: Int,
  per_100g: Per100g,
  allergens: List<Allergen>,
  at: Moment,
}

pub fn view(state: State, id: Str, version: Int) -> IngredientView {
  Ingredient { name, supplier } = error.found(state.ingredients.get(id))
  IngredientVersion { declared, at } = error.found(state.ingredient_versions.get((id, version)))
  Declaration { per_100g, allergens } = declared
  IngredientView { id, name, supplier, version, per_100g, allergens, at }
}

fn current_view(state: State, id: Str) -> IngredientView {
  view(state, id, state.ingredient_versions.count_under(id))
}

fn list(caller: AnyUser, request: Request, wanted: Wanted) -> Page<IngredientView> {
  only = access.only_supplier(caller.by)
  database.read(request, state => {
    if only is some(supplier) {
      own = state.ingredients.all_with_key(it => it.supplier, supplier)
      return paging.of(own.page(wanted.from, wanted.limit, (id, _) => current_view(state, id)))
    }

    all = state.ingredients.all()
    paging.of(all.page(wanted.from, wanted.limit, (id, _) => current_view(state, id)))
  })
}

fn show(caller: AnyUser, request: Request, id: Str) -> IngredientView {
  database.read(request, state => {
    _ = access.ingredient(state, caller.by, id)
    current_view(state, id)
  })
}

fn show_version(caller: AnyUser, request: Request, id: Str, version: Int) -> IngredientView {
  database.read(request, state => {
    _ = access.ingredient(state, caller.by, id)
    view(state, id, version)
  })
}

data NewIngredient is Json { name: Name, per_100g: Per100g, allergens: List<Allergen> }

fn create(caller: Supplier, request: Request, new: NewIngredient) -> Response {
  declared = Declaration { per_100g: new.per_100g, allergens: new.allergens }.tidied()
  database.write(request, caller.by, (state, tx) => {
    if state.ingredients.count_by(it => it.supplier, tx.user_id) >= max_ingredients_per_supplier {
      fail error.conflict("you have too many ingredients", code: "quota")
    }

    id = tx.new_id()
    spec before = sources(state)
    state.ingredients.insert(id, Ingredient { supplier: tx.user_id, name: new.name })
    _ = append(edit state.ingredient_versions, id, IngredientVersion { declared, at: tx.now })
    proof freshness.unreached_labels_stand(state.labels, before, sources(state), none, [])
    http.json_of(201, current_view(state, id))
  })
}

fn revise(caller: Supplier, request: Request, id: Str, sent: Declaration) -> Response {
  declared = sent.tidied()
  database.write(request, caller.by, (state, tx) => {
    _ = access.ingredient(state, caller.by, id)
    (version, current) = latest(state.ingredient_versions, id)
    if declared != current.declared {
      if version >= max_versions {
        fail error.conflict("it has too many versions", code: "quota")
      }

      before = freshness.snapshot(state)
      added = append(edit state.ingredient_versions, id, IngredientVersion { declared, at: tx.now })
      recompute.reprint(edit state, before, :ingredient(Versioned { id, version: added }), tx.now)
    }

    http.json_of(200, current_view(state, id))
  })
}
