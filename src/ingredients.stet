// The routes for ingredients and their versions.
import error
import json { Json }
import settings
import server/http { Request, Response, SignedIn }
import server/verbs { Verbs }
import ./access { AnyUser, Supplier }
import ./food {
  Allergen, check_parts, check_values, contradiction, Declaration, PartNames, Per100g,
}
import ./freshness { is_up_to_date, sources }
import ./name { check_visible, Name }
import ./paging { Page, Wanted }
import ./recompute
import ./revision_limits { DailyLimit, Limits }
import ./state {
  Versioned, append, database, last_row, latest, History, Ingredient, IngredientVersion, State,
}

// Suppliers are outsiders, so what they can store is limited.
const max_ingredients_per_supplier = 10_000

pub fn add_routes(edit router: http.Router<Text>) {
  router.read("GET /ingredients", list)
  router.read("GET /ingredients/:id", show)
  router.read("GET /ingredients/:id/versions/:version", show_version)

  // allow(mass-assignment): the supplier states every value
  router.write("POST /ingredients", create)

  // allow(mass-assignment): the supplier states every value
  router.write("PUT /ingredients/:id", revise)
}

pub data IngredientView is Json {
  id: Text,
  name: Text,
  supplier: Text,
  version: Int,
  per_100g: Per100g,
  allergens: List<Allergen>,
  parts: PartNames?,
  at: Moment,
}

// Shows a version under the name that the ingredient had after this many `renames`.
pub fn view(state: State, id: Str, version: Int, renames: Int) -> IngredientView {
  supplier = error.found(state.ingredients.get(id)).supplier
  saved = error.found(state.ingredient_versions.get((id, version)))
  name = state.name_after(id, renames)
  Declaration { per_100g, allergens, parts } = saved.declared
  IngredientView { id, name, supplier, version, per_100g, allergens, parts, at: saved.at }
}

pub fn current_view(state: State, id: Str) -> IngredientView {
  view(state, id, state.ingredient_versions.count_under(id), state.renames.count_under(id))
}

// Each handler only passes its inputs on to a function that privacy.stet's proofs cover, so put any
// new logic in those.
fn list(caller: AnyUser, request: Request, wanted: Wanted) -> Page<IngredientView> {
  database.read(request, state => visible_page(state, caller.by, wanted))
}

pub fn visible_page(state: State, by: SignedIn<Text>, wanted: Wanted) -> Page<IngredientView> {
  if access.only_supplier(by) is some(supplier) {
    own = state.ingredients.all_with_key(it => it.supplier, supplier)
    return paging.of(own.page(wanted.from, wanted.limit, (id, _) => current_view(state, id)))
  }

  all = state.ingredients.all()
  paging.of(all.page(wanted.from, wanted.limit, (id, _) => current_view(state, id)))
}

fn show(caller: AnyUser, request: Request, id: Str) -> IngredientView {
  database.read(request, state => visible_current(state, caller.by, id))
}

pub fn visible_current(state: State, by: SignedIn<Text>, id: Str) -> IngredientView {
  _ = access.ingredient(state, by, id)
  current_view(state, id)
}

fn show_version(caller: AnyUser, request: Request, id: Str, version: Int) -> IngredientView {
  database.read(request, state => visible_version(state, caller.by, id, version))
}

// A version keeps the name that it was saved under.
pub fn visible_version(state: State, by: SignedIn<Text>, id: Str, version: Int) -> IngredientView {
  _ = access.ingredient(state, by, id)
  saved = error.found(state.ingredient_versions.get((id, version)))
  view(state, id, version, saved.renames)
}

// Whether the ingredient's current version has just these values and allergens.
spec fn declares(state: State, id: Str, per_100g: Per100g, allergens: [Allergen]) -> Bool {
  last_row(state.ingredient_versions, id) is some(current)
    and current.declared.per_100g == per_100g
    and every it: Allergen { current.declared.allergens.has(it) == allergens.has(it) }
}

spec fn current_parts(state: State, id: Str) -> PartNames? {
  (try last_row(state.ingredient_versions, id)).declared.parts
}

// Whether these are all of the ingredient's current allergens, and at least one more.
spec fn warns(state: State, id: Str, allergens: [Allergen]) -> Bool {
  last_row(state.ingredient_versions, id) is some(current)
    and (every it in current.declared.allergens { allergens.has(it) })
    and any it in allergens { not current.declared.allergens.has(it) }
}

spec fn supplies(state: State, supplier: Str, id: Str) -> Bool {
  state.ingredients.row(id) is some(ingredient) and ingredient.supplier == supplier
}

pub data NewIngredient is Json {
  name: Name,
  per_100g: Per100g,
  allergens: List<Allergen>,
  parts: PartNames? = none,
}

fn create(caller: Supplier, request: Request, new: NewIngredient) -> Response {
  database.write(request, caller.by, (state, tx) => {
    id = tx.new_id()
    http.json_of(201, add(edit state, tx.user_id, id, new, tx.now))
  })
}

pub fn add(
  edit state: State,
  supplier: Str,
  id: Str,
  new: NewIngredient,
  now: Moment,
) -> IngredientView {
  claim if succeeds and is_up_to_date(old state.labels, sources(old state)) {
    is_up_to_date(state.labels, sources(state))
  }

  claim if succeeds { declares(state, id, new.per_100g, new.allergens) }
  claim if succeeds { current_parts(state, id) == new.parts }

  check_visible("name", new.name)
  check_values(new.per_100g, current: none)
  check_parts(new.parts, current: none)
  if state.ingredients.count_by(it => it.supplier, supplier) >= max_ingredients_per_supplier {
    fail error.conflict("you have too many ingredients", code: "quota")
  }

  declared =
    Declaration { per_100g: new.per_100g, allergens: new.allergens, parts: new.parts }.tidied()
  state.ingredients.insert(id, Ingredient { supplier, original_name: new.name })
  _ = append(edit state.ingredient_versions, id, IngredientVersion { declared, at: now })
  proof freshness.unreached_labels_stand(state.labels, sources(old state), sources(state), none, [])
  current_view(state, id)
}

fn revise(caller: Supplier, request: Request, id: Str, sent: Declaration) -> Response {
  daily = settings.Given<DailyLimit>.get()
  database.write(request, caller.by, (state, tx) => {
    http.json_of(200, save_revision(edit state, caller.by, id, sent, tx.now, Limits { daily }))
  }) catch refusal {
    // The store limits a caller's idempotency keys. Past that, a warning is saved without its key.
    if refusal.server_kind() is not :too_many_keys { fail refusal }
    limits = Limits { daily, key_wait: refusal.wait() }
    saved = database.change(caller.by, (state, tx) => {
      save_revision(edit state, caller.by, id, sent, tx.now, limits)
    })

    http.json_of(200, saved)
  }
}

pub fn save_revision(
  edit state: State,
  by: SignedIn<Text>,
  id: Str,
  sent: Declaration,
  now: Moment,
  limits: Limits,
) -> IngredientView {
  // A supplier is never told that a revision was taken while any of it was dropped.
  claim if succeeds { declares(state, id, sent.per_100g, sent.allergens) }
  claim if succeeds {
    current_parts(state, id) == (sent.parts else current_parts(old state, id))
  }

  // Nothing in an ingredient's past keeps its supplier from adding an allergen. Only new values
  // that contradict each other do, or new parts that no revision of it could have.
  claim if supplies(old state, by.id, id) and warns(old state, id, sent.allergens) {
    succeeds
      == ((contradiction(sent.per_100g) is none
          or last_row(old state.ingredient_versions, id)?.declared.per_100g == some(sent.per_100g))
        and if sent.parts is some(parts) {
          current_parts(old state, id) is some(current)
            and (parts == current or food.are_visible(parts))
        })
  }

  claim if fails { identical(state, old state) }
  claim identical(state.renames, (old state).renames)

  _ = access.ingredient(state, by, id)
  admitted = admit_revision(state.ingredient_versions, id, sent, now, limits)
  if admitted is some(declared) {
    before = freshness.snapshot(state)
    row = IngredientVersion { declared, at: now, renames: state.renames.count_under(id) }
    added = append(edit state.ingredient_versions, id, row)
    recompute.reprint(edit state, before, :ingredient(Versioned { id, version: added }), now)
  }

  current_view(state, id)
}

// The declaration to save, or none if it's the current one. This isn't handed the whole State, so
// privacy.stet's proof needn't look inside it.
fn admit_revision(
  versions: History<IngredientVersion>,
  id: Str,
  sent: Declaration,
  now: Moment,
  limits: Limits,
) -> Declaration? {
  (_, current) = latest(versions, id)
  declared = current.declared.revised_by(sent)
  if declared == current.declared { return none }
  if not declared.is_warning_after(current.declared) { limits.check(versions, id, now) }
  declared
}
