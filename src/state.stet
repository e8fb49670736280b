// The stored data, and the rules that every change to it has to follow.
import error
import server/saved_state { Tx }
import server/store
import ./food { contradiction, Declaration, PerNutrient }
import ./freshness { is_up_to_date, sources }
import ./label { Label, ServingSize }
import ./name { Name }
import ./recipe { Line, Recipe }
import ./role { Role }
import ./rounding { RoundingTable }
import ./workload

// A user whose token was revoked has no hash. The row stays, since history names them.
pub data User { name: Name, role: Role, token_hash: Text? }

pub data UserIndexes { token_hash: store.Index<Text> }

pub UserIndexes is store.Indexes<Text, User> {
  fn add_keys(edit self, _id: Text, user: User) {
    if user.token_hash is some(hash) { @token_hash.add_unique(hash) }
  }
}

// It may have been renamed since, so get its name from `State.current_name`.
pub data Ingredient { supplier: Text, original_name: Name }
pub Ingredient is store.Row { original_name as "name" }

pub data Rename { name: Name }

// `renames` is how many the ingredient had had when this version was saved.
pub data IngredientVersion { declared: Declaration, at: Moment, renames: Int = 0 }
pub data IngredientIndexes { supplier: store.Index<Text> }

pub IngredientIndexes is store.Indexes<Text, Ingredient> {
  fn add_keys(edit self, _id: Text, ingredient: Ingredient) { @supplier.add(ingredient.supplier) }
}

pub data RecipeVersion { recipe: Recipe, by: Text, at: Moment }

pub data RecipeIndexes {
  ingredient: store.Index<Text>,
  subrecipe: store.Index<Text>,
  serving_size: store.Index<Text>,
}

pub RecipeIndexes is store.Indexes<Text, Recipe> {
  fn add_keys(edit self, _id: Text, recipe: Recipe) {
    claim every id: Text {
      @ingredient.has(id) == ((old @ingredient).has(id) or recipe.has_line(:ingredient, id))
    }

    claim every id: Text {
      @subrecipe.has(id) == ((old @subrecipe).has(id) or recipe.has_line(:recipe, id))
    }

    claim every id: Text {
      @serving_size.has(id) == ((old @serving_size).has(id) or recipe.serving_size == id)
    }

    @serving_size.add(recipe.serving_size)
    for line in recipe.lines {
      match line.kind {
        :ingredient => @ingredient.add(line.id)
        :recipe => @subrecipe.add(line.id)
      }
    }
  }
}

pub type Recipes = store.Table<Text, Recipe, store.InMemory, RecipeIndexes>

pub data Versioned { id: Text, version: Int }

// The revision or rename that gave a label a new version.
pub type Cause =
  | ingredient(Versioned)
  | recipe(Versioned)
  | serving_size(Text)
  | rounding_tables(Int)
  | release        // This build of the server prints it differently from the one that saved it.
  | renamed(Text)  // the ingredient's id

pub data LabelVersion { label: Label, cause: Cause, at: Moment }

// The versions that a label was computed from.
pub data Basis {
  ingredients: List<Versioned>,
  recipes: List<Versioned>,
  rounding_tables: Int,
  renames: Map<Text, Int> = Map(),  // how many each of those ingredients had had, if any
}

pub fn Basis.renames_of(self, ingredient: Str) -> Int { @renames.get(ingredient) else 0 }

pub type Verdict = approved | rejected
pub type Comment = Text where it.size <= 4_000

pub data Decision {
  label_version: Int,
  verdict: Verdict,
  comment: Comment,
  reviewer: Text,
  at: Moment,
  basis: Basis,
}

// A history's key is an id and a number, which counts from 1. Rows are only ever added to one, so
// the count of rows under an id is its current version.
pub type History<Row: Copy + Owned> = store.Table<(Text, Int), Row>

pub type State {
  pub users: store.Table<Text, User, store.InMemory, UserIndexes> = store.Table(),
  pub ingredients: store.Table<Text, Ingredient, store.InMemory, IngredientIndexes> = store.Table(),
  pub ingredient_versions: History<IngredientVersion> = store.Table(),
  pub renames: History<Rename> = store.Table(),  // by ingredient
  pub serving_sizes: store.Table<Text, ServingSize> = store.Table(),

  // By version, counting from 1.
  pub rounding_tables: store.Table<Int, PerNutrient<RoundingTable>> = store.Table(),

  // Each recipe as it is now, which is also the last of its versions.
  pub recipes: store.Table<Text, Recipe, store.InMemory, RecipeIndexes> = store.Table(),
  pub recipe_versions: History<RecipeVersion> = store.Table(),
  pub labels: History<LabelVersion> = store.Table(),  // by recipe
  pub decisions: History<Decision> = store.Table(),   // by recipe

  // What it takes to recompute each recipe's label, and all of them.
  pub workloads: store.Table<Text, Int> = store.Table(),
  pub total_workload: Int = 0,
}

pub State is store.Tables

pub const database = saved_state.Database<State>.new()

pub spec fn last_row<Row: Copy + Owned>(history: History<Row>, id: Str) -> Row? {
  version = history.count_in(:under(id))
  if version > Int.max_value() { none } else { history.row((id, version)) }
}

// Returns the number and the row of the latest version of something that exists.
pub fn latest<Row: Copy + Owned>(history: History<Row>, id: Str) -> (Int, Row) {
  version = history.count_under(id)
  (version, history.get((id, version)) else panic("everything is created with a first version"))
}

// Adds a version, and returns its number.
pub fn append<Row: Copy + Owned>(edit history: History<Row>, id: Str, take row: Row) -> Int {
  claim identical(last_row(history, id), some(old row))
  claim every other: Text {
    other == id or identical(last_row(history, other), last_row(old history, other))
  }

  version = history.count_under(id) + 1
  history.insert((id, version), row)
  version
}

// Whether the recipe has a label, whose current version prints like this one.
pub fn is_shown(labels: History<LabelVersion>, id: Str, printed: Label) -> Bool {
  labels.get((id, labels.count_under(id))) is some(current) and current.label.prints_like(printed)
}

// An ingredient's name after this many renames.
pub fn State.name_after(self, id: Str, renames: Int) -> Name {
  ingredient = @ingredients.get(id) else panic("an ingredient is never removed")
  @renames.get((id, renames))?.name else ingredient.original_name
}

pub fn State.current_name(self, id: Str) -> Name { @name_after(id, @renames.count_under(id)) }

pub fn State.has_source(self, line: Line) -> Bool {
  match line.kind {
    :ingredient => @ingredients.has(line.id)
    :recipe => @recipes.has(line.id)
  }
}

pub State is saved_state.Stored {
  // A token can be revoked while a request that used it is waiting for its turn.
  fn check_caller(self, user: saved_state.AppUser, _now: Moment) {
    hash = user.key_hash else return
    if @users.get(user.id)?.token_hash != some(hash) { fail error.new(401, code: "token_revoked") }
  }

  // Every rule but the last two is checked at each change. Those with a `proved require` are proved
  // of every route. The ones about roles aren't, since a proof doesn't link `tx.role` to a caller.
  fn rules(before: State, after: State, edit tx: Tx) {
    // A new table won't compile until it's listed here.
    State {
      users,
      ingredients,
      ingredient_versions,
      renames,
      serving_sizes,
      rounding_tables,
      recipes,
      recipe_versions,
      labels,
      decisions,
      workloads,
      total_workload,
    } = after

    is_admin = tx.role == Role.admin.rank
    by_admin = users.all_changes(before.users, (_, _, _) => is_admin)
      and serving_sizes.all_changes(before.serving_sizes, (_, _, _) => is_admin)
      and rounding_tables.all_changes(before.rounding_tables, (_, _, _) => is_admin)
    tx.guard_rule("only an admin changes users and standards", by_admin)

    history_is_kept = ingredients.all_old_rows(before.ingredients, _ => false)
      and ingredient_versions.all_old_rows(before.ingredient_versions, _ => false)
      and renames.all_old_rows(before.renames, _ => false)
      and rounding_tables.all_old_rows(before.rounding_tables, _ => false)
      and recipe_versions.all_old_rows(before.recipe_versions, _ => false)
      and labels.all_old_rows(before.labels, _ => false)
      and decisions.all_old_rows(before.decisions, _ => false)
    kept_history = tx.keeps_rule("history is never changed or lost", history_is_kept)
    proved require kept_history

    // A past decision can't be read without its reviewer.
    none_is_removed = users.all_changes(before.users, (_, _, saved) => saved is not none)
      and serving_sizes.all_changes(before.serving_sizes, (_, _, saved) => saved is not none)
    kept_rows = tx.keeps_rule("no user or serving size is removed", none_is_removed)
    proved require kept_rows

    is_own = ingredients.all_changes(before.ingredients, (_, _, added) => {
      tx.role == Role.supplier.rank and added?.supplier == some(tx.user_id)
    })

    tx.guard_rule("only a supplier adds an ingredient, in their own name", is_own)

    by_its_supplier = ingredient_versions.all_changes(
      before.ingredient_versions,
      ((id, _), _, _) => {
        tx.role == Role.supplier.rank and ingredients.get(id)?.supplier == some(tx.user_id)
      },
    )
    tx.guard_rule("only its supplier revises an ingredient", by_its_supplier)

    is_formulator = tx.role == Role.formulator.rank
    by_formulator = recipes.all_changes(before.recipes, (_, _, _) => is_formulator)
      and recipe_versions.all_changes(before.recipe_versions, (_, _, _) => is_formulator)
    tx.guard_rule("only a formulator writes recipes", by_formulator)

    renamed_by_formulator = renames.all_changes(before.renames, (_, _, _) => is_formulator)
    tx.guard_rule("only a formulator renames an ingredient", renamed_by_formulator)

    is_recorded = recipes.all_changes(before.recipes, (id, _, saved) => {
      saved is not none
        and saved == recipe_versions.get((id, recipe_versions.count_under(id)))?.recipe
    })

    kept_is_recorded = tx.keeps_rule("a recipe is the last of its versions", is_recorded)
    proved require kept_is_recorded

    prints_differently = labels.all_changes(before.labels, ((id, version), _, added) => {
      row = added else return false
      version == before.labels.count_under(id) + 1 and not is_shown(before.labels, id, row.label)
    })

    tx.guard_rule("a label gets a new version only if it prints differently", prints_differently)

    only_names_differ = labels.all_changes(before.labels, ((id, version), _, added) => {
      row = added else return true
      if row.cause is not :renamed(_) { return true }
      before.labels.get((id, version - 1)) is some(earlier)
        and row.label.prints_like(Label { ..earlier.label, ingredients: row.label.ingredients })
    })

    tx.guard_rule("a rename changes only a label's ingredient list", only_names_differ)

    by_reviewer = decisions.all_changes(before.decisions, (_, _, added) => {
      tx.role == Role.reviewer.rank and added?.reviewer == some(tx.user_id)
    })

    tx.guard_rule("only a reviewer decides, in their own name", by_reviewer)

    on_current_version = decisions.all_changes(before.decisions, ((id, _), _, added) => {
      added?.label_version == some(labels.count_under(id))
    })

    kept_on_current_version =
      tx.keeps_rule("a decision is about the label's current version", on_current_version)
    proved require kept_on_current_version

    adds_up = workloads.total_change(before.workloads, amount => amount)
      == i128(total_workload) - i128(before.total_workload)
    kept_adds_up = tx.keeps_rule("the workloads add up", adds_up)
    proved require kept_adds_up

    // A formulator's request can break these two, and then gets 409 with the message. Nothing else
    // is refused for them, since a release may find that the saved recipes are over the limit.
    has_room = total_workload <= workload.limit or total_workload <= before.total_workload
    fits = recipes.all_changes(before.recipes, (_, _, _) => has_room)
    tx.guard_rule("one change can recompute every label", fits, message: workload.refusal)
    name_fits = renames.all_changes(before.renames, (_, _, _) => has_room)
    tx.guard_rule("a new name leaves room for that", name_fits, message: workload.rename_refusal)

    // No label is ever out of date. This one is only proved, since checking it would mean computing
    // the labels twice. Every start makes it so, and package.stet lets no route skip the proof.
    if not tx.skips_proof {
      proved require if is_up_to_date(before.labels, sources(before)) {
        is_up_to_date(labels, sources(after))
      }
    }

    // No change gives an ingredient values that contradict each other, unless it already had them.
    values_agree = ingredient_versions.all_changes(
      before.ingredient_versions,
      ((id, _), _, added) => {
        values = added?.declared.per_100g else return true
        earlier = before.ingredient_versions.get((id, before.ingredient_versions.count_under(id)))
        contradiction(values) is none or earlier?.declared.per_100g == some(values)
      },
    )

    proved require values_agree
  }
}
