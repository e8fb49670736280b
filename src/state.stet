// The stored data. The rules that every change to it has to follow are in state_rules.stet.
part state_rules

import error
import server/saved_state { Tx }
import server/store
import ./food { contradiction, Declaration, PerNutrient }
import ./freshness { is_up_to_date, sources }
import ./label { Label, ServingSize }
import ./name { Name }
import ./recipe { Line, Recipe }
import ./role { Role }
import ./rounding { RoundingTable }
import ./workload

// A user whose token was revoked has no hash. The row stays, since history names them.
pub data User { name: Name, role: Role, token_hash: Text? }

pub data UserIndexes { token_hash: store.Index<Text> }

pub UserIndexes is store.Indexes<Text, User> {
  fn add_keys(edit self, _id: Text, user: User) {
    if user.token_hash is some(hash) { @token_hash.add_unique(hash) }
  }
}

// It may have been renamed since, so get its name from `State.current_name`.
pub data Ingredient { supplier: Text, original_name: Name }
pub Ingredient is store.Row { original_name as "name" }

pub data Rename { name: Name }

// `renames` is how many the ingredient had had when this version was saved.
pub data IngredientVersion { declared: Declaration, at: Moment, renames: Int = 0 }
pub data IngredientIndexes { supplier: store.Index<Text> }

pub IngredientIndexes is store.Indexes<Text, Ingredient> {
  fn add_keys(edit self, _id: Text, ingredient: Ingredient) { @supplier.add(ingredient.supplier) }
}

pub data RecipeVersion { recipe: Recipe, by: Text, at: Moment }

pub data RecipeIndexes {
  ingredient: store.Index<Text>,
  subrecipe: store.Index<Text>,
  serving_size: store.Index<Text>,
}

pub RecipeIndexes is store.Indexes<Text, Recipe> {
  fn add_keys(edit self, _id: Text, recipe: Recipe) {
    claim every id: Text {
      @ingredient.has(id) == ((old @ingredient).has(id) or recipe.has_line(:ingredient, id))
    }

    claim every id: Text {
      @subrecipe.has(id) == ((old @subrecipe).has(id) or recipe.has_line(:recipe, id))
    }

    claim every id: Text {
      @serving_size.has(id) == ((old @serving_size).has(id) or recipe.serving_size == id)
    }

    @serving_size.add(recipe.serving_size)
    for line in recipe.lines {
      match line.kind {
        :ingredient => @ingredient.add(line.id)
        :recipe => @subrecipe.add(line.id)
      }
    }
  }
}

pub type Recipes = store.Table<Text, Recipe, store.InMemory, RecipeIndexes>

pub data Versioned { id: Text, version: Int }

// The revision or rename that gave a label a new version.
pub type Cause =
  | ingredient(Versioned)
  | recipe(Versioned)
  | serving_size(Text)
  | rounding_tables(Int)
  | release        // This build of the server prints it differently from the one that saved it.
  | renamed(Text)  // the ingredient's id

pub data LabelVersion { label: Label, cause: Cause, at: Moment }

// The versions that a label was computed from.
pub data Basis {
  ingredients: List<Versioned>,
  recipes: List<Versioned>,
  rounding_tables: Int,
  renames: Map<Text, Int> = Map(),  // how many each of those ingredients had had, if any
}

pub fn Basis.renames_of(self, ingredient: Str) -> Int { @renames.get(ingredient) else 0 }

pub type Verdict = approved | rejected
pub type Comment = Text where it.size <= 4_000

pub data Decision {
  label_version: Int,
  verdict: Verdict,
  comment: Comment,
  reviewer: Text,
  at: Moment,
  basis: Basis,
}

// A history's key is an id and a number, which counts from 1. Rows are only ever added to one, so
// the count of rows under an id is its current version.
pub type History<Row: Copy + Owned> = store.Table<(Text, Int), Row>

pub type State {
  pub users: store.Table<Text, User, store.InMemory, UserIndexes> = store.Table(),
  pub ingredients: store.Table<Text, Ingredient, store.InMemory, IngredientIndexes> = store.Table(),
  pub ingredient_versions: History<IngredientVersion> = store.Table(),
  pub renames: History<Rename> = store.Table(),  // by ingredient
  pub serving_sizes: store.Table<Text, ServingSize> = store.Table(),

  // By version, counting from 1.
  pub rounding_tables: store.Table<Int, PerNutrient<RoundingTable>> = store.Table(),

  // Each recipe as it is now, which is also the last of its versions.
  pub recipes: store.Table<Text, Recipe, store.InMemory, RecipeIndexes> = store.Table(),
  pub recipe_versions: History<RecipeVersion> = store.Table(),
  pub labels: History<LabelVersion> = store.Table(),  // by recipe
  pub decisions: History<Decision> = store.Table(),   // by recipe

  // What it takes to recompute each recipe's label, and all of them.
  pub workloads: store.Table<Text, Int> = store.Table(),
  pub total_workload: Int = 0,
}

pub State is store.Tables

pub const database = saved_state.Database<State>.new()

pub spec fn last_row<Row: Copy + Owned>(history: History<Row>, id: Str) -> Row? {
  version = history.count_in(:under(id))
  if version > Int.max_value() { none } else { history.row((id, version)) }
}

// Returns the number and the row of the latest version of something that exists.
pub fn latest<Row: Copy + Owned>(history: History<Row>, id: Str) -> (Int, Row) {
  version = history.count_under(id)
  (version, history.get((id, version)) else panic("everything is created with a first version"))
}

// Adds a version, and returns its number.
pub fn append<Row: Copy + Owned>(edit history: History<Row>, id: Str, take row: Row) -> Int {
  claim identical(last_row(history, id), some(old row))
  claim every other: Text {
    other == id or identical(last_row(history, other), last_row(old history, other))
  }

  version = history.count_under(id) + 1
  history.insert((id, version), row)
  version
}

// Whether the recipe has a label, whose current version prints like this one.
pub fn is_shown(labels: History<LabelVersion>, id: Str, printed: Label) -> Bool {
  labels.get((id, labels.count_under(id))) is some(current) and current.label.prints_like(printed)
}

// An ingredient's name after this many renames.
pub fn State.name_after(self, id: Str, renames: Int) -> Name {
  ingredient = @ingredients.get(id) else panic("an ingredient is never removed")
  @renames.get((id, renames))?.name else ingredient.original_name
}

pub fn State.current_name(self, id: Str) -> Name { @name_after(id, @renames.count_under(id)) }

pub fn State.has_source(self, line: Line) -> Bool {
  match line.kind {
    :ingredient => @ingredients.has(line.id)
    :recipe => @recipes.has(line.id)
  }
}
