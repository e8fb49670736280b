// What it means for a label to be up to date. Nothing here runs: it's the slow, plain definition
// that recompute.stet is proved to agree with, and that `State.rules` holds every route to.
part freshness_lemmas

import server/store
import ./entry
import ./food { PerNutrient }
import ./label { Label, ServingSize }
import ./mix { Mix, Part, Yield }
import ./name { Name }
import ./nesting
import ./recipe { Kind, Line, Recipe }
import ./rounding { RoundingTable }
import ./state {
  Cause, History, Ingredient, IngredientIndexes, IngredientVersion, LabelVersion, last_row, Recipes,
  Rename, State,
}

// All that labels are computed from.
pub spec data Sources {
  ingredients: store.Table<Text, Ingredient, store.InMemory, IngredientIndexes>,
  ingredient_versions: History<IngredientVersion>,
  renames: History<Rename>,
  recipes: Recipes,
  serving_sizes: store.Table<Text, ServingSize>,
  rounding_tables: store.Table<Int, PerNutrient<RoundingTable>>,
}

pub spec fn sources(state: State) -> Sources {
  State { ingredients, ingredient_versions, renames, recipes, serving_sizes, rounding_tables, .. } =
    state
  Sources { ingredients, ingredient_versions, renames, recipes, serving_sizes, rounding_tables }
}

// The sources as they are now, for a proof to compare with after a revision. It copies nothing.
pub fn snapshot(state: State) -> ProofOnly<Sources> {
  claim identical(result, sources(state))

  proof_only(sources(state))
}

// The name that an ingredient was last given, by a formulator or else by its supplier.
pub spec fn Sources.name_of(self, id: Str) -> Name? {
  ingredient = try @ingredients.row(id)
  last_row(@renames, id)?.name else ingredient.original_name
}

// An ingredient, as its supplier last declared it. Here and below, `returns` gives a call that
// panics the value none, since a store's rule can only use a definition that always has one.
pub spec fn Sources.raw_mix(self, id: Str, water: Bool) -> Frozen<Mix>? {
  name = try @name_of(id)
  current = try last_row(@ingredient_versions, id)
  if entry.of_ingredient(id, name, current.declared.parts, water) returns listed {
    if mix.of_ingredient(listed, current.declared) returns made { return Frozen.of(made) }
  }

  none
}

// A recipe, cooked from scratch. It's none if something is missing, or is nested over `depth` deep.
pub spec fn Sources.recipe_mix(self, id: Str, depth: Int) -> Frozen<Mix>? {
  decreases (depth, 0)

  if depth <= 0 { return none }
  recipe = try @recipes.row(id)
  parts = try @parts(recipe.lines, depth - 1)
  if mix.cook(parts, recipe.yield) returns made { return Frozen.of(made) }
  none
}

pub spec fn Sources.parts(self, lines: [Line], depth: Int) -> [Part]? {
  decreases (depth, 3 + lines.size)
  claim (result is not none) == every line in lines { @line_mix(line, depth) is not none }
  claim if result is some(parts) {
    parts.size == lines.size and every i, line in lines {
      parts[i].grams == line.grams and identical(some(parts[i].mix), @line_mix(line, depth))
    }
  }

  last = lines.last() else return []
  earlier = try @parts(lines[..lines.size - 1], depth)
  earlier + [Part { grams: last.grams, mix: try @line_mix(last, depth) }]
}

pub spec fn Sources.line_mix(self, line: Line, depth: Int) -> Frozen<Mix>? {
  decreases (depth, 2)

  match line.kind {
    :ingredient => @raw_mix(line.id, line.water)
    :recipe => @inner_mix(line.id, line.brackets, depth)
  }
}

// A recipe, as it goes into another.
pub spec fn Sources.inner_mix(self, id: Str, brackets: Bool, depth: Int) -> Frozen<Mix>? {
  decreases (depth, 1)

  made = try @recipe_mix(id, depth)
  if not brackets { return made }
  recipe = try @recipes.row(id)
  if label.ingredient_list(made) returns listed {
    if label.in_brackets(id, recipe.name, made, listed) returns whole { return Frozen.of(whole) }
  }

  none
}

pub spec fn Sources.label(self, id: Str, depth: Int) -> Label? {
  opaque
  recipe = try @recipes.row(id)
  made = try @recipe_mix(id, depth)
  size = try @serving_sizes.row(recipe.serving_size)
  tables = try @rounding_tables.row(@rounding_tables.size())
  if label.print(recipe.name, made, size, tables) returns printed { return printed }
  none
}

// Whether computing this recipe's label from scratch gives `shown`.
pub spec fn Sources.gives(self, id: Str, shown: Label) -> Bool {
  opaque
  any depth: Int { identical(@label(id, depth), some(shown)) }
}

pub spec fn current_label(labels: History<LabelVersion>, id: Str) -> Label? {
  last_row(labels, id)?.label
}

// A saved label stands for any that differs from it only in how its texts were typed.
pub spec fn stands_for(saved: Label?, fresh: Label) -> Bool {
  opaque
  shown = saved else return false
  if shown == fresh { return true }
  if shown.prints_like(fresh) returns is_alike { return is_alike }
  false
}

pub spec fn Sources.is_shown_by(self, labels: History<LabelVersion>, id: Str) -> Bool {
  any fresh: Label {
    @gives(id, fresh) and stands_for(current_label(labels, id), fresh)
  }
}

// Every recipe has a label, which prints like the one that it would be given now.
pub spec fn is_up_to_date(labels: History<LabelVersion>, from: Sources) -> Bool {
  opaque
  every id: Text {
    if from.recipes.row(id) is not none { from.is_shown_by(labels, id) }
  }
}

pub proof fn new_state_is_up_to_date() { claim is_up_to_date(State {}.labels, sources(State {})) }

// Whether `outer` has a line for this ingredient or recipe, itself or up to `levels` further down.
pub spec fn Sources.contains(self, outer: Str, kind: Kind, id: Str, levels: Int) -> Bool {
  decreases levels

  recipe = @recipes.row(outer) else return false
  recipe.has_line(kind, id)
    or (levels > 0 and any line in recipe.lines {
      line.kind is :recipe and @contains(line.id, kind, id, levels - 1)
    })
}

// Whether `text` is this ingredient's current name, with its supplier's current parts if it has
// any.
pub spec fn Sources.is_entry_of(self, ingredient: Str, text: Str) -> Bool {
  name = @name_of(ingredient) else return false
  current = last_row(@ingredient_versions, ingredient) else return false
  parts = current.declared.parts else return text == name
  entry.reads(text, name, parts)
}

// Whether `text` is this ingredient's entry, or names it inside up to `levels` brackets.
pub spec fn Sources.shows(self, ingredient: Str, text: Str, levels: Int) -> Bool {
  decreases levels

  @is_entry_of(ingredient, text)
    or (levels > 0 and any name: Text, inside: List<Text>, one: Text {
      entry.reads(text, name, inside)
        and label.names(inside, one)
        and @shows(ingredient, one, levels - 1)
    })
}

// Whether the label names this ingredient, and has every allergen that its supplier now declares.
pub spec fn Sources.is_on_label(self, ingredient: Str, shown: Label, levels: Int) -> Bool {
  last_row(@ingredient_versions, ingredient) is some(current)
    and (any text: Text {
      label.names(shown.ingredients, text) and @shows(ingredient, text, levels)
    })
    and every allergen in current.declared.allergens { shown.allergens.has(allergen) }
}

// The harm that must never happen, in terms that owe nothing to how labels are computed.
pub proof fn label_hides_nothing(
  labels: History<LabelVersion>,
  from: Sources,
  id: Str,
  ingredient: Str,
  levels: Int,
) {
  require is_up_to_date(labels, from), from.contains(id, :ingredient, ingredient, levels)
  claim any fresh: Label {
    stands_for(current_label(labels, id), fresh)
      and current_label(labels, id)?.allergens == some(fresh.allergens)
      and from.is_on_label(ingredient, fresh, levels)
  }

  prove from.is_shown_by(labels, id)
  prove every fresh: Label, depth: Int {
    if identical(from.label(id, depth), some(fresh)) { from.is_on_label(ingredient, fresh, levels) }
  } by {
    mix_has_ingredient(from, id, ingredient, levels, levels, depth)
  }
}

// Whether `outer` has this line, itself or in a recipe that's flattened into it.
pub spec fn Sources.flattens_to(self, outer: Str, wanted: Line, levels: Int) -> Bool {
  decreases levels

  recipe = @recipes.row(outer) else return false
  any line in recipe.lines {
    line == wanted
      or (levels > 0
        and line.kind is :recipe
        and not line.brackets
        and @flattens_to(line.id, wanted, levels - 1))
  }
}

pub spec fn Sources.is_entry_for(
  self,
  labels: History<LabelVersion>,
  line: Line,
  text: Str,
) -> Bool {
  opaque
  match line.kind {
    :ingredient => @is_entry_of(line.id, text)
    :recipe => any own: Label {
      stands_for(current_label(labels, line.id), own)
        and entry.reads(text, own.name, own.ingredients)
    }
  }
}

// Brackets hold just the supplier's current parts, or the entries on that recipe's current label.
pub proof fn brackets_are_current(
  labels: History<LabelVersion>,
  from: Sources,
  id: Str,
  line: Line,
  levels: Int,
) {
  require is_up_to_date(labels, from), from.flattens_to(id, line, levels)
  require line.kind is :ingredient or line.brackets
  claim any fresh: Label, text: Text {
    stands_for(current_label(labels, id), fresh)
      and label.names(fresh.ingredients, text)
      and from.is_entry_for(labels, line, text)
  }

  prove from.is_shown_by(labels, id)
  prove every fresh: Label, depth: Int {
    if identical(from.label(id, depth), some(fresh)) {
      any text: Text {
        label.names(fresh.ingredients, text) and from.is_entry_for(labels, line, text)
      }
    }
  } by {
    mix_has_entry(labels, from, id, line, levels, depth)
  }
}

pub proof fn no_recipe_contains_itself(
  labels: History<LabelVersion>,
  from: Sources,
  id: Str,
  levels: Int,
) {
  require is_up_to_date(labels, from)
  claim not from.contains(id, :recipe, id, levels)

  if from.contains(id, :recipe, id, levels) {
    prove every depth: Int { from.label(id, depth) is none } by {
      cycle_has_no_mix(from, id, levels, depth)
    }
  }
}

// Whether nothing but `cause` was revised since `before`. Ingredients may have been added.
pub spec fn Sources.differs_only_by(self, before: Sources, cause: Cause?) -> Bool {
  (every id: Text, water: Bool {
    before.raw_mix(id, water) is none
      or identical(@raw_mix(id, water), before.raw_mix(id, water))
      or (cause is some(:ingredient(revised)) and revised.id == id)
      or (cause is some(:renamed(renamed)) and renamed == id)
  })
    and (every id: Text {
      identical(@recipes.row(id), before.recipes.row(id))
        or (cause is some(:recipe(revised)) and revised.id == id)
    })
    and (every id: Text {
      identical(@serving_sizes.row(id), before.serving_sizes.row(id))
        or (cause is some(:serving_size(revised)) and revised == id)
    })
    and (identical(@rounding_tables, before.rounding_tables) or cause is some(:rounding_tables(_)))
}
