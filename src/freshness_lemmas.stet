// The inductions on depth that freshness.stet and recompute.stet rest on.
part of freshness

// A label that a revision doesn't reach is still up to date.
pub proof fn unreached_labels_stand(
  labels: History<LabelVersion>,
  before: Sources,
  after: Sources,
  cause: Cause?,
  reached: [Text],
) {
  require after.differs_only_by(before, cause)
  require if cause is some(it) { nesting.misses_none(after.recipes, it, reached) }
  claim if is_up_to_date(labels, before) {
    every id: Text {
      if after.recipes.row(id) is not none and not reached.has(id) { after.is_shown_by(labels, id) }
    }
  }

  prove every id: Text, fresh: Label {
    if not reached.has(id) and before.gives(id, fresh) { after.gives(id, fresh) }
  } by {
    unreached_label_is_same(before, after, cause, reached, id, fresh)
  }
}

proof fn unreached_label_is_same(
  before: Sources,
  after: Sources,
  cause: Cause?,
  reached: [Text],
  id: Str,
  shown: Label,
) {
  require after.differs_only_by(before, cause)
  require if cause is some(it) { nesting.misses_none(after.recipes, it, reached) }
  require not reached.has(id), before.gives(id, shown)
  claim after.gives(id, shown)

  prove every depth: Int {
    if identical(before.label(id, depth), some(shown)) { after.gives(id, shown) }
  } by {
    unreached_mix_is_same(before, after, cause, reached, id, depth)
  }
}

proof fn unreached_mix_is_same(
  before: Sources,
  after: Sources,
  cause: Cause?,
  reached: [Text],
  id: Str,
  depth: Int,
) {
  require after.differs_only_by(before, cause)
  require if cause is some(it) { nesting.misses_none(after.recipes, it, reached) }
  require before.recipe_mix(id, depth) is not none
  require not (reached.has(id) and cause is some(:ingredient(_) | :renamed(_) | :recipe(_)))
  claim identical(after.recipe_mix(id, depth), before.recipe_mix(id, depth))
  decreases depth

  if before.recipes.row(id) is some(recipe) {
    prove identical(after.recipes.row(id), some(recipe))
    prove every line in recipe.lines {
      identical(after.line_mix(line, depth - 1), before.line_mix(line, depth - 1))
    } by {
      if line.kind is :recipe {
        unreached_mix_is_same(before, after, cause, reached, line.id, depth - 1)
      } else {
        unrevised_ingredient_is_same(before, after, cause, line.id, line.water)
      }
    }
  }
}

proof fn unrevised_ingredient_is_same(
  before: Sources,
  after: Sources,
  cause: Cause?,
  id: Str,
  water: Bool,
) {
  require after.differs_only_by(before, cause), before.raw_mix(id, water) is not none
  require not (cause is some(:ingredient(revised)) and revised.id == id)
  require not (cause is some(:renamed(renamed)) and renamed == id)
  claim identical(after.raw_mix(id, water), before.raw_mix(id, water))
}

// A limit on the depth makes no difference, once it's high enough.
pub proof fn deeper_is_same(from: Sources, id: Str, depth: Int, deeper: Int) {
  require depth <= deeper, from.recipe_mix(id, depth) is not none
  claim identical(from.recipe_mix(id, deeper), from.recipe_mix(id, depth))
  decreases depth

  if from.recipes.row(id) is some(recipe) {
    prove every line in recipe.lines {
      identical(from.line_mix(line, deeper - 1), from.line_mix(line, depth - 1))
    } by {
      if line.kind is :recipe { deeper_is_same(from, line.id, depth - 1, deeper - 1) }
    }
  }
}

spec fn Sources.is_in_mix(self, ingredient: Str, made: Mix, brackets: Int) -> Bool {
  last_row(@ingredient_versions, ingredient) is some(current)
    and (any it, _ in made.ingredients { @shows(ingredient, it.text, brackets) })
    and every allergen in current.declared.allergens { made.allergens.has(allergen) }
}

proof fn raw_mix_has_ingredient(from: Sources, id: Str, water: Bool, brackets: Int) {
  claim if from.raw_mix(id, water) is some(made) { from.is_in_mix(id, made, brackets) }
}

proof fn brackets_keep_ingredient(
  from: Sources,
  id: Str,
  ingredient: Str,
  brackets: Int,
  depth: Int,
) {
  require brackets > 0
  require from.recipe_mix(id, depth) is some(made)
    and from.is_in_mix(ingredient, made, brackets - 1)
  claim if from.inner_mix(id, true, depth) is some(whole) {
    from.is_in_mix(ingredient, whole, brackets)
  }
}

proof fn mix_has_ingredient(
  from: Sources,
  id: Str,
  ingredient: Str,
  levels: Int,
  brackets: Int,
  depth: Int,
) {
  require from.contains(id, :ingredient, ingredient, levels), levels <= brackets
  claim if from.recipe_mix(id, depth) is some(made) { from.is_in_mix(ingredient, made, brackets) }
  decreases depth

  if from.recipes.row(id) is some(recipe)
      and from.recipe_mix(id, depth) is some(made)
      and from.parts(recipe.lines, depth - 1) is some(parts) {
    prove every at, line in recipe.lines {
      if (line.kind is :ingredient and line.id == ingredient)
          or (line.kind is :recipe
            and levels > 0
            and from.contains(line.id, :ingredient, ingredient, levels - 1)) {
        from.is_in_mix(ingredient, made, brackets)
      }
    } by {
      if line.kind is :ingredient {
        raw_mix_has_ingredient(from, line.id, line.water, brackets)
      } else if line.brackets {
        mix_has_ingredient(from, line.id, ingredient, levels - 1, brackets - 1, depth - 1)
        brackets_keep_ingredient(from, line.id, ingredient, brackets, depth - 1)
      } else {
        mix_has_ingredient(from, line.id, ingredient, levels - 1, brackets, depth - 1)
      }

      prove from.is_in_mix(ingredient, parts[at].mix, brackets)
    }
  }
}

spec fn Sources.has_entry_for(self, labels: History<LabelVersion>, line: Line, made: Mix) -> Bool {
  any it, _ in made.ingredients { @is_entry_for(labels, line, it.text) }
}

proof fn line_has_entry(labels: History<LabelVersion>, from: Sources, line: Line, depth: Int) {
  require is_up_to_date(labels, from), line.kind is :ingredient or line.brackets
  claim if from.line_mix(line, depth) is some(made) { from.has_entry_for(labels, line, made) }

  if line.kind is :recipe and from.line_mix(line, depth) is some(made) {
    prove from.is_shown_by(labels, line.id)
    prove every own: Label, own_depth: Int {
      if identical(from.label(line.id, own_depth), some(own))
          and stands_for(current_label(labels, line.id), own) {
        from.has_entry_for(labels, line, made)
      }
    } by {
      deeper_is_same(from, line.id, min(depth, own_depth), max(depth, own_depth))
      prove any it, _ in made.ingredients { entry.reads(it.text, own.name, own.ingredients) }
    }
  }
}

proof fn mix_has_entry(
  labels: History<LabelVersion>,
  from: Sources,
  id: Str,
  wanted: Line,
  levels: Int,
  depth: Int,
) {
  require is_up_to_date(labels, from), from.flattens_to(id, wanted, levels)
  require wanted.kind is :ingredient or wanted.brackets
  claim if from.recipe_mix(id, depth) is some(made) { from.has_entry_for(labels, wanted, made) }
  decreases depth

  if from.recipes.row(id) is some(recipe)
      and from.recipe_mix(id, depth) is some(made)
      and from.parts(recipe.lines, depth - 1) is some(parts) {
    prove every at, line in recipe.lines {
      if line == wanted
          or (levels > 0
            and line.kind is :recipe
            and not line.brackets
            and from.flattens_to(line.id, wanted, levels - 1)) {
        from.has_entry_for(labels, wanted, made)
      }
    } by {
      if line == wanted {
        line_has_entry(labels, from, wanted, depth - 1)
      } else {
        mix_has_entry(labels, from, line.id, wanted, levels - 1, depth - 1)
      }

      prove from.has_entry_for(labels, wanted, parts[at].mix)
    }
  }
}

proof fn inner_is_shallower(from: Sources, outer: Str, inner: Str, levels: Int, depth: Int) {
  require from.contains(outer, :recipe, inner, levels), from.recipe_mix(outer, depth) is not none
  claim from.recipe_mix(inner, depth - 1) is not none
  decreases depth

  if from.recipes.row(outer) is some(recipe) {
    prove every line in recipe.lines {
      if line.kind is :recipe
          and levels > 0
          and from.contains(line.id, :recipe, inner, levels - 1) {
        from.recipe_mix(inner, depth - 1) is not none
      }
    } by {
      inner_is_shallower(from, line.id, inner, levels - 1, depth - 1)
      deeper_is_same(from, inner, depth - 2, depth - 1)
    }
  }
}

proof fn cycle_has_no_mix(from: Sources, id: Str, levels: Int, depth: Int) {
  require from.contains(id, :recipe, id, levels)
  claim from.recipe_mix(id, depth) is none
  decreases depth

  if from.recipe_mix(id, depth) is not none {
    inner_is_shallower(from, id, id, levels, depth)
    cycle_has_no_mix(from, id, levels, depth - 1)
  }
}
