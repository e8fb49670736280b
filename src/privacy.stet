// Proves that what a supplier is sent doesn't depend on the company's recipes, labels, decisions or
// standards. Nothing calls this code.
import error
import server/http { SignedIn }
import ./food { Declaration }
import ./ingredients { IngredientView, NewIngredient }
import ./paging { Page, Wanted }
import ./revision_limits { Limits }
import ./state { State }

// Every request that a supplier may make. Add a case for each new one.
pub type Call =
  | list(Wanted)
  | show(id: Text)
  | show_version(id: Text, version: Int)
  | create(id: Text, new: NewIngredient, now: Moment)
  | revise(id: Text, sent: Declaration, now: Moment, limits: Limits)

type Outcome = page(Page<IngredientView>) | one(IngredientView) | refused(error.Error)

fn reply_to(edit state: State, by: SignedIn<Text>, call: Call) -> Outcome {
  match call {
    :list(wanted) => :page(ingredients.visible_page(state, by, wanted))
    :show(id) => :one(ingredients.visible_current(state, by, id))
    :show_version(id, version) => :one(ingredients.visible_version(state, by, id, version))
    :create(id, new, now) => :one(ingredients.add(edit state, by.id, id, new, now))
    :revise(id, sent, now, limits) =>
      :one(ingredients.save_revision(edit state, by, id, sent, now, limits))
  }
}

fn outcome_of(edit state: State, by: SignedIn<Text>, call: Call) -> Outcome {
  reply_to(edit state, by, call) catch refusal { :refused(refusal) }
}

// Two servers have the same ingredients, and may differ in everything else. They give the same
// reply or refusal, and still have the same ingredients afterward, so later replies agree too.
pub fn only_ingredients_matter(
  edit one: State,
  edit other: State,
  by: SignedIn<Text>,
  call: Call,
) -> ProofOnly<Bool> fails nothing {
  claim result

  other.ingredients = copy one.ingredients
  other.ingredient_versions = copy one.ingredient_versions
  other.renames = copy one.renames
  first = outcome_of(edit one, by, call)
  second = outcome_of(edit other, by, call)
  proof_only(
    identical(first, second)
      and identical(one.ingredients, other.ingredients)
      and identical(one.ingredient_versions, other.ingredient_versions)
      and identical(one.renames, other.renames)
  )
}
