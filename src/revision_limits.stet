// The limits on revising one ingredient. A warning is exempt, so it's never checked against them.
import error { Sentence }
import ./state { History, IngredientVersion }

const max_versions = 10_000

fn exemption() -> Sentence {
  "a revision that adds allergens and removes none would be taken"
}

// Fails unless the ingredient may have another revision.
pub fn check(versions: History<IngredientVersion>, id: Str) {
  if versions.count_under(id) >= max_versions {
    fail error.conflict("it has too many versions, but {exemption()}", code: "quota")
  }
}
