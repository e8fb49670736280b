// The route that shows what a revision of an ingredient would reach, without saving it. Suppliers
// can't use it, since its answers would tell them the company's recipes.
import error
import json { Json }
import server/http { Request }
import server/verbs { Verbs }
import ./access { Employee }
import ./approval
import ./difference { Difference }
import ./food { Declaration }
import ./nesting
import ./recompute
import ./state { append, database, IngredientVersion, latest, State, Versioned }

pub fn add_routes(edit router: http.Router<Text>) {
  // allow(mass-assignment): nothing is saved
  router.read("POST /ingredients/:id/preview", preview)
}

data Unchanged { id: Text, name: Text }
data Changed { id: Text, name: Text, loses_approval: Bool, difference: Difference }

// Between them, these have every label that depends on the ingredient.
data Reach is Json { changed: List<Changed> = [], unchanged: List<Unchanged> = [] }

fn preview(_: Employee, request: Request, id: Str, sent: Declaration) -> Reach {
  database.read(request, state => {
    if not state.ingredients.has(id) { fail error.not_found() }
    (_, current) = latest(state.ingredient_versions, id)
    reach(state, id, current.declared.revised_by(sent))
  })
}

fn reach(state: State, ingredient: Str, declared: Declaration) -> Reach {
  var draft = copy state
  row = IngredientVersion { declared, at: Moment.epoch() }

  // allow(lost-edit): this is a dry run
  version = append(edit draft.ingredient_versions, ingredient, row)
  reached = nesting.reached_by(draft, :ingredient(Versioned { id: ingredient, version }))

  var found = Reach {}
  for id, computed in recompute.labels_of(draft, reached) {
    printed = computed.label
    (_, current) = latest(state.labels, id)
    if current.label.prints_like(printed) {
      found.unchanged.push(Unchanged { id, name: current.label.name })
    } else {
      found.changed.push(Changed {
        id,
        name: printed.name,
        loses_approval: approval.status(state, id) is :approved,
        difference: difference.between(current.label, printed),
      })
    }
  }

  found
}
