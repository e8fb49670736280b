// The routes that show labels and their versions.
import error
import json { Json }
import server/http { Request }
import server/verbs { Verbs }
import ./access { Employee }
import ./label { Label }
import ./paging { Page, Wanted }
import ./state { Cause, database, LabelVersion, State }

// A label has its recipe's id.
pub fn add_routes(edit router: http.Router<Text>) {
  router.read("GET /labels/:id", show)
  router.read("GET /labels/:id/versions", list_versions)
  router.read("GET /labels/:id/versions/:version", show_version)
}

data LabelView is Json { id: Text, version: Int, label: Label, cause: Cause, at: Moment }

fn view(state: State, id: Str, version: Int) -> LabelView {
  LabelVersion { label, cause, at } = error.found(state.labels.get((id, version)))
  LabelView { id, version, label, cause, at }
}

fn show(_: Employee, request: Request, id: Str) -> LabelView {
  database.read(request, state => view(state, id, state.labels.count_under(id)))
}

fn show_version(_: Employee, request: Request, id: Str, version: Int) -> LabelView {
  database.read(request, state => view(state, id, version))
}

fn list_versions(_: Employee, request: Request, id: Str, wanted: Wanted) -> Page<LabelView> {
  database.read(request, state => {
    if not state.recipes.has(id) { fail error.not_found() }
    versions = state.labels.all().under(id).reversed()
    paging.of(
      versions.page(wanted.from, wanted.limit, ((_, version), _) => view(state, id, version))
    )
  })
}
