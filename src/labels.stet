// The routes that show labels and their versions.
import error
import format
import json { Json }
import server/http { Request }
import server/verbs { Verbs }
import ./access { Employee }
import ./approval { Status }
import ./difference { Difference }
import ./label { Label }
import ./paging { Page, PageSize, Wanted }
import ./state { Cause, database, LabelVersion, State }

// A label has its recipe's id.
pub fn add_routes(edit router: http.Router<Text>) {
  router.read("GET /labels", list)
  router.read("GET /labels/:id", show)
  router.read("GET /labels/:id/versions", list_versions)
  router.read("GET /labels/:id/versions/:version", show_version)
  router.read("GET /labels/:id/compare", compare)
}

data LabelView is Json { id: Text, version: Int, label: Label, cause: Cause, at: Moment }

fn view(state: State, id: Str, version: Int) -> LabelView {
  LabelVersion { label, cause, at } = error.found(state.labels.get((id, version)))
  LabelView { id, version, label, cause, at }
}

// `decision` is the number of the one in force.
data CurrentView is Json {
  current: format.Flat<LabelView>,
  status: Status,
  decision: Int?,
  last_approved_version: Int?,
}

fn current_view(state: State, id: Str) -> CurrentView {
  CurrentView {
    current: format.Flat(view(state, id, state.labels.count_under(id))),
    status: approval.status(state, id),
    decision: approval.standing_decision(state, id).map(((number, _)) => number),
    last_approved_version: approval.last_approved_version(state, id),
  }
}

data Search is http.Query { status: Status? = none, from: Text = "", limit: PageSize = 50 }

fn list(_: Employee, request: Request, search: Search) -> Page<CurrentView> {
  database.read(request, state => {
    paging.of(state.recipes.all().page(search.from, search.limit, (id, _) => {
      if search.status is some(status) and status != approval.status(state, id) { return none }
      current_view(state, id)
    }))
  })
}

fn show(_: Employee, request: Request, id: Str) -> CurrentView {
  database.read(request, state => current_view(state, id))
}

fn show_version(_: Employee, request: Request, id: Str, version: Int) -> LabelView {
  database.read(request, state => view(state, id, version))
}

fn list_versions(_: Employee, request: Request, id: Str, wanted: Wanted) -> Page<LabelView> {
  database.read(request, state => {
    if not state.recipes.has(id) { fail error.not_found() }
    versions = state.labels.all().under(id).reversed()
    paging.of(
      versions.page(wanted.from, wanted.limit, ((_, version), _) => view(state, id, version))
    )
  })
}

// `to` is the current version, if it's left out.
data Versions is http.Query { from: Int, to: Int? = none }

data Comparison is Json { from: Int, to: Int, difference: Difference }

fn compare(_: Employee, request: Request, id: Str, versions: Versions) -> Comparison {
  database.read(request, state => {
    from = view(state, id, versions.from)
    to = view(state, id, versions.to else state.labels.count_under(id))
    Comparison {
      from: from.version,
      to: to.version,
      difference: difference.between(from.label, to.label),
    }
  })
}
