// The routes for the company's serving sizes and rounding tables.
import error
import json { Json }
import server/http { Request, Response }
import server/verbs { Verbs }
import ./access { Admin, Employee }
import ./food { PerNutrient }
import ./freshness
import ./label { ServingSize }
import ./mix { Grams }
import ./name { check_visible, Name }
import ./paging { Page, Wanted }
import ./recompute
import ./rounding { RoundingTable }
import ./state { database, State }

pub fn add_routes(edit router: http.Router<Text>) {
  router.read("GET /serving-sizes", list_sizes)

  // allow(mass-assignment): the admin sets every field
  router.write("PUT /serving-sizes/:id", set_size)
  router.read("GET /rounding-tables", show_tables)
  router.read("GET /rounding-tables/versions/:version", show_tables_version)

  // allow(mass-assignment): the admin sets every field
  router.write("PUT /rounding-tables", set_tables)
}

data SizeView is Json { id: Text, description: Text, grams: Grams }

fn size_view(id: Str, size: ServingSize) -> SizeView {
  SizeView { id, description: size.description, grams: size.grams }
}

fn list_sizes(_: Employee, request: Request, wanted: Wanted) -> Page<SizeView> {
  database.read(request, state => {
    sizes = state.serving_sizes.all()
    paging.of(sizes.page(wanted.from, wanted.limit, (id, size) => size_view(id, size)))
  })
}

fn set_size(caller: Admin, request: Request, id: Name, size: ServingSize) -> Response {
  check_visible("description", size.description)
  database.write(request, caller.by, (state, tx) => {
    before = freshness.snapshot(state)
    state.serving_sizes.put(id, size)
    recompute.reprint(edit state, before, :serving_size(id), tx.now)
    http.json_of(200, size_view(id, size))
  })
}

data TablesView is Json { version: Int, tables: PerNutrient<RoundingTable> }

fn tables_view(state: State, version: Int) -> TablesView {
  TablesView { version, tables: error.found(state.rounding_tables.get(version)) }
}

fn show_tables(_: Employee, request: Request) -> TablesView {
  database.read(request, state => tables_view(state, state.rounding_tables.size()))
}

fn show_tables_version(_: Employee, request: Request, version: Int) -> TablesView {
  database.read(request, state => tables_view(state, version))
}

fn set_tables(caller: Admin, request: Request, tables: PerNutrient<RoundingTable>) -> Response {
  database.write(request, caller.by, (state, tx) => {
    version = state.rounding_tables.size()
    if state.rounding_tables.get(version) != some(tables) {
      before = freshness.snapshot(state)
      state.rounding_tables.insert(version + 1, tables)
      recompute.reprint(edit state, before, :rounding_tables(version + 1), tx.now)
    }

    http.json_of(200, tables_view(state, state.rounding_tables.size()))
  })
}
