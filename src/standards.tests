import server/scenarios
import ./scene { admin, new_user, serving_size, tables, with_server }

with scenarios

test "an admin sets the serving sizes, and employees read them" {
  with_server(() => {
    reviewer = new_user("Rae", "reviewer")
    expect admin().put("/serving-sizes/piece", serving_size("30")).status() == 200
    expect admin().put("/serving-sizes/piece", serving_size("0")).status() == 400
    expect reviewer.put("/serving-sizes/piece", serving_size("40")).status() == 403
    expect reviewer.get("/serving-sizes").json_at("items.0.grams") == "30.000000"
    expect new_user("Mill", "supplier").get("/serving-sizes").status() == 403
  })
}

test "only an admin sets the rounding tables" {
  with_server(() => {
    for role in ["supplier", "formulator", "reviewer"] {
      expect new_user("Ann", role).put("/rounding-tables", tables("1")).status() == 403
    }

    expect admin().get("/rounding-tables").status() == 404
  })
}

test "every version of the rounding tables is kept" {
  with_server(() => {
    expect admin().get("/rounding-tables").status() == 404
    expect admin().put("/rounding-tables", `{"fat":{"bands":[{"from":0,"step":1}]}}`).status()
      == 400
    for (step, version) in [("1", 1), ("1", 1), ("0.5", 2)] {
      expect admin().put("/rounding-tables", tables(step)).int_at("version") == version
    }

    step = "tables.fat.bands.0.step"
    expect admin().get("/rounding-tables").json_at(step) == "0.500000"
    expect admin().get("/rounding-tables/versions/1").json_at(step) == "1.000000"
  })
}
