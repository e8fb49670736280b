import server/scenarios { anonymous, as_user }
import ./scene { admin, new_user, with_server }

with scenarios

test "only an admin adds users, and can't add another admin" {
  with_server(() => {
    body = `{"name":"Bo","role":"reviewer"}`
    expect anonymous().post("/users", body).status() == 401
    expect anonymous().with_header("authorization", "Bearer x").post("/users", body).status() == 401
    for role in ["supplier", "formulator", "reviewer"] {
      expect new_user("Ann", role).post("/users", body).status() == 403
    }

    expect admin().post("/users", `{"name":"Bo","role":"admin"}`).status() == 400
  })
}

test "users are listed a page at a time" {
  with_server(() => {
    for name in ["Ann", "Bo", "Cy"] { _ = new_user(name, "reviewer") }
    first = admin().get("/users?limit=2")
    second = admin().get("/users?limit=2&from={first.text_at("next")}")
    expect first.int_at("items.size") == 2 and second.int_at("items.size") == 1
    expect second.json_at("next") == "null"
  })
}

// A known reviewer gets 403 from an admin's route, and an unknown caller gets 401.
test "a token stops working once it's replaced or revoked" {
  with_server(() => {
    ann = new_user("Ann", "reviewer")
    path = "/users/{admin().get("/users").text_at("items.0.id")}/token"
    renewed = as_user("Ann").with_login(admin().post(path, ""))
    expect ann.get("/users").status() == 401 and renewed.get("/users").status() == 403

    expect admin().delete(path).status() == 204
    expect renewed.get("/users").status() == 401
    expect admin().delete("/users/nobody/token").status() == 404
  })
}
