import server/scenarios { anonymous }
import ./scene { admin, new_user, with_server }

with scenarios

test "only an admin adds users, and can't add another admin" {
  with_server(() => {
    body = `{"name":"Bo","role":"reviewer"}`
    expect anonymous().post("/users", body).status() == 401
    expect anonymous().with_header("authorization", "Bearer x").post("/users", body).status() == 401
    for role in ["supplier", "formulator", "reviewer"] {
      expect new_user("Ann", role).post("/users", body).status() == 403
    }

    expect admin().post("/users", `{"name":"Bo","role":"admin"}`).status() == 400
  })
}
