// Helpers for the tests that run the whole server on a simulated network, disk and clock.
import json
import server/scenarios { TestClient, as_user }
import ./main

const admin_token = "an-admin-token-for-tests"

pub fn with_server(scene: fn()) {
  scenarios.run(main.main, settings: ["ADMIN_TOKENS=root:{admin_token}"], scene)
}

pub fn admin() -> TestClient {
  as_user("root").with_header("authorization", "Bearer {admin_token}")
}

pub fn new_user(name: Str, role: Str) -> TestClient {
  reply = admin().post("/users", json.object().put("name", name).put("role", role).finish())
  expect reply.status() == 201
  as_user(name).with_login(reply)
}
