// The people in a scene. Each has the password "NAME password".
import json
import server/scenarios { TestClient, anonymous, as_user }
import ../../roles { Role }

pub fn log_in_as(name: Str) -> TestClient {
  as_user(name)
    .with_login(anonymous().post("/login", "name={name}&password={name}+password", :form))
}

pub fn owner() -> TestClient { log_in_as("olga") }

// Starts the server again, with this OWNER_NAME.
pub fn new_owner(name: Str) -> TestClient {
  scenarios.start(["OWNER_NAME={name}", "OWNER_PASSWORD={name} password"])
  log_in_as(name)
}

pub fn sign_up(name: Str) -> TestClient {
  as_user(name).with_login(anonymous().post("/join", "name={name}&password={name}+password", :form))
}

pub fn appoint(by: TestClient, name: Str, role: Role) -> Int {
  by.put("/members/{name}/role", json.object().put("role", role.name).finish()).status()
}

pub fn appointed(name: Str, role: Role) -> TestClient {
  member = sign_up(name)
  expect appoint(owner(), name, role) == 204
  member
}
