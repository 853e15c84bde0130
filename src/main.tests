// These tests run the real server on a simulated network, disk and clock.
import server/access_test { Customer }
import server/request_search
import server/scenarios { TestClient, anonymous, as_user, day, wait }

fn with_server(scenario: fn()) { scenarios.run(main, scenario) }

fn sign_up(name: Str) -> TestClient {
  as_user(name).with_login(anonymous().post("/join", "name={name}&password={name}+password", :form))
}

test "a rule is saved if its name and its notation are right" with scenarios {
  with_server(() => {
    ann = sign_up("ann")
    saved = ann.put("/draft/rules/sum", `{"alternatives":["sum  '+' NUMBER","NUMBER"]}`)
    expect saved.text_at("alternatives.0") == "sum '+' NUMBER"
    expect ann.put("/draft/rules/sum", `{"alternatives":["sum + NUMBER"]}`).status() == 400
    expect ann.put("/draft/rules/Sum", `{"alternatives":["NUMBER"]}`).status() == 404
    expect anonymous().put("/draft/rules/sum", `{"alternatives":["NUMBER"]}`).status() == 401
  })
}

test "an old session needs the password to delete the account" with scenarios {
  with_server(() => {
    ann = sign_up("ann")
    wait(day)
    expect ann.delete("/me").status() == 403
    expect ann.call("DELETE", "/me", `{"password":"ann password"}`).status() == 204
  })
}

fn set_up_customer(name: Str) -> Customer {
  member = sign_up(name)
  expect member.put("/draft/rules/program", `{"alternatives":["NAME"]}`).status() == 200
  Customer { people: [member] }
}

// This sends thousands of generated requests, and fails if one breaks a rule in state.stet, causes
// a panic or gets a 500.
test "no sequence of requests breaks a rule" (seed: request_search.Seed) with scenarios {
  request_search.run(with_server, seed, set_up_customer)
}
