// What each role may do and see, across all of the routes.
import json
import server/access_test { Customer }
import server/request_search
import server/scenarios { anonymous }
import server/two_worlds
import ../manual { Page }
import ../samples { valid }
import ./support/languages { draft_a_clash }
import ./support/people { appoint, appointed, owner, sign_up }
import ./support/requests {
  allow_clash, any_name, first_clash, name_symbol, put_page, put_rule, release_now,
  release_revision,
}
import ./support/server { with_server }

type Secret = new_page | edited_page | deleted_page | rule | name | exception

test "a reader can't tell that the draft has changed since its edition" with scenarios {
  set_time_limit(5m)
  secret = each(Secret.all)
  two_worlds.run(with_server, worlds => {
    (mia, bo) = (appointed("mia", :maintainer), sign_up("bo"))
    draft_a_clash(mia)
    clash = first_clash(mia)
    expect allow_clash(mia, clash) == 204
    revision = release_now(mia).int_at("revision")

    page = json.encode(Page { title: "Plans", blocks: [valid("unreleased")] })
    _ = worlds.secretly(owner: mia, outsiders: [bo, anonymous()], () => match secret {
      :new_page => mia.put("/draft/pages/plans", page)
      :edited_page => mia.put("/draft/pages/sums", page)
      :deleted_page => mia.delete("/draft/pages/sums")
      :rule => mia.put("/draft/rules/program", any_name)
      :name => mia.put("/draft/names", `{"symbol":"-","spoken":"less"}`)
      :exception => mia.delete("/draft/exceptions/{clash}")
    })

    expect release_revision(bo, revision).status() == 403
    expect bo.post("/draft/try", `{"code":"a - b"}`).status() == 403
    worlds.also_get(["/editions/1", "/editions/1/no-longer-parse"])
    worlds.also_get(["/editions/1/changes", "/editions/1/changes/spoken"])
    for slug in ["plans", "sums"] {
      for path in ["/editions/1/pages/{slug}", "/editions/1/pages/{slug}/spoken"] {
        worlds.also_get([path, "{path}?names=latest"])
      }
    }
  })
}

fn set_up_customer(name: Str) -> Customer {
  maintainer = appointed("{name}-maintainer", :maintainer)
  contributor = appointed("{name}-contributor", :contributor)
  reader = sign_up("{name}-reader")
  expect appoint(maintainer, "{name}-reader", :reader) == 204

  // The access test notes that this role was never granted, which is as it should be.
  expect appoint(owner(), "{name}-reader", :owner) == 403
  expect name_symbol(contributor, "x", "ex") == 200
  expect contributor.delete("/draft/names?symbol=x").status() == 204
  expect put_rule(contributor, "spare", ["NAME"]) == 200
  expect contributor.delete("/draft/rules/spare").status() == 204
  draft_a_clash(contributor)
  expect put_page(contributor, name, [valid(name)]) == 200
  fetched = contributor.get("/draft/pages/{name}").body  // with its version
  expect contributor.put("/draft/pages/{name}", fetched).status() == 200
  expect allow_clash(maintainer, first_clash(maintainer)) == 204
  expect release_now(maintainer).status() == 201
  expect put_rule(contributor, "term", ["NAME", "'(' program ')'", "'{name}'"]) == 200
  expect release_now(maintainer, warning: "There's a new keyword.").status() == 201
  expect put_rule(contributor, "term", ["NAME", "'(' program ')'"]) == 200
  expect release_now(maintainer, warning: "It's a name again.").status() == 201

  // This leaves one to release.
  expect put_page(contributor, name, [valid(name), valid("b")]) == 200
  Customer {
    people: [maintainer, contributor, reader],
    refused: [
      (reader, "/draft/*"),
      (reader, "/members/*"),
      (reader, "POST /editions"),
      (contributor, "POST /editions"),
      (contributor, "/members/*"),
      (contributor, "PUT DELETE /draft/exceptions/*"),
    ],
  }
}

// This finds every route by itself, including any that's added later.
test "each route refuses the roles that it isn't for" with scenarios {
  set_time_limit(5m)

  // Everyone works on one draft, and its editions are public.
  access_test.run(with_server, set_up_customer, [:shared("/*"), :shared_reply("GET /editions/*")])
}

// This sends thousands of generated requests, and fails if one breaks a rule in state.stet, causes
// a panic or gets a 500.
test "no sequence of requests breaks a rule" (seed: request_search.Seed) with scenarios {
  request_search.run(with_server, seed, set_up_customer)
}
