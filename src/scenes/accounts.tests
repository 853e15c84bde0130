// Joining, logging in, leaving, and who may appoint whom.
import json
import server/scenarios { Reply, anonymous, as_user, day, wait }
import ../roles { Role }
import ./support/languages { draft_arithmetic }
import ./support/people { appoint, appointed, log_in_as, new_owner, owner, sign_up }
import ./support/requests { any_name }
import ./support/server { lose_power_and_restart, with_server }

fn send_login(path: Str, name: Str) -> Reply {
  anonymous()
    .post(path, json.object().put("name", name).put("password", "a long password").finish())
}

test "nobody can join by a name that has an @" with scenarios {
  with_server(() => {
    for name in ["ann@example.com", "bo@home", "ann@", "@ann"] {
      refused = send_login("/join", name)
      expect refused.status() == 400 and refused.text_at("error") == "bad_name"
      expect refused.text_at("message").contains("whose email address")
      expect send_login("/login", name).status() == 401
    }

    ann = as_user("ann").with_login(send_login("/join", "ann+x"))
    expect appoint(owner(), "ann+x", :contributor) == 204 and ann.get("/draft").status() == 200
  })
}

// These mean something in an address or a path, or look as if they do.
const name_parts: [Str] = ["", "ann", "É", "@", "＠", ".", "+", "%40", " ", "/", "?", "#"]

test "whoever can join can be appointed" with scenarios {
  set_time_limit(120s)
  with_server(() => {
    olga = owner()
    var names = Set<Text>(), count = 0
    for a in name_parts {
      for b in name_parts { names.extend(name_parts.map(c => "{a}{b}{c}")) }
    }

    for name in names {
      wait(10s)  // Sign-ups are limited to 600 an hour.
      joined = send_login("/join", name)
      if joined.status() != 200 {
        expect joined.status() == 400 and joined.text_at("error") == "bad_name"
        continue
      }

      expect appoint(olga, name.percent_encode(), :contributor) == 204
      expect as_user("member").with_login(joined).get("/draft").status() == 200
      count += 1
    }

    expect count > 300  // Many were really tried.
  })
}

test "logging out ends just that session, even after a restart" with scenarios {
  with_server(() => {
    _ = draft_arithmetic()
    (first, second) = (appointed("ann", :contributor), log_in_as("ann"))
    expect first.post("/logout", "").status() == 204
    if each(false, true) { lose_power_and_restart() }
    expect first.get("/draft").status() == 401 and second.get("/draft").status() == 200
  })
}

test "an old session needs the password to delete the account" with scenarios {
  with_server(() => {
    ann = sign_up("ann")
    wait(day)
    expect ann.delete("/me").status() == 403
    expect ann.call("DELETE", "/me", `{"password":"ann password"}`).status() == 204
  })
}

test "someone can edit the draft only while a maintainer lets them" with scenarios {
  with_server(() => {
    (mia, ann) = (appointed("mia", :maintainer), sign_up("ann"))
    expect ann.put("/draft/rules/program", any_name).status() == 403
    expect appoint(ann, "ann", :contributor) == 403

    expect appoint(mia, "ann", :contributor) == 204
    expect ann.put("/draft/rules/program", any_name).status() == 200
    expect appoint(ann, "ann", :maintainer) == 403

    expect appoint(mia, "ann", :reader) == 204
    expect ann.put("/draft/rules/program", any_name).status() == 403
  })
}

test "only the owner can demote a maintainer" with scenarios {
  with_server(() => {
    (mia, max) = (appointed("mia", :maintainer), appointed("max", :maintainer))
    expect appoint(mia, "max", :reader) == 403 and appoint(mia, "olga", :reader) == 403
    expect appoint(mia, "mia", :owner) == 403
    expect appoint(mia, "nobody", :reader) == 404
    expect appoint(owner(), "max", :reader) == 204
    expect max.put("/draft/rules/program", any_name).status() == 403
  })
}

test "the owner can't appoint another owner" with scenarios {
  with_server(() => {
    _ = sign_up("ann")
    expect appoint(owner(), "ann", :owner) == 403
  })
}

test "whatever role anyone tries to grant, the owner can take it away" with scenarios {
  with_server(() => {
    (olga, mia, ann) = (owner(), appointed("mia", :maintainer), sign_up("ann"))
    _ = appoint(each(olga, mia, ann), "ann", each(Role.all))
    expect appoint(olga, "ann", :reader) == 204
    expect ann.get("/draft").status() == 403
  })
}

test "the operator can still name an owner by an email address" with scenarios {
  with_server(() => {
    _ = sign_up("ann")
    expect appoint(new_owner("nina@example.com"), "ann", :contributor) == 204
  })
}

test "a stolen owner's password works until they leave, whoever else is made owner" with scenarios {
  with_server(() => {
    (olga, thief) = (owner(), owner())
    expect appoint(new_owner("nina"), "olga", :reader) == 403
    expect thief.get("/draft").status() == 200

    expect olga.call("DELETE", "/me", `{"password":"olga password"}`).status() == 204
    expect thief.get("/draft").status() == 401
  })
}

test "the only owner can leave, and a new name makes another" with scenarios {
  with_server(() => {
    _ = appointed("mia", :maintainer)
    expect owner().delete("/me").status() == 204
    scenarios.start([])
    expect anonymous().post("/login", "name=olga&password=olga+password", :form).status() == 401
    expect appoint(new_owner("nina"), "mia", :reader) == 204
  })
}
