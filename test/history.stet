// Regroups the longest examples, and then 100,000 ordinary ones, through the built server.
import exec
import json { Json }
import web
import ./support/drafting { put_name, put_page, put_rule, valid }
import ./support/served { anyone, get, owner, read_at_once, release, start }

data Counts { regrouped: Int }
data Change { was: Text, now: Text }
data Listed is Json { counts: Counts, changes: List<Change> }

// Returns the first change.
fn release_regrouped(api: web.Client, count: Int) -> Change {
  shown = json.decode<Listed>(get(api, "/draft/changes"))
  if shown.counts.regrouped != count or shown.changes.size != 100 { panic("a change is missing") }

  number = release(api, "The groups have changed.")
  if json.decode<Listed>(get(anyone(), "/editions/{number}/changes")) != shown {
    panic("an edition's changes aren't the draft's")
  }

  spoken = get(anyone(), "/editions/{number}/changes/spoken")
  if not spoken.ends_with("\n\nAnd {count - 100} more.\n") { panic("the spoken changes are cut") }
  read_at_once("/editions/{number}/changes")
  read_at_once("/editions/{number}/changes/spoken")
  shown.changes[0]
}

// An example has up to 2,000 bytes, and here both of its groups are nearly all of it.
fn regroup_the_longest(api: web.Client) {
  put_name(api, "-", "a1".repeat(20))  // This is spoken as 40 words.
  put_rule(api, "s", ["'-'"])
  put_rule(api, "head", ["NAME{" s".repeat(1_995)}"])
  put_rule(api, "tail", ["s ".repeat(1_996)])
  put_rule(api, "program", ["head s"])
  for page in 0..5 {
    examples = List.filled_by(25, i => valid("v{100 + page * 25 + i}{"-".repeat(1_996)}"))
    put_page(api, "p{page}", examples)
  }

  _ = release(api)
  put_rule(api, "program", ["NAME tail"])
  if release_regrouped(api, 125).was != "v 100{" a 1".repeat(20 * 1_995)}" {
    panic("a group is cut")
  }
}

fn set_precedence(api: web.Client, loose: Str, tight: Str) {
  put_rule(api, "sum", ["sum '{loose}' product", "product"])
  put_rule(api, "product", ["product '{tight}' NAME", "NAME"])
}

fn regroup_a_long_history(api: web.Client) {
  put_name(api, "+", "plus")
  put_name(api, "*", "times")
  put_rule(api, "program", ["'print' sum"])
  set_precedence(api, loose: "+", tight: "*")
  for edition in 0..20 {
    for page in 0..10 {
      first = edition * 5_000 + page * 500
      put_page(
        api,
        "p{page}",
        List.filled_by(500, i => valid("print total{first + i} + b * c + d")),
      )
    }

    _ = release(api)
  }

  set_precedence(api, loose: "*", tight: "+")
  if release_regrouped(api, 100_000) != (Change { was: "b times c", now: "total 95000 plus b" }) {
    panic("the wrong change is first")
  }
}

fn main() {
  server = start()
  api = owner()
  regroup_the_longest(api)
  regroup_a_long_history(api)
  _ = exec.stop(server, :term, 10s)
}
