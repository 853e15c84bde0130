// Hearing an older page by the newest edition's names, with `?names=latest`.
import json
import tasks
import server/scenarios { TestClient, anonymous }
import ../manual { Block, Page, Prose }
import ../samples { invalid, valid }
import ./support/languages { draft_statements }
import ./support/old_builds { before_capitals, before_keywords }
import ./support/people { new_owner, owner }
import ./support/requests {
  allow_clash, by_latest, conflict_in, edition_changes, first_clash, name_all, name_symbol,
  no_longer_parse, put_page, put_rule, release_now, release_revision, revision_now, spoken_in,
}
import ./support/server { lose_power_and_restart, with_server, with_server_on }

fn put_sums(by: TestClient, examples: [Block]) {
  var blocks: List<Block> = [:prose(Prose { text: "Say plus for +." })]
  blocks.extend(examples)
  expect by.put("/draft/pages/sums", json.encode(Page { title: "Sums", blocks })).status() == 200
}

// Returns the owner, who released it as edition 1.
fn release_sums() -> TestClient {
  olga = owner()
  expect put_rule(olga, "program", ["'print' sum"]) == 200
  expect put_rule(olga, "sum", ["sum '+' atom", "sum '<=' atom", "atom"]) == 200
  expect put_rule(olga, "atom", ["NAME", "NUMBER", "'(' sum ')'"]) == 200
  name_all(olga, [("+", "plus"), ("<=", "at most"), ("(", "open"), (")", "close")])
  put_sums(olga, [valid("print a + b"), valid("print (a <= 4)"), invalid("print a ++")])
  expect release_now(olga).int_at("number") == 1
  olga
}

const first_sums = `{"title":"Sums","blocks":[{"type":"prose","text":"Say plus for +."},{"type":"example","code":"print a + b","marked":"valid","spoken":"print a plus b"},{"type":"example","code":"print (a <= 4)","marked":"valid","spoken":"print open a at most 4 close"},{"type":"example","code":"print a ++","marked":"invalid","spoken":"print a plus plus"}]`

// Leaves only `print a` on the page `sums`, and releases that with these names.
fn release_names(by: TestClient, names: [(Str, Str)]) {
  expect put_page(by, "sums", [valid("print a")]) == 200
  name_all(by, names)
  expect release_now(by).status() == 201
}

fn expect_by_latest(number: Int, slug: Str, names: Int, spoken: [Text]) {
  page = by_latest(number, slug)
  expect page.int_at("names") == names and spoken_in(page) == spoken
}

test "the latest names are the newest edition's, and not the draft's" with scenarios {
  with_server(() => {
    olga = release_sums()
    expect anonymous().get("/editions/1/pages/sums").body == first_sums + "}"
    expect by_latest(1, "sums").body == first_sums + `,"names":1}`

    expect name_symbol(olga, "+", "add") == 200
    for listener in [anonymous(), olga] {
      expect listener.get("/editions/1/pages/sums?names=latest").body == first_sums + `,"names":1}`
    }
  })
}

test "an older page is spoken by the latest names, only for a listener who asks" with scenarios {
  with_server(() => {
    olga = release_sums()
    paths = ["/editions/1/pages/sums", "/editions/1/pages/sums/spoken"]
    released = paths.map(path => anonymous().get(path).body)
    expect name_symbol(olga, "+", "add") == 200 and release_now(olga).int_at("number") == 2
    expect by_latest(1, "sums").int_at("names") == 2

    aloud = anonymous().get("/editions/1/pages/sums/spoken?names=latest")
    expect aloud.header("content-type").starts_with("text/plain")
    expect aloud.body == """
      Sums

      Spoken by the names of edition 2.

      Say plus for +.

      Valid example: print a add b. End of example.

      Valid example: print open a at most 4 close. End of example.

      Invalid example: print a add add. End of example.

      """

    expect paths.map(path => anonymous().get(path).body) == released
  })
}

test "every edition's page is spoken by the newest one's names, even after a restart"
    with scenarios {
  with_server(() => {
    olga = release_sums()
    expect name_symbol(olga, "+", "add") == 200 and release_now(olga).int_at("number") == 2
    name_all(olga, [("+", "and"), ("4", "four"), (")", "")])
    expect release_now(olga).int_at("number") == 3

    if each(false, true) { lose_power_and_restart() }

    for number in 1..=3 {
      page = by_latest(number, "sums")
      expect page.int_at("names") == 3
      expect spoken_in(page) == ["print a and b", "print open a at most four", "print a and and"]
    }
  })
}

test "a symbol that's no longer named keeps its own edition's name" with scenarios {
  with_server(() => {
    olga = release_sums()
    expect put_rule(olga, "sum", ["sum '+' atom", "atom"]) == 200
    expect olga.delete("/draft/names?symbol=%3C%3D").status() == 204
    name_all(olga, [("<", "less than"), ("=", "equals"), ("(", "bracket")])
    put_sums(olga, [valid("print a + b")])
    expect release_now(olga).int_at("number") == 2

    expect spoken_in(by_latest(1, "sums"))[1] == "print bracket a at most 4 close"
    expect no_longer_parse(2).text_at("examples.0.example.spoken") == "print open a at most 4 close"
    expect edition_changes(2).text_at("changes.0.example.spoken") == "print open a at most 4 close"
  })
}

test "a name that only an edition in between gave isn't heard" with scenarios {
  with_server(() => {
    olga = release_sums()
    expect name_symbol(olga, "4", "four") == 200 and release_now(olga).int_at("number") == 2
    expect olga.delete("/draft/names?symbol=4").status() == 204
    expect release_now(olga).int_at("number") == 3
    expect spoken_in(by_latest(1, "sums"))[1] == "print open a at most 4 close"
    expect spoken_in(by_latest(2, "sums"))[1] == "print open a at most four close"
  })
}

test "an older example keeps its own edition's tokens and mark" with scenarios {
  with_server(() => {
    olga = release_sums()
    expect put_rule(olga, "sum", ["sum '+' atom", "sum '<=' atom", "atom", "sum '++'"]) == 200
    name_all(olga, [("++", "increment"), ("+", "add")])
    put_sums(olga, [valid("print a + b"), valid("print (a <= 4)"), valid("print a ++")])
    expect release_now(olga).int_at("number") == 2

    expect by_latest(1, "sums").json_at("blocks.3")
      == `{"type":"example","code":"print a ++","marked":"invalid","spoken":"print a add add"}`
    for page in [by_latest(2, "sums"), anonymous().get("/editions/2/pages/sums")] {
      expect spoken_in(page)[2] == "print a increment"
    }
  })
}

test "a later keyword's name isn't used for an older example's names" with scenarios {
  with_server(() => {
    olga = draft_statements()
    expect put_page(olga, "sums", [valid("print stop + stopIndex")]) == 200
    expect release_now(olga).int_at("number") == 1
    expect put_rule(olga, "program", ["'print' sum", "'print' sum 'stop'"]) == 200
    release_names(olga, [("stop", ""), ("+", "add")])

    expect by_latest(1, "sums").int_at("names") == 2
    expect spoken_in(by_latest(1, "sums")) == ["print stop add stop index"]
  })
}

test "no other names can be asked for, and a missing page is still missing" with scenarios {
  with_server(() => {
    olga = release_sums()
    for route in ["", "/spoken"] {
      for listener in [anonymous(), olga] {
        for names in ["draft", "1", "Latest", "", "latest&names=draft", "draft&names=latest"] {
          expect listener.get("/editions/1/pages/sums{route}?names={names}").status() == 400
        }
      }

      for missing in ["2/pages/sums", "1/pages/other", "0/pages/sums", "1/pages/Sums"] {
        expect anonymous().get("/editions/{missing}{route}?names=latest").status() == 404
      }
    }
  })
}

test "without the option, a page ignores the rest of its query" with scenarios {
  with_server(() => {
    _ = release_sums()
    for path in ["/editions/1/pages/sums", "/editions/1/pages/sums/spoken"] {
      for query in ["", "x=1&x=2", "Names=latest", "x=%zz", "x=%ff", "%ff=1", "%", "=&&"] {
        expect anonymous().get("{path}?{query}").body == anonymous().get(path).body
      }
    }
  })
}

test "what an older server released is spoken by today's rules, with the option" with scenarios {
  with_server_on(before_capitals, () => {
    expect spoken_in(by_latest(1, "calls")) == ["call parse xml file"]

    nina = new_owner("nina")
    expect name_symbol(nina, "XML", "markup") == 200 and release_now(nina).int_at("number") == 2
    expect spoken_in(by_latest(1, "calls")) == ["call parse markup file"]
    expect spoken_in(anonymous().get("/editions/1/pages/calls")) == ["call parse xmlfile"]
  })
}

test "a name that was released without its keyword has it only by the latest names" with scenarios {
  with_server_on(before_keywords, () => {
    expect spoken_in(anonymous().get("/editions/1/pages/sums")) == ["print index"]
    expect spoken_in(by_latest(1, "sums")) == ["print end index"]
  })
}

test "a listener who races with a release and an edit hears the edition that they're told of"
    with scenarios {
  with_server(() => {
    olga = release_sums()
    expect name_symbol(olga, "+", "add") == 200
    revision = revision_now(olga)
    replies = simulate(only: [], () => tasks.map_index(4, i => match i {
      0 => release_revision(olga, revision)
      1 => olga.put("/draft/names", `{"symbol":"+","spoken":"unreleased"}`)
      else => by_latest(1, "sums")
    }))

    for page in replies[2..] + [by_latest(1, "sums")] {
      number = page.int_at("names")
      expect number == 1 or (number == 2 and replies[0].status() == 201)
      expect spoken_in(page)[0] == ["print a plus b", "print a add b"][number - 1]
    }
  })
}

test "names that would hold a release aren't used for an older edition either" with scenarios {
  with_server(() => {
    olga = release_sums()
    put_sums(olga, [valid("print a + (b + c)"), valid("print a + b + c")])
    expect release_now(olga).int_at("number") == 2
    name_all(olga, [("(", ""), (")", "")])
    expect conflict_in(release_now(olga)) == "held"
    put_sums(olga, [])
    expect release_now(olga).int_at("number") == 3

    for page in [by_latest(2, "sums"), anonymous().get("/editions/2/pages/sums")] {
      expect spoken_in(page) == ["print a plus open b plus c close", "print a plus b plus c"]
    }
  })
}

test "an edition keeps its spoken forms for as long as the latest names would make a clash"
    with scenarios {
  with_server(() => {
    olga = draft_statements()
    one = json.encode(Page { title: "One", blocks: [valid("print a + b")] })
    expect olga.put("/draft/pages/one", one).status() == 200
    expect put_page(olga, "two", [valid("print a - b")]) == 200
    expect put_page(olga, "three", [valid("print (a)")]) == 200
    expect release_now(olga).int_at("number") == 1

    expect olga.delete("/draft/pages/two").status() == 204
    name_all(olga, [("-", "plus"), ("(", "bracket")])
    expect release_now(olga).int_at("number") == 2
    if each(false, true) { lose_power_and_restart() }

    expect by_latest(1, "one").body
      == `{"title":"One","blocks":[{"type":"example","code":"print a + b","marked":"valid","spoken":"print a plus b"}],"names":1}`
    expect_by_latest(1, "two", names: 1, ["print a minus b"])
    expect_by_latest(1, "three", names: 1, ["print open a close"])
    expect_by_latest(2, "three", names: 2, ["print bracket a close"])
    expect anonymous().get("/editions/1/pages/one/spoken?names=latest").body == """
      One

      Spoken by the names of edition 1, because the latest names would make different examples sound alike.

      Valid example: print a plus b. End of example.

      """

    expect name_symbol(olga, "-", "less") == 200 and release_now(olga).int_at("number") == 3
    expect_by_latest(1, "one", names: 3, ["print a plus b"])
    expect_by_latest(1, "two", names: 3, ["print a less b"])
    expect_by_latest(1, "three", names: 3, ["print bracket a close"])
  })
}

test "even the newest edition keeps its spoken forms, if today's rules would make a clash"
    with scenarios {
  with_server_on(before_keywords, () => {
    expect_by_latest(2, "sums", names: 2, ["print index"])
    expect anonymous()
      .get("/editions/2/pages/sums/spoken?names=latest")
      .contains("Spoken by the names of edition 2, because the latest names would make")
  })
}

test "examples that were allowed to sound alike still may, but not like another" with scenarios {
  with_server(() => {
    olga = draft_statements()
    examples = [valid("print a + b"), valid("print aPlusB"), valid("print a - b")]
    expect put_page(olga, "sums", examples) == 200
    expect allow_clash(olga, first_clash(olga)) == 204 and release_now(olga).status() == 201

    release_names(olga, [("+", "add"), ("Plus", "add")])
    expect_by_latest(1, "sums", names: 2, ["print a add b", "print a add b", "print a minus b"])
    release_names(olga, [("-", "add")])
    expect_by_latest(1, "sums", names: 1, ["print a plus b", "print a plus b", "print a minus b"])
  })
}

// `heard` is how both are spoken by those names, or none if they'd clash.
fn expect_pair_heard(first: Block, second: Block, names: [(Str, Str)], heard: Text?) {
  with_server(() => {
    olga = draft_statements()
    expect put_page(olga, "sums", [first, second]) == 200 and release_now(olga).status() == 201
    release_names(olga, names)
    match heard {
      some(spoken) => expect_by_latest(1, "sums", names: 2, [spoken, spoken])
      none =>
        expect_by_latest(1, "sums", names: 1, spoken_in(anonymous().get("/editions/1/pages/sums")))
    }
  })
}

test "a clash by the latest names is judged as a release judges one" with scenarios {
  silent: [(Str, Str)] = [(")", ""), ("(", "")]
  match each(0..5) {
    0 => expect_pair_heard(valid("print a - (b - c)"), valid("print a - b - c"), silent, none)
    1 => expect_pair_heard(valid("print a + b"), valid("print aAddB"), [("+", "add")], none)
    2 => expect_pair_heard(valid("print (a)"), invalid("print (a"), [(")", "")], none)
    3 => expect_pair_heard(
      valid("print colour"),
      valid("print color"),
      [("colour", "color")],
      "print color",
    )
    else =>
      expect_pair_heard(invalid("print a +"), invalid("print a -"), [("-", "plus")], "print a plus")
  }
}
