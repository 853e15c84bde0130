// How an example is spoken, and which examples that makes alike.
import json
import server/scenarios { anonymous }
import ../report { Report }
import ../samples { valid }
import ./support/languages { atoms, draft_calls, draft_statements, release_silent_call }
import ./support/old_builds { before_capitals }
import ./support/people { new_owner, owner }
import ./support/requests {
  allow_clash, name_all, name_symbol, no_longer_parse, put_page, put_rule, release_now, spoken_in,
  try_aloud,
}
import ./support/server { with_server, with_server_on }

test "a word that follows capitals is spoken apart, unless it has just an s" with scenarios {
  with_server(() => {
    olga = owner()
    draft_calls(olga)
    cases: [(Str, Str)] = [
      ("call parseXMLFile", "call parse xml file"),
      ("call HTTPServer", "call http server"),
      ("call getAValue", "call get a value"),
      ("call XMLToJSON2", "call xml to json 2"),
      ("call XMLAssert", "call xml assert"),
      ("call HTTP", "call http"),
      ("call listURLs", "call list urls"),
      ("call IDsByName", "call ids by name"),
      ("call XMLIsValid", "call xmlis valid"),
      ("call IPv6", "call i pv 6"),
      (`say "XMLFile"`, "say quote xml file quote"),
      ("call XML\u{c9}cole", "call xml école"),
      ("call XMLE\u{301}cole", "call xml école"),
    ]

    for (code, spoken) in cases { expect try_aloud(olga, code) == spoken }

    expect name_symbol(olga, `"`, "DQuote") == 200
    expect try_aloud(olga, `say "a"`) == "say d quote a d quote"
  })
}

test "a run of capitals is spoken by its name, unless the whole token has one" with scenarios {
  with_server(() => {
    olga = owner()
    draft_calls(olga)
    expect name_symbol(olga, "XML", "markup") == 200
    expect try_aloud(olga, "call parseXMLFile") == "call parse markup file"
    expect name_symbol(olga, "parseXMLFile", "load") == 200
    expect try_aloud(olga, "call parseXMLFile") == "call load"
  })
}

test "a name with a run of capitals clashes with its words" with scenarios {
  with_server(() => {
    olga = owner()
    draft_calls(olga)
    examples = [valid("call parseXMLFile"), valid("call parse xml file")]
    expect put_page(olga, "calls", examples) == 200

    [clash] = json.decode<Report>(olga.get("/draft/report").body).clashes else panic("not one")
    expect clash.spoken == "call parse xml file"
    expect clash.examples.map(each => each.code) == ["call parseXMLFile", "call parse xml file"]
    held = release_now(olga)
    expect held.status() == 409 and held.text_at("error") == "held"

    expect allow_clash(olga, clash.id) == 204 and release_now(olga).status() == 201
  })
}

test "names that differ only in their capitals have one structure" with scenarios {
  with_server(() => {
    olga = owner()
    draft_calls(olga)
    expect put_page(olga, "calls", [valid("call HTTPServer"), valid("call httpServer")]) == 200
    expect olga.get("/draft/report").int_at("clashes.size") == 0
    expect release_now(olga).status() == 201

    page = anonymous().get("/editions/1/pages/calls")
    for i in 0..2 {
      expect page.text_at("blocks.{i}.spoken") == "call http server"
    }
  })
}

test "what an older server released keeps the spoken forms that it had" with scenarios {
  with_server_on(before_capitals, () => {
    nina = new_owner("nina")  // A real password hash doesn't match in a scene.
    first = anonymous().get("/editions/1/pages/calls")
    expect first.text_at("blocks.0.spoken") == "call parse xmlfile"
    expect try_aloud(nina, "call parseXMLFile") == "call parse xml file"

    expect put_rule(nina, "program", ["'run' names", "'say' STRING"]) == 200
    expect put_page(nina, "calls", [valid("run parseXMLFile")]) == 200
    expect release_now(nina).int_at("number") == 2
    expect anonymous().get("/editions/2/pages/calls").text_at("blocks.0.spoken")
      == "run parse xml file"
    expect no_longer_parse(2).json_at("examples")
      == `[{"example":{"code":"call parseXMLFile","spoken":"call parse xmlfile","edition":1,"page":"calls"},"verdict":"no_parse"}]`
    expect anonymous().get("/editions/1/pages/calls").body == first.body
  })
}

test "a keyword's name isn't used inside a name or a string, but other names are" with scenarios {
  with_server(() => {
    olga = draft_statements()
    name_all(olga, [("end", ""), ("print", "say"), ("x", "ex")])
    for alternatives in [copy atoms, atoms + ["'_'"]] {
      expect put_rule(olga, "atom", alternatives) == 200
      expect try_aloud(olga, "print endIndex end") == "say end index"
      expect try_aloud(olga, `print "print the end"`) == "say quote print the end quote"
      expect try_aloud(olga, "print x_end") == "say ex under end"
    }

    expect try_aloud(olga, "print _") == "say under"
  })
}

test "an example with no words says that there's nothing to hear" with scenarios {
  with_server(() => {
    _ = release_silent_call()
    for query in ["", "?names=latest"] {
      expect anonymous()
        .get("/editions/1/pages/sums/spoken{query}").body
        .ends_with("\n\nInvalid example, with nothing to hear. End of example.\n")
      expect spoken_in(anonymous().get("/editions/1/pages/sums{query}")) == ["print f", ""]
    }
  })
}
