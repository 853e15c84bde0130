// Trying an example, and the report of what holds a release.
import json
import server/scenarios
import ../explanation { Explanation }
import ../manual { Prose }
import ../report { Report }
import ../samples { valid }
import ./support/languages { draft_a_clash, draft_arithmetic }
import ./support/people { appointed }
import ./support/requests {
  conflict_in, is_releasable, name_all, name_symbol, put_page, put_rule, release_now,
}
import ./support/server { with_server }

test "trying an example shows its competing readings, until the grammar is mended" with scenarios {
  with_server(() => {
    ann = appointed("ann", :contributor)
    expect put_rule(ann, "program", ["program '-' program", "NAME"]) == 200
    expect name_symbol(ann, "-", "minus") == 200

    before = ann.post("/draft/try", `{"code":"a-b-c"}`)
    expect before.text_at("verdict") == "ambiguous" and before.int_at("readings.size") == 2
    expect before.text_at("spoken") == "a minus b minus c"

    expect put_rule(ann, "program", ["program '-' NAME", "NAME"]) == 200
    after = ann.post("/draft/try", `{"code":"a-b-c"}`)
    expect after.text_at("verdict") == "one_parse"
    expect after.text_at("readings.0.tree") == "(program (program (program a) '-' b) '-' c)"

    expect ann.post("/draft/try", `{"code":"a b"}`).json_at("stuck_at")
      == `{"position":2,"token":"b"}`
  })
}

test "two readings that differ only in a silent symbol have the same words" with scenarios {
  with_server(() => {
    olga = draft_arithmetic()
    expect put_rule(olga, "program", ["stmt", "stmt ';'"]) == 200
    expect put_rule(olga, "stmt", ["NAME", "NAME ';'"]) == 200 and name_symbol(olga, ";", "") == 200

    tried = json.decode<Explanation>(olga.post("/draft/try", `{"code":"a;"}`).body)
    expect tried.verdict is :ambiguous
    expect tried.readings.map(reading => reading.tree).sorted()
      == ["(program (stmt a ';'))", "(program (stmt a) ';')"]
    for reading in tried.readings {
      expect reading.spoken == "begin program begin stmt a end stmt end program"
    }
  })
}

test "the report says what holds a release, and where" with scenarios {
  with_server(() => {
    ann = appointed("ann", :contributor)
    expect put_rule(ann, "program", ["program '-' program", "NAME", "numbr"]) == 200
    expect put_page(ann, "sums", [valid("a"), :prose(Prose { text: "Hi." }), valid("a-b-c")]) == 200

    held = ann.get("/draft/report")
    expect held.json_at("releasable") == "false" and held.int_at("revision") == 2
    expect held.json_at("undefined_rules") == `["numbr"]`
    expect held.json_at("unnamed_symbols") == `["-"]`
    expect held.int_at("not_as_marked.size") == 1
    expect held.text_at("not_as_marked.0.page") == "sums"
      and held.int_at("not_as_marked.0.number") == 2
    expect held.int_at("not_as_marked.0.explanation.readings.size") == 2

    expect put_rule(ann, "program", ["program '-' NAME", "NAME"]) == 200
    expect name_symbol(ann, "-", "minus") == 200
    expect ann.get("/draft/report").json_at("releasable") == "true"
  })
}

test "the report shows examples that sound alike, until a bracket is spoken" with scenarios {
  with_server(() => {
    ann = appointed("ann", :contributor)
    draft_a_clash(ann)
    held = ann.get("/draft/report")
    expect held.json_at("releasable") == "false" and held.int_at("clashes.size") == 1
    expect held.text_at("clashes.0.spoken") == "a minus b minus c"
    expect held.text_at("clashes.0.examples.0.page") == "brackets"
    expect held.text_at("clashes.0.examples.1.page") == "sums"
    expect held.int_at("clashes.0.examples.1.explanation.readings.size") == 1

    expect name_symbol(ann, "(", "the group") == 200
    expect ann.get("/draft/report").json_at("releasable") == "true"
  })
}

test "homophones don't clash until they're given one spoken name" with scenarios {
  with_server(() => {
    olga = draft_arithmetic()
    expect put_rule(olga, "program", ["'for' NAME", "NUMBER NAME", "NAME NAME"]) == 200
    expect put_page(olga, "loops", [valid("for x"), valid("4 x"), valid("four x")]) == 200
    expect is_releasable(olga) and olga.get("/draft/report").int_at("clashes.size") == 0

    name_all(olga, [("4", "for"), ("four", "for")])
    [clash] = json.decode<Report>(olga.get("/draft/report").body).clashes else panic("not one")
    expect clash.spoken == "for x"
    expect clash.examples.map(each => each.code) == ["for x", "4 x", "four x"]
    expect conflict_in(release_now(olga)) == "held"
  })
}
