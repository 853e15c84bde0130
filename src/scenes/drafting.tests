// Saving and deleting the draft's rules, spoken names and pages.
import server/scenarios { anonymous, wait }
import ../manual { Prose }
import ../samples { invalid, valid }
import ./support/languages { draft_a_clash, draft_arithmetic }
import ./support/people { appointed, owner }
import ./support/requests {
  any_name, first_clash, name_symbol, put_page, put_rule, release_now, revision_now,
}
import ./support/server { with_server }

test "a rule is saved if its name and its notation are right" with scenarios {
  with_server(() => {
    ann = appointed("ann", :contributor)
    saved = ann.put("/draft/rules/sum", `{"alternatives":["sum  '+' NUMBER","NUMBER"]}`)
    expect saved.text_at("alternatives.0") == "sum '+' NUMBER"
    expect ann.put("/draft/rules/sum", `{"alternatives":["sum + NUMBER"]}`).status() == 400
    expect ann.put("/draft/rules/Sum", `{"alternatives":["NUMBER"]}`).status() == 404
    expect anonymous().put("/draft/rules/sum", `{"alternatives":["NUMBER"]}`).status() == 401
  })
}

test "the draft shows its rules and spoken names, and its revision counts its changes"
    with scenarios {
  with_server(() => {
    ann = appointed("ann", :contributor)
    expect ann.get("/draft").body == `{"revision":0,"grammar":{},"spoken_names":{},"pages":[]}`

    expect ann.put("/draft/rules/program", any_name).status() == 200
    expect name_symbol(ann, "/", "over") == 200 and name_symbol(ann, "/", "over") == 200
    expect name_symbol(ann, "/", "/") == 400 and name_symbol(ann, "a/", "over") == 400
    expect name_symbol(ann, "/", "\u{3164}") == 400
    expect ann.get("/draft").body
      == `{"revision":2,"grammar":{"program":["NAME"]},"spoken_names":{"/":"over"},"pages":[]}`

    for path in ["/draft/rules/program", "/draft/names?symbol=%2F"] {
      expect ann.delete(path).status() == 204 and ann.delete(path).status() == 404
    }

    expect ann.get("/draft").body == `{"revision":4,"grammar":{},"spoken_names":{},"pages":[]}`
  })
}

test "a page is saved, listed and deleted" with scenarios {
  with_server(() => {
    ann = appointed("ann", :contributor)
    expect put_page(ann, "sums", [:prose(Prose { text: "Hi." }), valid("a"), invalid("+")]) == 200
    expect put_page(ann, "names", []) == 200
    expect ann.get("/draft").json_at("pages.0") == `{"slug":"names","title":"About names"}`
    expect ann.get("/draft/pages/sums").json_at("blocks.2")
      == `{"type":"example","code":"+","marked":"invalid"}`

    unmarked = `{"title":"Sums","blocks":[{"type":"example","code":"a"}]}`
    expect ann.put("/draft/pages/sums", unmarked).status() == 400

    expect ann.delete("/draft/pages/sums").status() == 204
    expect ann.delete("/draft/pages/sums").status() == 404
    expect ann.get("/draft/pages/sums").status() == 404
  })
}

test "a wrong name for a rule or a page gets 404, and pages are in the order of their slugs"
    with scenarios {
  with_server(() => {
    olga = draft_arithmetic()
    for name in ["x_1", "a".repeat(40)] { expect put_rule(olga, name, ["NAME"]) == 200 }
    for name in ["Expr", "1x", "_x", "a-b", "a".repeat(41)] {
      expect put_rule(olga, name, ["NAME"]) == 404
    }

    longest = "a".repeat(80)
    for slug in [longest, "2-sums", "10-calls"] { expect put_page(olga, slug, []) == 200 }
    for slug in ["Sums", "my_page", "a".repeat(81)] { expect put_page(olga, slug, []) == 404 }

    expect release_now(olga).int_at("number") == 1
    for listed in [olga.get("/draft"), anonymous().get("/editions/1")] {
      slugs = List.filled_by(listed.int_at("pages.size"), i => listed.text_at("pages.{i}.slug"))
      expect slugs == ["10-calls", "2-sums", longest]
    }
  })
}

test "a full manual has room again once a page is deleted" with scenarios {
  with_server(() => {
    ann = appointed("ann", :contributor)
    for i in 0..10 {
      expect put_page(ann, "full-{i}", List.filled(500, valid("a"))) == 200
    }

    expect put_page(ann, "more", [valid("a")]) == 409
    expect put_page(ann, "full-0", List.filled(500, valid("b"))) == 200
    expect ann.delete("/draft/pages/full-0").status() == 204
    expect put_page(ann, "more", [valid("a")]) == 200
  })
}

test "no kind of save makes a new revision when it's repeated, by anyone" with scenarios {
  with_server(() => {
    mia = appointed("mia", :maintainer)
    draft_a_clash(mia)
    saves: List<(Text, Text)> = [
      ("/draft/rules/spare", any_name),
      ("/draft/names", `{"symbol":"+","spoken":"plus"}`),
      ("/draft/pages/spare", `{"title":"Spare","blocks":[]}`),
      ("/draft/exceptions/{first_clash(mia)}", `{"reason":"It's harmless."}`),
      ("/draft/exceptions/{first_clash(mia)}", `{"reason":"It's intended."}`),
    ]

    for (path, body) in saves {
      next = revision_now(mia) + 1
      for saver in [mia, mia, owner()] {
        wait(1m)
        expect saver.put(path, body).status() < 300
        expect revision_now(mia) == next
      }
    }
  })
}
