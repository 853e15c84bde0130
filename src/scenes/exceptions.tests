// The exceptions by which a maintainer allows examples to sound alike.
import json
import tasks
import server/scenarios { TestClient, anonymous, wait }
import ../manual { Block }
import ../report { Report, ShownClash }
import ../samples { valid }
import ./support/languages { draft_a_clash, draft_arithmetic }
import ./support/people { appoint, appointed, owner, sign_up }
import ./support/requests {
  allow_clash, first_clash, is_releasable, name_symbol, put_page, put_rule, release_now,
}
import ./support/server { with_server }

test "a maintainer records an exception, and withdraws it" with scenarios {
  with_server(() => {
    (mia, ann) = (appointed("mia", :maintainer), appointed("ann", :contributor))
    draft_a_clash(ann)
    clash = first_clash(ann)
    expect allow_clash(ann, clash) == 403 and allow_clash(mia, "0123") == 404
    expect mia.put("/draft/exceptions/{clash}", `{"reason":" "}`).status() == 400
    expect not is_releasable(ann)

    expect allow_clash(mia, clash) == 204 and is_releasable(ann)
    expect ann.get("/draft/report").text_at("clashes.0.exception") == "The page is about this."
    listed = ann.get("/draft/exceptions")
    expect listed.text_at("exceptions.0.id") == clash
    expect listed.text_at("exceptions.0.recorded_by") == "mia"
    expect listed.json_at("exceptions.0.examples") == `["a - (b - c)","a - b - c"]`

    expect ann.delete("/draft/exceptions/{clash}").status() == 403
    expect mia.delete("/draft/exceptions/{clash}").status() == 204
    expect mia.delete("/draft/exceptions/{clash}").status() == 404
    expect not is_releasable(ann)
  })
}

test "a clash holds a release until it has an exception, and readers are told of it"
    with scenarios {
  with_server(() => {
    (mia, ann, reader) =
      (appointed("mia", :maintainer), appointed("ann", :contributor), anonymous())
    draft_a_clash(ann)
    expect release_now(mia).text_at("error") == "held"
    expect reader.get("/editions").int_at("editions.size") == 0
    expect reader.get("/editions/1").status() == 404

    expect allow_clash(mia, first_clash(mia)) == 204
    expect release_now(ann).status() == 403
    expect release_now(mia).int_at("number") == 1
    expect release_now(mia).text_at("error") == "already_released"

    edition = reader.get("/editions/1")
    expect edition.json_at("grammar.program") == `["program '-' term","term"]`
    expect edition.text_at("pages.1.slug") == "sums"
    expect edition.json_at("sound_alikes.0.examples") == `["a - (b - c)","a - b - c"]`
    expect reader.get("/editions/1/pages/sums").json_at("blocks.1")
      == `{"type":"example","code":"a -","marked":"invalid","spoken":"a minus"}`
    expect reader.get("/editions/1/pages/brackets/spoken").body
      == "About brackets\n\nValid example: a minus b minus c. End of example.\n"
    expect reader.get("/editions/1/pages/missing").status() == 404
  })
}

test "an exception and a role outlast their maintainer, and a spoken page doesn't mention the clash"
    with scenarios {
  with_server(() => {
    (olga, mia, ann) = (draft_arithmetic(), appointed("mia", :maintainer), sign_up("ann"))
    expect appoint(mia, "ann", :contributor) == 204
    expect put_page(ann, "sums", [valid("a + b"), valid("aPlusB")]) == 200
    expect mia.put("/draft/exceptions/{first_clash(mia)}", `{"reason":"Harmless."}`).status() == 204
    expect mia.delete("/me").status() == 204

    listed = ann.get("/draft/exceptions")
    expect listed.int_at("exceptions.size") == 1 and not listed.contains("recorded_by")
    expect listed.text_at("exceptions.0.reason") == "Harmless."

    expect release_now(olga).int_at("number") == 1
    expect anonymous().get("/editions/1").json_at("sound_alikes")
      == `[{"spoken":"a plus b","examples":["a + b","aPlusB"],"reason":"Harmless."}]`
    expect anonymous().get("/editions/1/pages/sums/spoken").body == """
      About sums

      Valid example: a plus b. End of example.

      Valid example: a plus b. End of example.

      """
  })
}

test "an exception allows only what its maintainer saw" with scenarios {
  with_server(() => {
    mia = appointed("mia", :maintainer)
    draft_a_clash(mia)
    clash = first_clash(mia)
    expect allow_clash(mia, clash) == 204

    // An example may be repeated elsewhere, and the grammar may grow around it.
    expect put_page(mia, "again", [valid("a - b - c")]) == 200
    expect put_rule(mia, "term", ["NUMBER", "NAME", "'(' program ')'"]) == 200
    expect is_releasable(mia)

    match each("example", "structure", "speech") {
      "example" => expect put_page(mia, "again", [valid("(a - b) - c")]) == 200
      "structure" => expect put_rule(mia, "program", ["term '-' program", "term"]) == 200
      else => expect name_symbol(mia, "-", "less") == 200
    }

    expect not is_releasable(mia) and allow_clash(mia, clash) == 404
    expect allow_clash(mia, first_clash(mia)) == 204 and is_releasable(mia)
  })
}

test "withdrawing a clash's exception holds the release, even if the clash was once larger"
    with scenarios {
  with_server(() => {
    mia = appointed("mia", :maintainer)
    draft_a_clash(mia)
    clash = first_clash(mia)
    if each(true, false) { expect allow_clash(mia, clash) == 204 }

    expect put_page(mia, "third", [valid("(a - b) - c")]) == 200
    expect allow_clash(mia, first_clash(mia)) == 204
    expect mia.delete("/draft/pages/third").status() == 204
    expect first_clash(mia) == clash and is_releasable(mia)

    expect mia.delete("/draft/exceptions/{clash}").status() == 204
    expect release_now(mia).text_at("error") == "held"
  })
}

test "recording an exception again doesn't let one draft be released twice" with scenarios {
  with_server(() => {
    mia = appointed("mia", :maintainer)
    draft_a_clash(mia)
    expect allow_clash(mia, first_clash(mia)) == 204 and release_now(mia).status() == 201

    wait(1m)
    expect allow_clash(mia, first_clash(mia)) == 204
    expect release_now(mia).text_at("error") == "already_released"
  })
}

test "when two maintainers allow a clash as it grows, one exception is left" with scenarios {
  with_server(() => {
    (mia, max) = (appointed("mia", :maintainer), appointed("max", :maintainer))
    draft_a_clash(mia)
    third: List<Block> = [valid("(a - b) - c")]
    expect put_page(mia, "third", third) == 200
    larger = first_clash(mia)
    expect put_page(mia, "third", []) == 200
    smaller = first_clash(mia)
    expect allow_clash(mia, smaller) == 204

    statuses = simulate(only: [], () => tasks.map_index(3, i => match i {
      0 => allow_clash(mia, smaller)
      1 => put_page(mia, "third", third)
      else => allow_clash(max, larger)
    }))

    listed = mia.get("/draft/exceptions")
    expect statuses[1] == 200 and listed.int_at("exceptions.size") == 1
    expect is_releasable(mia) == (listed.text_at("exceptions.0.id") == larger)
  })
}

// With silent brackets, a letter sounds the same inside any number of them.
type Letter = x | y
type Depth = Int where 0 <= it <= 3
type Ground = harmless | intended
type Decision = toggle_example(Depth) | allow(Ground) | withdraw
type Decisions = List<(Letter, Decision)> where 12 <= it.size <= 24

// What a maintainer last allowed for a letter, unless they've withdrawn it since.
data Allowed { depths: Set<Int>, ground: Ground }

type PlainClash { depths: Set<Int> = Set.of([0, 1, 2]), allowed: Allowed? = none }

fn PlainClash.reason(self) -> Text? {
  allowed = try @allowed
  if allowed.depths.has_all(@depths) { allowed.ground.name } else { none }
}

fn PlainClash.put_examples(self, by: TestClient, letter: Letter) {
  blocks = @depths.map(depth => valid("{"(".repeat(depth)}{letter}{")".repeat(depth)}"))
  expect put_page(by, letter.name, blocks) == 200
}

fn shown_clash(by: TestClient, letter: Letter) -> ShownClash? {
  shown = json.decode<Report>(by.get("/draft/report").body)
  shown.clashes.first_where(clash => clash.spoken == letter.name)
}

test "a clash is allowed just as a maintainer last decided" (decisions: Decisions) with scenarios {
  set_time_limit(5m)
  with_server(() => {
    olga = owner()
    draft_a_clash(olga)
    var models = Letter.all.map(_ => PlainClash {})
    for letter in Letter.all { models[Int(letter)].put_examples(olga, letter) }
    for (letter, decision) in decisions {
      edit model = models[Int(letter)]
      match decision {
        :toggle_example(depth) => {
          if not model.depths.swap_remove(depth) { model.depths.add(depth) }
          model.put_examples(olga, letter)
        }
        :allow(ground) => {
          clash = shown_clash(olga, letter) else continue
          sent = json.object().put("reason", ground.name).finish()
          expect olga.put("/draft/exceptions/{clash.id}", sent).status() == 204
          model.allowed = Allowed { depths: model.depths, ground }
        }
        :withdraw => {
          clash = shown_clash(olga, letter) else continue
          status = olga.delete("/draft/exceptions/{clash.id}").status()
          expect status == if model.reason() is none { 404 } else { 204 }
          if status == 204 { model.allowed = none }
        }
      }

      for each in Letter.all {
        expected = models[Int(each)]
        match shown_clash(olga, each) {
          some(clash) => expect clash.exception == expected.reason()
          none => expect expected.depths.size < 2
        }
      }
    }
  })
}
