// A page's version, which keeps one contributor's save from undoing another's.
import json
import tasks
import server/scenarios { Reply, TestClient }
import ../manual { Block, Page, Prose }
import ../samples { invalid, valid }
import ./support/old_builds { before_capitals }
import ./support/people { appointed, new_owner, owner }
import ./support/requests { conflict_in, name_symbol, put_page, release_now, revision_now }
import ./support/server { lose_power_and_restart, with_server, with_server_on }

fn page_with(title: Str, paragraphs: [Str]) -> Page {
  Page { title, blocks: paragraphs.map(text => Block.prose(Prose { text })) }
}

fn save_intro(by: TestClient, page: Page, version: Str? = none) -> Reply {
  var body = json.object().put("title", page.title).put("blocks", page.blocks)
  if version is some(sent) { body = body.put("version", sent) }
  by.put("/draft/pages/intro", body.finish())
}

fn intro_version(by: TestClient) -> Text { by.get("/draft/pages/intro").text_at("version") }

// Each differs from the first in just one way.
const intros: List<Page> = [
  Page { title: "Intro", blocks: [:prose(Prose { text: "a" }), valid("a")] },
  Page { title: "intro", blocks: [:prose(Prose { text: "a" }), valid("a")] },
  Page { title: "Intro", blocks: [:prose(Prose { text: "a " }), valid("a")] },
  Page { title: "Intro", blocks: [:prose(Prose { text: "a" }), valid("a ")] },
  Page { title: "Intro", blocks: [:prose(Prose { text: "a" }), invalid("a")] },
  Page { title: "Intro", blocks: [valid("a"), :prose(Prose { text: "a" })] },
]

test "a save from an older version is refused, and one with no version isn't" with scenarios {
  with_server(() => {
    (ann, bo) = (appointed("ann", :contributor), appointed("bo", :contributor))
    first = page_with("Intro", ["Hello."])
    version = save_intro(ann, first).text_at("version")
    expect intro_version(bo) == version

    expect put_page(ann, "other", []) == 200 and name_symbol(ann, "+", "plus") == 200
    lose_power_and_restart()
    expect save_intro(ann, first).text_at("version") == version

    longer = save_intro(ann, page_with("Intro", ["Hello.", "Welcome."]), version)
    expect longer.status() == 200 and longer.text_at("version") != version

    (retitled, revision) = (page_with("Start", ["Hello."]), revision_now(bo))
    expect conflict_in(save_intro(bo, retitled, version)) == "page_changed"
    expect bo.get("/draft/pages/intro").body == longer.body and revision_now(bo) == revision
    expect save_intro(bo, retitled).status() == 200

    last = intro_version(bo)
    expect ann.delete("/draft/pages/intro").status() == 204
    expect conflict_in(save_intro(bo, retitled, last)) == "page_changed"
    expect bo.get("/draft/pages/intro").status() == 404
  })
}

test "an empty version isn't a new page's, and a retry gets its first reply" with scenarios {
  with_server(() => {
    olga = owner()
    expect conflict_in(save_intro(olga, intros[0], "")) == "page_changed"
    first = olga.put("/draft/pages/intro", `{"title":"Intro","blocks":[],"version":null}`)
    retrying = olga.with_header("idempotency-key", "second")
    for _ in 0..2 {
      expect save_intro(retrying, intros[0], first.text_at("version")).status() == 200
    }
  })
}

test "the largest page can be saved with its version, and no larger one without" with scenarios {
  with_server(() => {
    olga = owner()
    room = 65_536 - json.encode(page_with("Intro", [""])).size
    expect save_intro(olga, page_with("Intro", ["a".repeat(room)])).status() == 200
    expect save_intro(olga, page_with("Intro", ["b".repeat(room)]), intro_version(olga)).status()
      == 200

    larger = save_intro(olga, page_with("Intro", ["c".repeat(room + 1)]))
    expect larger.status() == 413
    expect save_intro(olga, page_with("Intro", ["c".repeat(room + 100)]), intro_version(olga)).body
      == larger.body
  })
}

test "a draft page that an older server saved has a version, and no edition's page does"
    with scenarios {
  with_server_on(before_capitals, () => {
    nina = new_owner("nina")
    expect nina.put("/draft/pages/calls", nina.get("/draft/pages/calls").body).contains("version")
    expect name_symbol(nina, "XML", "markup") == 200 and release_now(nina).int_at("number") == 2
    for query in ["", "?names=latest"] {
      page = nina.get("/editions/2/pages/calls{query}")
      expect page.status() == 200 and not page.body.contains("version")
    }
  })
}

test "of six saves at once from one version, just one is kept" with scenarios {
  with_server(() => {
    olga = owner()
    version = save_intro(olga, intros[0]).text_at("version")
    statuses = simulate(
      only: [],
      () => tasks.map_index(6, i => save_intro(olga, page_with("Intro {i}", []), version).status()),
    )
    expect statuses.sorted() == [200, 409, 409, 409, 409, 409]
    expect olga.get("/draft/pages/intro").text_at("title")
      == "Intro {statuses.find(200) else never}"
  })
}

type Intro = Int where 0 <= it < 6
type Editor = ann | bo
type Editing = fetch | save(Intro) | save_without_version(Intro) | delete
type Editings = List<(Editor, Editing)> where 12 <= it.size <= 24

test "a save with a version replaces only the page that its contributor saw" (editings: Editings)
    with scenarios {
  set_time_limit(5m)
  with_server(() => {
    people = Editor.all.map(editor => appointed(editor.name, :contributor))
    var stored: Int? = 0, versions = Map<Int, Text>()  // by intro
    versions[0] = save_intro(people[0], intros[0]).text_at("version")
    var seen: List<Int> = [0, 0]  // by editor
    for (editor, editing) in editings {
      (by, before, revision) = (people[Int(editor)], stored, revision_now(people[0]))
      match editing {
        :fetch => if stored is some(intro) { seen[Int(editor)] = intro }
        :save(intro) => {
          reply = save_intro(by, intros[intro], versions[seen[Int(editor)]])
          if stored == seen[Int(editor)] {
            expect reply.body == by.get("/draft/pages/intro").body
            stored = intro
            seen[Int(editor)] = intro
          } else {
            expect conflict_in(reply) == "page_changed"
          }
        }
        :save_without_version(intro) => {
          expect save_intro(by, intros[intro]).status() == 200
          stored = intro
        }
        :delete => {
          expect by.delete("/draft/pages/intro").status() == if stored is none { 404 } else { 204 }
          stored = none
        }
      }

      expect (revision_now(by) == revision) == (stored == before)
      fetched = by.get("/draft/pages/intro")
      expect (fetched.status() == 404) == (stored is none)
      intro = stored else continue
      expect json.decode<Page>(fetched.body) == intros[intro]
      for other, version in versions {
        expect (fetched.text_at("version") == version) == (other == intro)
      }

      versions[intro] = fetched.text_at("version")
    }
  })
}
