// The requests that scenes on several subjects make, and what they read from the replies.
import json
import server/scenarios { Reply, TestClient, anonymous }
import ../../changes { Change }
import ../../edition { SpokenPage }
import ../../manual { Block, Page }

// Drafting.

// The body of a rule that matches any one name.
pub const any_name = `{"alternatives":["NAME"]}`

pub fn put_rule(by: TestClient, name: Str, alternatives: [Str]) -> Int {
  by.put("/draft/rules/{name}", json.object().put("alternatives", alternatives).finish()).status()
}

pub fn name_symbol(by: TestClient, symbol: Str, spoken: Str) -> Int {
  by.put("/draft/names", json.object().put("symbol", symbol).put("spoken", spoken).finish())
    .status()
}

pub fn name_all(by: TestClient, names: [(Str, Str)]) {
  for (symbol, spoken) in names { expect name_symbol(by, symbol, spoken) == 200 }
}

pub fn put_page(by: TestClient, slug: Str, blocks: [Block]) -> Int {
  by.put("/draft/pages/{slug}", json.encode(Page { title: "About {slug}", blocks })).status()
}

pub fn revision_now(by: TestClient) -> Int { by.get("/draft").int_at("revision") }

// Checking.

pub fn try_aloud(by: TestClient, code: Str) -> Text {
  by.post("/draft/try", json.object().put("code", code).finish()).text_at("spoken")
}

pub fn is_releasable(by: TestClient) -> Bool {
  by.get("/draft/report").json_at("releasable") == "true"
}

pub fn first_clash(by: TestClient) -> Text { by.get("/draft/report").text_at("clashes.0.id") }

pub fn allow_clash(by: TestClient, clash: Str) -> Int {
  by.put("/draft/exceptions/{clash}", `{"reason":"The page is about this."}`).status()
}

// Releasing.

pub fn release_revision(by: TestClient, revision: Int, warning: Str? = none) -> Reply {
  var body = json.object().put("revision", revision)
  if warning is some(sent) { body = body.put("warning", sent) }
  by.post("/editions", body.finish())
}

pub fn release_now(by: TestClient, warning: Str? = none) -> Reply {
  release_revision(by, revision_now(by), warning)
}

pub fn conflict_in(reply: Reply) -> Text {
  expect reply.status() == 409
  reply.text_at("error")
}

// Reading.

pub fn by_latest(number: Int, slug: Str) -> Reply {
  anonymous().get("/editions/{number}/pages/{slug}?names=latest")
}

pub fn spoken_in(page: Reply) -> List<Text> {
  blocks = json.decode<SpokenPage>(page.body).blocks
  blocks.filter_map(block => if block is :example(example) { example.spoken } else { none })
}

pub fn no_longer_parse(number: Int) -> Reply {
  anonymous().get("/editions/{number}/no-longer-parse")
}

pub fn edition_changes(number: Int) -> Reply { anonymous().get("/editions/{number}/changes") }

pub fn spoken_changes(number: Int) -> Reply { anonymous().get("/editions/{number}/changes/spoken") }

pub fn changes_in(reply: Reply) -> List<Change> {
  json.decode<List<Change>>(reply.json_at("changes"))
}

pub fn outline_of(reply: Reply) -> List<Text> {
  changes_in(reply).map(each => "{each.change}: {each.example.code}")
}

pub const no_counts =
  `{"retokenized":0,"regrouped":0,"ambiguous":0,"no_parse":0,"too_complex":0,"restored":0}`

pub fn expect_no_changes(by: TestClient) {
  listed = by.get("/draft/changes")
  expect listed.int_at("revision") == revision_now(by)
  expect listed.json_at("needs_warning") == "false" and listed.json_at("counts") == no_counts
  expect listed.json_at("changes") == "[]" and not listed.contains(`"next"`)
}
