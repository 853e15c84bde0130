// The routes by which contributors edit the draft.
import error
import format
import json { Json }
import server/http { Request, Response }
import server/verbs { Verbs }
import ./grammar { Alternatives, Rule, RuleName, ShownGrammar }
import ./manual { Blocks, Heading, Page, Slug, Title }
import ./naming { Nameable, NewName, SpokenNames }
import ./roles { Contributor }
import ./route_limits { max_body }
import ./state { database }

// Even the largest page can be sent back with its version.
const room_for_version = 100

pub fn add_routes(edit router: http.Router<Text>) {
  router.read("GET /draft", show_draft)
  router.write("PUT /draft/rules/:name", put_rule)
  router.write("DELETE /draft/rules/:name", delete_rule)
  router.read("GET /draft/pages/:slug", show_page)
  router.write("DELETE /draft/pages/:slug", delete_page)
  router.with(http.Options { max_body: max_body + room_for_version }, group => {
    group.write("PUT /draft/pages/:slug", put_page)
  })

  // A symbol such as `.` or `/` wouldn't survive in a path.
  router.write("PUT /draft/names", put_name)
  router.write("DELETE /draft/names", delete_name)
}

data ShownDraft is Json {
  revision: Int,
  grammar: ShownGrammar,
  spoken_names: SpokenNames,
  pages: List<Heading>,
}

fn show_draft(_: Contributor, request: Request) -> ShownDraft {
  database.read(request, state => ShownDraft {
    revision: state.revision,
    grammar: grammar.shown(state.grammar_rules.all().to_map()),
    spoken_names: state.spoken_names.all().to_map(),
    pages: state.pages.all().to_list().map(((slug, page)) => Heading { slug, title: page.title }),
  })
}

data SentRule is Json { alternatives: Alternatives }

fn put_rule(by: Contributor, request: Request, name: RuleName, sent: SentRule) -> Response {
  database.write(request, by.caller, (state, _) => {
    state.grammar_rules.put(name, Rule { alternatives: sent.alternatives })
    http.json_of(200, sent)
  })
}

fn delete_rule(by: Contributor, request: Request, name: RuleName) -> Response {
  database.write(request, by.caller, (state, _) => {
    if not state.grammar_rules.has(name) { fail error.not_found() }
    state.grammar_rules.remove(name)
    http.empty(204)
  })
}

data SentName is Json { symbol: Nameable, spoken: NewName }

fn put_name(by: Contributor, request: Request, sent: SentName) -> Response {
  database.write(request, by.caller, (state, _) => {
    state.spoken_names.put(sent.symbol, sent.spoken)
    http.json_of(200, sent)
  })
}

data WantedName is http.Query { symbol: Nameable }

fn delete_name(by: Contributor, request: Request, wanted: WantedName) -> Response {
  database.write(request, by.caller, (state, _) => {
    if not state.spoken_names.has(wanted.symbol) { fail error.not_found() }
    state.spoken_names.remove(wanted.symbol)
    http.empty(204)
  })
}

data ShownPage is Json { page: format.Flat<Page>, version: Text }

fn ShownPage.new(page: Page) -> ShownPage {
  ShownPage { page: format.Flat(page), version: page.version() }
}

fn show_page(_: Contributor, slug: Slug) -> ShownPage {
  ShownPage(error.found(database.state().pages.get(slug)))
}

data SentPage is Json { title: Title, blocks: Blocks, version: Text? }

// A page is saved whatever its examples do, since the grammar for them may still be to come.
fn put_page(
  by: Contributor,
  request: Request,
  slug: Slug,
  body: http.Body,
  sent: SentPage,
) -> Response {
  // This route's limit has room for a version. A page that took that room couldn't be sent back
  // with its version, so a save with none is held to the usual limit, and gets the usual reply.
  if sent.version is none and body.bytes.size > max_body {
    fail error.new(413, "the request is too large", code: "too_large")
  }

  page = Page { title: sent.title, blocks: sent.blocks }
  database.write(request, by.caller, (state, _) => {
    if not state.save_page(slug, page, sent.version) {
      fail error.conflict(
        "The page has been changed or deleted since that version. Fetch it again.",
        code: "page_changed",
      )
    }

    http.json_of(200, ShownPage(page))
  })
}

fn delete_page(by: Contributor, request: Request, slug: Slug) -> Response {
  database.write(request, by.caller, (state, _) => {
    if not state.pages.has(slug) { fail error.not_found() }
    state.pages.remove(slug)
    http.empty(204)
  })
}
