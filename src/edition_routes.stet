// The routes by which maintainers release editions, and anyone reads them.
import error
import json { Json }
import server/http { Anyone, Created, Reply, Request, Response }
import server/verbs { Verbs }
import ./edition { BrokenExample, SoundAlike, SpokenPage }
import ./grammar { Alternatives }
import ./manual { Heading, Slug }
import ./release
import ./review { Review }
import ./review_routes { Cursor }
import ./roles { Maintainer }
import ./speech { SpokenNames }
import ./state { database }

pub fn add_routes(edit router: http.Router<Text>) {
  router.with(review_routes.parsing, group => group.write("POST /editions", release_edition))
  router.read("GET /editions", list_editions)
  router.read("GET /editions/:number", show_edition)
  router.read("GET /editions/:number/pages/:slug", show_page)
  router.read("GET /editions/:number/pages/:slug/spoken", speak_page)
  router.read("GET /editions/:number/no-longer-parse", list_broken)
}

// The revision of the draft that the maintainer reviewed.
data Reviewed is Json { revision: Int }

data ListedEdition is Json { number: Int, revision: Int, released_at: Moment }

// The slow part runs before the change, so that it doesn't hold up other writers. Every refusal
// comes from inside the change, so that a retry with an idempotency key still gets its first reply.
//
// The older examples can't have changed meanwhile either, since that takes a release of this same
// revision.
fn release_edition(by: Maintainer, request: Request, reviewed: Reviewed) -> Response {
  (checked_revision, prepared) = database.read(request, state => {
    (state.revision, release.prepare(Review(state.draft()), state.archive.older_examples()))
  })

  database.write(request, by, (state, tx) => {
    if checked_revision != reviewed.revision or state.revision != reviewed.revision {
      fail error.conflict(
        "That isn't the draft's revision now. Read its report again.",
        code: "draft_changed",
      )
    }

    if state.archive.has_released(reviewed.revision) {
      fail error.conflict("This revision is already an edition.", code: "already_released")
    }

    ready = prepared
      else fail error.conflict("The release is held. The draft's report says why.", code: "held")
    number = state.archive.publish(ready, tx)
    Created(ListedEdition { number, revision: ready.revision, released_at: tx.now }).respond()
  })
}

data EditionList is Json { editions: List<ListedEdition>, next: Text? }

fn list_editions(_: Anyone, request: Request, cursor: Cursor) -> EditionList {
  database.read(request, state => {
    page = state.archive.editions.all().reversed().page(cursor.from, 100, (number, edition) => {
      ListedEdition { number, revision: edition.revision, released_at: edition.released_at }
    })

    EditionList { editions: page.items, next: page.next }
  })
}

data ShownEdition is Json {
  number: Int,
  released_at: Moment,
  grammar: Map<Text, Alternatives>,
  spoken_names: SpokenNames,
  pages: List<Heading>,
  sound_alikes: List<SoundAlike>,
}

fn show_edition(_: Anyone, request: Request, number: Int) -> ShownEdition {
  database.read(request, state => {
    edition = error.found(state.archive.editions.get(number))
    front = state.archive.front_matter.get(number) else panic("an edition has front matter")
    ShownEdition {
      number,
      released_at: edition.released_at,
      grammar: grammar.shown(front.rules),
      spoken_names: front.names,
      pages: front.contents,
      sound_alikes: front.sound_alikes,
    }
  })
}

fn show_page(_: Anyone, number: Int, slug: Slug) -> SpokenPage { published_page(number, slug) }

fn speak_page(_: Anyone, number: Int, slug: Slug) -> Response {
  http.text(200, published_page(number, slug).script())
}

fn published_page(number: Int, slug: Slug) -> SpokenPage {
  error.found(database.state().archive.pages.get((number, slug)))
}

data BrokenList is Json { examples: List<BrokenExample>, next: Text? }

fn list_broken(_: Anyone, request: Request, number: Int, cursor: Cursor) -> BrokenList {
  database.read(request, state => {
    if not state.archive.editions.has(number) { fail error.not_found() }
    page = state.archive.broken.all().under(number).page(cursor.from, 100, (_, broken) => broken)
    BrokenList { examples: page.items, next: page.next }
  })
}
