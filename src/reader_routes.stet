// The routes by which anyone reads editions.
import error
import format
import json { Json }
import system
import server/http { Anyone, Request, Response }
import server/saved_state
import server/verbs { Verbs }
import ./changes { Change, Counts }
import ./edition { AllowedClash, BrokenExample, ListedEdition, SpokenPage }
import ./grammar { ShownGrammar }
import ./hearing { HeardPage, WantedNames, hear }
import ./manual { Heading, Slug }
import ./naming { SpokenNames }
import ./plain_text
import ./route_limits { Cursor, max_listed }
import ./state { read_archive }

pub fn add_routes(edit router: http.Router<Text>) {
  // They're given only the archive, so no reply can depend on the draft.
  claim never uses saved_state.Store except [read_archive]

  router.read("GET /editions", list_editions)
  router.read("GET /editions/:number/no-longer-parse", list_broken)

  // A slow machine may need over the usual 250 ms for the largest grammar, or the longest changes.
  router.with(http.Options { cpu: 2s }, group => {
    group.read("GET /editions/:number", show_edition)
    group.read("GET /editions/:number/changes", list_changes)
    group.read("GET /editions/:number/changes/spoken", speak_changes)
  })

  // With the latest names, a page speaks its whole edition, which can take a fast machine a second.
  router.with(http.Options { cpu: 10s }, group => {
    group.read("GET /editions/:number/pages/:slug", show_page)
    group.read("GET /editions/:number/pages/:slug/spoken", speak_page)
  })
}

data EditionList is Json { editions: List<ListedEdition>, next: Text? }

fn list_editions(_: Anyone, request: Request, cursor: Cursor) -> EditionList {
  read_archive(request, archive => {
    page = archive.editions.all().reversed().page(cursor.from, max_listed, (number, edition) => {
      ListedEdition { number, revision: edition.revision, released_at: edition.released_at }
    })

    EditionList { editions: page.items, next: page.next }
  })
}

data ShownEdition is Json {
  number: Int,
  released_at: Moment,
  grammar: ShownGrammar,
  spoken_names: SpokenNames,
  pages: List<Heading>,
  sound_alikes: List<AllowedClash>,
}

fn show_edition(_: Anyone, request: Request, number: Int) -> ShownEdition {
  read_archive(request, archive => {
    edition = error.found(archive.editions.get(number))
    shown = archive.front_matter.read(number, front => ShownEdition {
      number,
      released_at: edition.released_at,
      grammar: grammar.shown(front.rules),
      spoken_names: front.names,
      pages: front.contents,
      sound_alikes: front.sound_alikes,
    })

    shown else panic("an edition has front matter")
  })
}

// An empty `names` is refused, like any other that isn't `latest`.
data Listening { names: WantedNames? }
Listening is http.Query { null_is_none = false }

// `names` is the edition whose names the page is spoken by, if the latest were asked for.
data ShownPage is Json { page: format.Flat<SpokenPage>, names: Int? }

fn ShownPage.new(take heard: HeardPage) -> ShownPage {
  claim result.page.value == (old heard).page
  claim match (old heard).hearing {
    :as_released => result.names is none
    :by_latest_names(number) | :kept_from_clash(number) => result.names == number
  }

  ShownPage { names: heard.hearing.edition(), page: format.Flat(take heard.page) }
}

fn show_page(_: Anyone, request: Request, number: Int, slug: Slug, how: Listening) -> ShownPage {
  ShownPage(read_archive(request, archive => error.found(hear(archive, number, slug, how.names))))
}

fn speak_page(_: Anyone, request: Request, number: Int, slug: Slug, how: Listening) -> Response {
  heard = read_archive(request, archive => error.found(hear(archive, number, slug, how.names)))
  http.text(200, plain_text.of_page(heard))
}

data BrokenList is Json { examples: List<BrokenExample>, next: Text? }

fn list_broken(_: Anyone, request: Request, number: Int, cursor: Cursor) -> BrokenList {
  read_archive(request, archive => {
    if not archive.editions.has(number) { fail error.not_found() }
    page = archive.broken.all().under(number).page(cursor.from, max_listed, (_, broken) => broken)
    BrokenList { examples: page.items, next: page.next }
  })
}

data ChangeList is Json { warning: Text?, counts: Counts, changes: List<Change>, next: Text? }

fn list_changes(_: Anyone, request: Request, number: Int, cursor: Cursor) -> ChangeList {
  read_archive(request, archive => {
    summary = error.found(archive.summaries.get(number))
    page = archive.changes.all()
      .under(number)
      .page(cursor.from, max_listed, (_, change) => change, max_bytes: system.no_limit)
    ChangeList {
      warning: summary.warning,
      counts: summary.counts,
      changes: page.items,
      next: page.next,
    }
  })
}

fn speak_changes(_: Anyone, request: Request, number: Int) -> Response {
  text = read_archive(request, archive => {
    summary = error.found(archive.summaries.get(number))
    first = archive.changes.all().under(number).limit(max_listed).values()
    plain_text.of_changes(
      number,
      summary.warning,
      first,
      total: archive.changes.count_under(number),
    )
  })

  http.text(200, text)
}
