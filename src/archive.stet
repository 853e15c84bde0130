// The released editions, numbered from 1. Only this module can edit them.
import server/saved_state { Tx }
import server/store
import ./changes { Change, Counts, Summary, Warning, needs_warning }
import ./comparison { History }
import ./edition { BrokenExample, Edition, FrontMatter, OlderExample, SpokenExample, SpokenPage }
import ./manual { Example }
import ./release { Release }

pub type Archive {
  pub readonly editions: store.Table<Int, Edition> = store.Table(),
  pub readonly front_matter: store.Table<Int, FrontMatter> = store.Table(),
  pub readonly pages: store.Table<(Int, Text), SpokenPage> = store.Table(),  // by edition and slug
  // by edition, in order
  pub readonly broken: store.Table<(Int, Int), BrokenExample> = store.Table(),
  // by edition, in order
  pub readonly changes: store.Table<(Int, Int), Change> = store.Table(),
  // An edition from before changes were listed has none.
  pub readonly summaries: store.Table<Int, Summary> = store.Table(),

  // Every example that was ever published as valid, by its code.
  once_valid: store.Table<Text, OlderExample> = store.Table(),
}

pub Archive is store.Tables { may edit }

pub fn Archive.new() -> Archive { Archive {} }

pub fn Archive.latest(self) -> Int { @editions.size() }

pub fn Archive.has_released(self, revision: Int) -> Bool {
  @editions.get(@latest())?.revision == revision
}

// The examples on all of an edition's pages.
pub fn Archive.examples_in(self, number: Int) -> List<Example> {
  claim every slug: Text {
    if @pages.row((number, slug)) is some(page) {
      every example in page.examples() { result.has(example) }
    }
  }

  claim every example in result {
    any slug: Text {
      @pages.row((number, slug)) is some(page) and page.examples().has(example)
    }
  }

  keys = @pages.all().under(number).keys()
  prove every slug: Text {
    if @pages.row((number, slug)) is not none { keys.has((number, slug)) }
  }

  prove every key in keys { key.0 == number and @pages.row((number, key.1)) is not none }
  keys.flat_map(key => @pages.read(key, page => page.examples()) else panic("a key has a row"))
}

// These come newest first, since a reader is likeliest to have met those.
pub fn Archive.older_examples(self) -> List<OlderExample> {
  claim every code: Text {
    if @once_valid.row(code) is some(example) { result.has(example) }
  }

  claim every example in result {
    any code: Text { @once_valid.row(code) == example }
  }

  @once_valid.all().values().sorted_by(example => (-example.edition, example.page[..]))
}

pub fn Archive.history(self) -> History {
  History { examples: @older_examples(), editions: copy @front_matter }
}

// Returns the new edition's number.
pub fn Archive.publish(edit self, release: Release, warning: Warning?, tx: Tx) -> Int {
  proved require (warning is not none) == needs_warning(release.changes)

  claim @front_matter.row(result) is some(front) and identical(front, release.front)
  claim every slug, page in release.pages { @pages.row((result, slug)) == page }
  claim every index, broken in release.broken { @broken.row((result, index)) == broken }
  claim every index, change in release.changes { @changes.row((result, index)) == change }
  claim @summaries.row(result) == Summary { counts: Counts(release.changes), warning }

  // The edition gets no other rows.
  claim every slug: Text {
    release.pages.has(slug) or @pages.row((result, slug)) == (old @pages).row((result, slug))
  }

  claim every index: Int {
    0 <= index < release.broken.size
      or @broken.row((result, index)) == (old @broken).row((result, index))
  }

  claim every index: Int {
    0 <= index < release.changes.size
      or @changes.row((result, index)) == (old @changes).row((result, index))
  }

  // Each valid example is remembered as it is in this edition, and no other is added or lost.
  claim every code: Text {
    if any _, page in release.pages { page.has_valid(code) } {
      @remembers(code, release, result)
    } else {
      @once_valid.row(code) == (old @once_valid).row(code)
    }
  }

  number = @latest() + 1
  @editions.insert(number, Edition {
    revision: release.revision,
    released_at: tx.now,
    released_by: tx.user_id,
  })

  @front_matter.insert(number, release.front)
  for index, broken in release.broken { @broken.insert((number, index), broken) }
  for index, change in release.changes { @changes.insert((number, index), change) }
  @summaries.insert(number, Summary { counts: Counts(release.changes), warning })
  for slug, page in release.pages {
    invariant every code: Text {
      if any done, each in release.pages { not _rest.has(done) and each.has_valid(code) } {
        @remembers(code, release, number)
      } else {
        @once_valid.row(code) == (old @once_valid).row(code)
      }
    }

    @pages.insert((number, slug), page)
    @remember(page, number, slug)
  }

  number
}

pub spec fn Archive.remembers(self, code: Str, release: Release, number: Int) -> Bool {
  @once_valid.row(code) is some(older)
    and older.code == code
    and older.edition == number
    and release.pages.get(older.page) is some(page)
    and page.shows(older)
}

fn Archive.remember(edit self, page: SpokenPage, number: Int, slug: Str) {
  claim every code: Text {
    if page.has_valid(code) {
      @once_valid.row(code) is some(older)
        and older.code == code
        and older.edition == number
        and older.page == slug
        and page.shows(older)
    } else {
      @once_valid.row(code) == (old @once_valid).row(code)
    }
  }

  for block in page.blocks {
    if block is :example(SpokenExample { code, marked: :valid, spoken }) {
      @once_valid.put(code, OlderExample { code, spoken, edition: number, page: slug })
    }
  }
}

// Whether every edition in `before` is still here, with nothing changed, removed or added to it.
pub fn Archive.keeps_editions_of(self, before: Archive) -> Bool {
  // A new table won't compile until it's listed here.
  Archive { editions, front_matter, pages, broken, changes, summaries, once_valid: _ } = self
  released = before.editions
  editions.all_changes(before.editions, (number, _, _) => not released.has(number))
    and front_matter.all_changes(before.front_matter, (number, _, _) => not released.has(number))
    and pages.all_changes(before.pages, ((number, _), _, _) => not released.has(number))
    and broken.all_changes(before.broken, ((number, _), _, _) => not released.has(number))
    and changes.all_changes(before.changes, ((number, _), _, _) => not released.has(number))
    and summaries.all_changes(before.summaries, (number, _, _) => not released.has(number))
}

// Whether each older example in `before` is still here, and any that's new or changed is from a new
// edition.
pub fn Archive.keeps_older_examples_of(self, before: Archive) -> Bool {
  @once_valid.all_changes(before.once_valid, (_, _, now) => {
    now is some(example)
      and @editions.has(example.edition)
      and not before.editions.has(example.edition)
  })
}
