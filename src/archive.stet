// The released editions, numbered from 1. Only this module can edit them.
import server/saved_state { Tx }
import server/store
import ./edition { Edition, FrontMatter, SpokenPage }
import ./release { Release }

pub type Archive {
  pub readonly editions: store.Table<Int, Edition> = store.Table(),
  pub readonly front_matter: store.Table<Int, FrontMatter> = store.Table(),
  pub readonly pages: store.Table<(Int, Text), SpokenPage> = store.Table(),  // by edition and slug
}

pub Archive is store.Tables { may edit }

pub fn Archive.new() -> Archive { Archive {} }

pub fn Archive.latest(self) -> Int { @editions.size() }

pub fn Archive.has_released(self, revision: Int) -> Bool {
  @editions.get(@latest())?.revision == revision
}

// Returns the new edition's number.
pub fn Archive.publish(edit self, release: Release, tx: Tx) -> Int {
  number = @latest() + 1
  @editions.insert(number, Edition {
    revision: release.revision,
    released_at: tx.now,
    released_by: tx.user_id,
  })

  @front_matter.insert(number, release.front)
  for slug, page in release.pages { @pages.insert((number, slug), page) }
  number
}

// Whether every edition in `before` is still here, with nothing changed, removed or added to it.
pub fn Archive.keeps_editions_of(self, before: Archive) -> Bool {
  Archive { editions, front_matter, pages } = self  // A new table won't compile until it's listed.
  editions.all_changes(before.editions, (number, _, _) => not before.editions.has(number))
    and front_matter.all_changes(
      before.front_matter,
      (number, _, _) => not before.editions.has(number),
    )
    and pages.all_changes(before.pages, ((number, _), _, _) => not before.editions.has(number))
}
