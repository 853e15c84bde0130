// Decides whose spoken names a listener hears a released page by.
import ./archive { Archive }
import ./edition { SpokenPage }
import ./respeaking { Respeaker, is_same_writing }

pub type WantedNames = latest

// The three ways that a page is heard. Each number is that of the edition whose names are used.
pub type Hearing =
  | as_released  // The listener asked for no other names.
  | by_latest_names(edition: Int)
  | kept_from_clash(edition: Int)  // The latest names would make a clash, so it's as released.

// Returns none if the listener asked for no other names.
pub fn Hearing.edition(self) -> Int? {
  match self {
    :as_released => none
    :by_latest_names(number) | :kept_from_clash(number) => number
  }
}

pub data HeardPage { page: SpokenPage, hearing: Hearing }

// Returns none if edition `number` has no such page.
pub fn hear(archive: Archive, number: Int, slug: Str, wanted: WantedNames?) -> HeardPage? {
  claim (result is none) == (archive.pages.row((number, slug)) is none)
  claim if result is some(heard) and wanted is none {
    heard.hearing is :as_released and archive.pages.row((number, slug)) == heard.page
  }

  claim if result is some(heard) and wanted is not none {
    archive.pages.row((number, slug)) is some(released)
      and archive.front_matter.row(number) is some(own)
      and archive.front_matter.row(archive.latest()) is some(newest)
      and if Respeaker(own, newest.voice()).makes_clash(archive.examples_in(number)) {
        heard.hearing == :kept_from_clash(number) and heard.page == released
      } else {
        heard.hearing == :by_latest_names(archive.latest())
          and is_same_writing(released, heard.page)
          and Respeaker(own, newest.voice()).speaks(heard.page)
      }
  }

  page = try archive.pages.get((number, slug))
  if wanted is none { return HeardPage { page, hearing: :as_released } }

  latest = archive.front_matter.read(archive.latest(), front => front.voice())
    else panic("an edition has front matter")
  respeaker = archive.front_matter.read(number, own => Respeaker(own, latest))
    else panic("an edition has front matter")
  if respeaker.makes_clash(archive.examples_in(number)) {
    return HeardPage { page, hearing: :kept_from_clash(number) }
  }

  HeardPage { page: respeaker.respeak(page), hearing: :by_latest_names(archive.latest()) }
}
