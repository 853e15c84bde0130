// Turns a draft that passed its review into an edition.
import ./edition { FrontMatter, SoundAlike, SpokenBlock, SpokenExample, SpokenPage }
import ./manual { Block, Heading, Page }
import ./review { Review }

// Only `prepare` makes one, and the store publishes nothing else.
pub type Release {
  pub readonly revision: Int,
  pub readonly front: FrontMatter,
  pub readonly pages: Map<Text, SpokenPage>,  // by slug
}

// Returns none if the release is held.
pub fn prepare(review: Review) -> Release? {
  if not review.is_releasable() { return none }

  draft = review.draft
  var pages = Map<Text, SpokenPage>()
  for slug, page in draft.pages { pages[slug] = spoken_page(review, page) }

  front = FrontMatter {
    rules: draft.rules,
    names: draft.names,
    contents: draft.pages.map((slug, page) => Heading { slug, title: page.title }),
    sound_alikes: sound_alikes(review),
  }

  Release { revision: draft.revision, front, pages }
}

fn spoken_page(review: Review, page: Page) -> SpokenPage {
  SpokenPage { title: page.title, blocks: page.blocks.map(block => spoken_block(review, block)) }
}

fn spoken_block(review: Review, block: Block) -> SpokenBlock {
  match block {
    :prose(prose) => :prose(prose)
    :example(example) => :example(SpokenExample {
      code: example.code,
      marked: example.marked,
      spoken: review.check_of(example).speech.spoken,
    })
  }
}

fn sound_alikes(review: Review) -> List<SoundAlike> {
  review.clashes().map(clash => {
    exception =
      review.draft.exception_for(clash) else panic("a releasable draft's clashes are excused")
    SoundAlike { spoken: clash.spoken, examples: clash.codes(), reason: exception.reason }
  })
}
