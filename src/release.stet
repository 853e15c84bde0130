// Turns a draft that passed its review into an edition.
import ./edition {
  BrokenExample, FrontMatter, OlderExample, SoundAlike, SpokenBlock, SpokenExample, SpokenPage,
}
import ./explanation
import ./language { Language }
import ./manual { Block, Heading, Page }
import ./review { Review }

// Only `prepare` makes one, and the store publishes nothing else.
pub type Release {
  pub readonly revision: Int,
  pub readonly front: FrontMatter,
  pub readonly pages: Map<Text, SpokenPage>,  // by slug
  pub readonly broken: List<BrokenExample>,
}

// Returns none if the release is held.
pub fn prepare(review: Review, older: [OlderExample]) -> Release? {
  if not review.is_releasable() { return none }

  draft = review.draft
  var pages = Map<Text, SpokenPage>()
  for slug, page in draft.pages { pages[slug] = spoken_page(review, page) }

  front = FrontMatter {
    rules: draft.rules,
    names: draft.names,
    contents: draft.pages.map((slug, page) => Heading { slug, title: page.title }),
    sound_alikes: sound_alikes(review),
  }

  Release {
    revision: draft.revision,
    front,
    pages,
    broken: broken_examples(draft.language(), older),
  }
}

fn broken_examples(language: Language, older: [OlderExample]) -> List<BrokenExample> {
  var broken = List<BrokenExample>()
  for example in older {
    verdict = explanation.verdict_of(language.parse(example.code))
    if verdict is :no_parse | :too_complex { broken.push(BrokenExample { example, verdict }) }
  }

  broken
}

fn spoken_page(review: Review, page: Page) -> SpokenPage {
  SpokenPage { title: page.title, blocks: page.blocks.map(block => spoken_block(review, block)) }
}

fn spoken_block(review: Review, block: Block) -> SpokenBlock {
  match block {
    :prose(prose) => :prose(prose)
    :example(example) => :example(SpokenExample {
      code: example.code,
      marked: example.marked,
      spoken: review.check_of(example).speech.spoken,
    })
  }
}

fn sound_alikes(review: Review) -> List<SoundAlike> {
  review.clashes().map(clash => {
    exception =
      review.draft.exception_for(clash) else panic("a releasable draft's clashes are excused")
    SoundAlike { spoken: clash.spoken, examples: clash.codes(), reason: exception.reason }
  })
}
