// Turns a draft that passed its review into an edition.
import ./changes { Change }
import ./comparison { History, lists_broken, lists_changes }
import ./draft { Draft }
import ./edition {
  AllowedClash, BrokenExample, FrontMatter, SpokenBlock, SpokenExample, SpokenPage,
}
import ./language { Language }
import ./manual { Block, Heading, Page }
import ./review { Review, is_ready, sample_of }

// Only `prepare` makes one, and the store publishes nothing else.
pub type Release {
  pub readonly revision: Int,
  pub readonly front: FrontMatter,
  pub readonly pages: Map<Text, SpokenPage>,  // by slug
  pub readonly broken: List<BrokenExample>,
  pub readonly changes: List<Change>,
}

// Returns none if the release is held.
pub fn prepare(review: Review, history: History) -> Release? {
  // No release is held without cause.
  claim if is_ready(review.draft) { result is not none }

  // The edition is the draft, and nothing else.
  claim if result is some(release) {
    release.revision == review.draft.revision
      and identical(release.front.rules, review.draft.rules)
      and identical(release.front.names, review.draft.names)
      and every slug, _ in review.draft.pages { release.pages.has(slug) }
  }

  claim if result is some(release) {
    every slug, spoken in release.pages {
      review.draft.pages.get(slug) is some(page) and is_spoken_page(review, page, spoken)
    }
  }

  // Under the edition's own grammar, a valid example has exactly one parse and an invalid one has
  // none. Each has all of its spoken form, by the edition's own names.
  claim if result is some(release) {
    review.draft.language().is_made_of(release.front.rules, release.front.names)
  }

  claim if result is some(release) {
    every _, page in release.pages {
      every block in page.blocks {
        if block is :example(example) { is_true_to(review.draft.language(), example) }
      }
    }
  }

  // Two examples that sound alike have one structure, or one exception has them both.
  claim if result is some(release) {
    every _, page_a in release.pages {
      every _, page_b in release.pages {
        every block_a in page_a.blocks {
          every block_b in page_b.blocks {
            if block_a is :example(a) and block_b is :example(b) { may_coexist(review.draft, a, b) }
          }
        }
      }
    }
  }

  claim if result is some(release) {
    lists_broken(review.draft.language(), history.examples, release.broken)
  }

  claim if result is some(release) { lists_changes(review.draft, history, release.changes) }

  if not review.is_releasable() { return none }

  draft = review.draft
  pages = spoken_pages(review)
  front = FrontMatter {
    rules: draft.rules,
    names: draft.names,
    contents: draft.pages.map((slug, page) => Heading { slug, title: page.title }),
    sound_alikes: allowed_clashes(review),
  }

  compared = comparison.compare(draft, history)
  Release {
    revision: draft.revision,
    front,
    pages,
    broken: take compared.broken,
    changes: take compared.changes,
  }
}

fn spoken_pages(review: Review) -> Map<Text, SpokenPage> {
  claim every slug, _ in review.draft.pages { result.has(slug) }
  claim every slug, spoken in result {
    review.draft.pages.get(slug) is some(page) and is_spoken_page(review, page, spoken)
  }

  var pages = Map<Text, SpokenPage>()
  for slug, page in review.draft.pages { pages[slug] = spoken_page(review, page) }
  pages
}

fn spoken_page(review: Review, page: Page) -> SpokenPage {
  claim is_spoken_page(review, page, result)

  SpokenPage { title: page.title, blocks: page.blocks.map(block => spoken_block(review, block)) }
}

fn spoken_block(review: Review, block: Block) -> SpokenBlock {
  match block {
    :prose(prose) => :prose(prose)
    :example(example) => :example(SpokenExample {
      code: example.code,
      marked: example.marked,
      spoken: review.check_of(example).speech.spoken,
    })
  }
}

fn allowed_clashes(review: Review) -> List<AllowedClash> {
  review.clashes().map(clash => {
    exception =
      review.draft.exception_for(clash) else panic("a releasable draft's clashes are allowed")
    AllowedClash { spoken: clash.spoken, examples: clash.codes(), reason: exception.reason }
  })
}

// The terms that the claims above are stated in.

spec fn is_true_to(language: Language, example: SpokenExample) -> Bool {
  speech = language.speak(example.code)
  example.spoken == speech.spoken
    and speech.unnamed.is_empty()
    and language.has_symbols(example.spoken, example.code)
    and match example.marked {
      :valid =>
        language.has_one_parse(example.code) and language.parse(example.code) is :one_parse(_)
      :invalid =>
        language.has_no_parse(example.code) and language.parse(example.code) is :no_parse(_)
    }
}

spec fn may_coexist(draft: Draft, a: SpokenExample, b: SpokenExample) -> Bool {
  (first, second) = (sample_of(draft.language(), a.code), sample_of(draft.language(), b.code))
  a.spoken != b.spoken or first.structure == second.structure or any exception in draft.exceptions {
    exception.clash.samples.has(first) and exception.clash.samples.has(second)
  }
}

spec fn is_spoken_page(review: Review, page: Page, spoken: SpokenPage) -> Bool {
  spoken.title == page.title
    and spoken.blocks.size == page.blocks.size
    and every i, block in spoken.blocks {
      match block {
        :prose(prose) => page.blocks[i] == :prose(prose)
        :example(example) => page.blocks[i] is :example(written)
          and written.code == example.code
          and written.marked == example.marked
          and review.checks.get(example.code) is some(check)
          and example.spoken == check.speech.spoken
      }
    }
}
