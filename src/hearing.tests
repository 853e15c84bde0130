import random
import ./draft { Draft }
import ./drawn { one_of }
import ./grammar { Grammar }
import ./language { Code, Language }
import ./manual { Block, Page, Slug }
import ./naming { SpokenNames }
import ./review { Review }
import ./samples { exception_for, invalid, publish, valid }

const slugs: [Slug] = ["a", "b"]

// A symbol is often silent, or sounds like another.
fn any_names(edit rng: random.Rng) -> SpokenNames {
  var names = SpokenNames()
  for i, symbol in ["+", "(", ")", `"`, "1", "A", "plus"] {
    names[symbol] = one_of(edit rng, ["", "a", "plus", "word {i}", "word {i}"])
  }

  names
}

// Each of its clashes is allowed.
fn any_releasable_draft(edit rng: random.Rng, rules: Grammar) -> Draft {
  var draft = Draft { rules, names: any_names(edit rng), pages: Map() }
  language = draft.language()
  for slug in slugs {
    var blocks = List<Block>()
    for _ in 0..4 {
      code: Code = drawn.any_tokens(edit rng, rules).join(" ")
      match language.parse(code) {
        :one_parse(_) => blocks.push(valid(code))
        :no_parse(_) => blocks.push(invalid(code))
        :ambiguous(_, _) | :too_complex => {}
      }
    }

    draft.pages[slug] = Page { title: "A page", blocks }
  }

  draft.exceptions = Review(draft).clashes().map(exception_for)
  draft
}

// This goes by a release's own review, which parses each example and compares their trees.
fn has_new_clash(released: Draft, renamed: Review) -> Bool {
  allowed = released.exceptions.map(exception => exception.clash.codes())
  renamed.clashes().any(clash => clash.samples.any(a => clash.samples.any(b => {
    a.structure != b.structure and not allowed.any(codes => codes.has(a.code) and codes.has(b.code))
  })))
}

test "a drawn edition is heard by the latest names, unless a review finds a new clash" {
  set_time_limit(120s)
  var rng = random.new(1), kept = 0, allowed = 0
  for _ in 0..2_000 {
    first = any_releasable_draft(edit rng, drawn.any_grammar(edit rng))
    names = any_names(edit rng)
    var archive = Archive()
    publish(edit archive, first)
    publish(edit archive, Draft { rules: first.rules, names, pages: Map() })

    renamed = Review(Draft { ..first, names })
    is_kept = has_new_clash(first, renamed)
    expected = if is_kept { Review(first) } else { copy renamed }
    for slug in slugs {
      heard = hear(archive, 1, slug, :latest) else panic("no such page")
      expect heard.hearing == if is_kept { :kept_from_clash(1) } else { :by_latest_names(2) }
      for block in heard.page.blocks {
        :example(example) = block else continue
        expect example.spoken == expected.checks[example.code].speech.spoken
      }
    }

    if is_kept { kept += 1 } else if not renamed.clashes().is_empty() { allowed += 1 }
  }

  expect 200 < kept < 800 and allowed > 30  // Each kind of edition was really tried.
}
