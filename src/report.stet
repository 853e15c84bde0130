// A review, as it's told to contributors.
import json { Json }
import ./explanation { Explanation, Verdict }
import ./language { Language }
import ./manual { Example, Mark }
import ./review { Review }

pub data Report is Json {
  revision: Int,
  releasable: Bool,
  undefined_rules: List<Text>,
  unnamed_symbols: List<Text>,
  not_as_marked: List<Finding>,
}

// `number` counts the examples on the page, from 1.
pub data Finding {
  page: Text,
  number: Int,
  code: Text,
  marked: Mark,
  verdict: Verdict,
  explanation: Explanation?,
}

// Readings can be far longer than their code, so a report stops explaining after this much.
const max_explained_bytes = 1_000_000

pub fn Report.new(review: Review) -> Report {
  var reporter = Reporter { language: review.draft.language() }
  var unnamed = Set<Text>(), not_as_marked = List<Finding>()
  for slug, page in review.draft.pages {
    for index, example in page.examples() {
      unnamed.extend(review.check_of(example).speech.unnamed)
      if not review.is_as_marked(example) {
        not_as_marked.push(reporter.finding(review, slug, index, example))
      }
    }
  }

  Report {
    revision: review.draft.revision,
    releasable: review.is_releasable(),
    undefined_rules: review.draft.undefined_rules(),
    unnamed_symbols: unnamed.keys(),
    not_as_marked,
  }
}

type Reporter { language: Language, explained_bytes: Int = 0 }

fn Reporter.finding(edit self, review: Review, slug: Str, index: Int, example: Example) -> Finding {
  verdict = review.check_of(example).verdict
  var explained: Explanation? = none
  if verdict is not :too_complex and @explained_bytes < max_explained_bytes {
    found = explanation.explain(@language, example.code)
    @explained_bytes += json.encode(found).size
    explained = found
  }

  Finding {
    page: slug,
    number: index + 1,
    code: example.code,
    marked: example.marked,
    verdict,
    explanation: explained,
  }
}
