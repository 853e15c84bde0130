// A review, as it's told to contributors.
import json { Json }
import ./explanation { Explanation, Verdict }
import ./language { Language }
import ./manual { Example, Mark }
import ./review { Review }

pub data Report is Json {
  revision: Int,
  releasable: Bool,
  undefined_rules: List<Text>,
  unnamed_symbols: List<Text>,
  not_as_marked: List<Finding>,
  clashes: List<ShownClash>,
}

// `exception` is the reason that a maintainer gave for allowing it.
pub data ShownClash { id: Text, spoken: Text, examples: List<Finding>, exception: Text? }

// `number` counts the examples on the page, from 1.
pub data Finding {
  page: Text,
  number: Int,
  code: Text,
  marked: Mark,
  verdict: Verdict,
  explanation: Explanation?,
}

// Readings can be far longer than their code, so a report stops explaining after this much.
const max_explained_bytes = 1_000_000

pub fn Report.new(review: Review) -> Report {
  var reporter = Reporter { language: review.draft.language() }
  var unnamed = Set<Text>(), not_as_marked = List<Finding>()
  var places = Map<Text, List<Place>>()  // by code
  for slug, page in review.draft.pages {
    for index, example in page.examples() {
      place = Place { page: slug, number: index + 1, example }
      unnamed.extend(review.check_of(example).speech.unnamed)
      if not review.is_as_marked(example) { not_as_marked.push(reporter.finding(review, place)) }
      places.get_or_insert(example.code, []).push(place)
    }
  }

  var shown_clashes = List<ShownClash>()
  for clash in review.clashes() {
    var examples = List<Finding>()
    for sample in clash.samples {
      for place in places.get(sample.code) else panic("a sample comes from a page") {
        examples.push(reporter.finding(review, place))
      }
    }

    exception = review.draft.exception_for(clash)?.reason
    shown_clashes.push(ShownClash { id: clash.id(), spoken: clash.spoken, examples, exception })
  }

  Report {
    revision: review.draft.revision,
    releasable: review.is_releasable(),
    undefined_rules: review.draft.undefined_rules(),
    unnamed_symbols: unnamed.keys(),
    not_as_marked,
    clashes: shown_clashes,
  }
}

data Place { page: Text, number: Int, example: Example }

type Reporter { language: Language, explained_bytes: Int = 0 }

fn Reporter.finding(edit self, review: Review, place: Place) -> Finding {
  Place { page, number, example } = place
  verdict = review.check_of(example).verdict
  var explained: Explanation? = none
  if verdict is not :too_complex and @explained_bytes < max_explained_bytes {
    found = explanation.explain(@language, example.code)
    @explained_bytes += json.encode(found).size
    explained = found
  }

  Finding {
    page,
    number,
    code: example.code,
    marked: example.marked,
    verdict,
    explanation: explained,
  }
}
