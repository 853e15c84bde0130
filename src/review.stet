// Checks a whole draft, and decides whether it can be released.
import ./clashes { Clash, Sample }
import ./draft { Draft }
import ./explanation { Verdict }
import ./language { Code, Language }
import ./manual { Example, Mark }
import ./speech { Speech }

// What the draft's language makes of one piece of code.
pub data Check { verdict: Verdict, speech: Speech, structure: Text? }

fn check_code(language: Language, code: Code) -> Check {
  outcome = language.parse(code)
  Check {
    verdict: explanation.verdict_of(outcome),
    speech: language.speak(code),
    structure: if outcome is :one_parse(reading) { language.structure(reading) } else { none },
  }
}

pub table agrees(marked: Mark, verdict: Verdict) -> Bool {
  :valid   | :one_parse => true
  :invalid | :no_parse  => true
  _        | _          => false
}

pub type Review {
  pub readonly draft: Draft,
  pub readonly checks: Map<Text, Check>,  // by code
}

pub fn Review.new(take draft: Draft) -> Review {
  language = draft.language()
  var checks = Map<Text, Check>()
  for example in draft.examples() {
    if not checks.has(example.code) { checks[example.code] = check_code(language, example.code) }
  }

  Review { draft, checks }
}

pub fn Review.check_of(self, example: Example) -> read Check {
  @checks.get(example.code) else panic("every example of the draft was checked")
}

pub fn Review.is_as_marked(self, example: Example) -> Bool {
  agrees(example.marked, @check_of(example).verdict)
}

// An example that's ambiguous or too complex holds the release anyway, and has no one structure to
// compare.
pub fn Review.clashes(self) -> List<Clash> {
  var samples = List<Sample>()
  for code, check in @checks {
    if check.verdict is :one_parse | :no_parse {
      samples.push(Sample { code, spoken: check.speech.spoken, structure: check.structure })
    }
  }

  clashes.find(samples)
}

pub fn Review.is_releasable(self) -> Bool {
  @draft.undefined_rules().is_empty()
    and @draft.examples()
      .all(example => @is_as_marked(example) and @check_of(example).speech.unnamed.is_empty())
    and @clashes().all(clash => @draft.exception_for(clash) is not none)
}
