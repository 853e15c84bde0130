// Checks a whole draft, and decides whether it can be released.
import ./draft { Draft }
import ./explanation { Verdict }
import ./language { Code, Language }
import ./manual { Example, Mark }
import ./speech { Speech }

// What the draft's language makes of one piece of code.
pub data Check { verdict: Verdict, speech: Speech }

fn check_code(language: Language, code: Code) -> Check {
  Check { verdict: explanation.verdict_of(language.parse(code)), speech: language.speak(code) }
}

pub table agrees(marked: Mark, verdict: Verdict) -> Bool {
  :valid   | :one_parse => true
  :invalid | :no_parse  => true
  _        | _          => false
}

pub type Review {
  pub readonly draft: Draft,
  pub readonly checks: Map<Text, Check>,  // by code
}

pub fn Review.new(take draft: Draft) -> Review {
  language = draft.language()
  var checks = Map<Text, Check>()
  for example in draft.examples() {
    if not checks.has(example.code) { checks[example.code] = check_code(language, example.code) }
  }

  Review { draft, checks }
}

pub fn Review.check_of(self, example: Example) -> read Check {
  @checks.get(example.code) else panic("every example of the draft was checked")
}

pub fn Review.is_as_marked(self, example: Example) -> Bool {
  agrees(example.marked, @check_of(example).verdict)
}

pub fn Review.is_releasable(self) -> Bool {
  @draft.undefined_rules().is_empty()
    and @draft.examples()
      .all(example => @is_as_marked(example) and @check_of(example).speech.unnamed.is_empty())
}
