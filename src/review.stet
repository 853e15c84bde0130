// Checks a whole draft, and decides whether it can be released.
import ./clashes { Clash, Sample }
import ./draft { Draft }
import ./explanation { Verdict }
import ./language { Code, Language }
import ./manual { Example, Mark }
import ./speech { Speech }

// What the draft's language makes of one piece of code.
pub data Check { verdict: Verdict, speech: Speech, structure: Text? }

fn check_code(language: Language, code: Code) -> Check {
  claim is_check_of(language, code, result)

  outcome = language.parse(code)
  Check {
    verdict: explanation.verdict_of(outcome),
    speech: language.speak(code),
    structure: if outcome is :one_parse(reading) { language.structure(reading) } else { none },
  }
}

pub table agrees(marked: Mark, verdict: Verdict) -> Bool {
  :valid   | :one_parse => true
  :invalid | :no_parse  => true
  _        | _          => false
}

pub type Review {
  pub readonly draft: Draft,
  pub readonly checks: Map<Code, Check>,  // by code
}
  claim every code, check in @checks { is_check_of(@draft.language(), code, check) }
  claim identical(@draft.language().rules(), @draft.rules)

// What a Check has to say, in terms of the language alone.
pub spec fn is_check_of(language: Language, code: Code, check: Check) -> Bool {
  check.speech == language.speak(code) and match language.parse(code) {
    :no_parse(_) =>
      language.has_no_parse(code) and check.verdict is :no_parse and check.structure is none
    :one_parse(reading) => language.has_one_parse(code)
      and check.verdict is :one_parse
      and check.structure == language.structure(reading)
    :ambiguous(_, _) => check.verdict is :ambiguous
    :too_complex => check.verdict is :too_complex
  }
}

pub fn Review.new(take draft: Draft) -> Review {
  claim identical(result.draft, old draft)

  language = draft.language()
  var checks = Map<Code, Check>()
  for example in draft.examples() {
    if not checks.has(example.code) { checks[example.code] = check_code(language, example.code) }
  }

  Review { draft, checks }
}

pub fn Review.check_of(self, example: Example) -> read Check {
  @checks.get(example.code) else panic("every example of the draft was checked")
}

pub fn Review.is_as_marked(self, example: Example) -> Bool {
  agrees(example.marked, @check_of(example).verdict)
}

// An example that's ambiguous or too complex holds the release anyway, and has no one structure to
// compare.
fn Check.is_decided(self) -> Bool { @verdict is :one_parse | :no_parse }

pub fn Check.sample(self, code: Code) -> Sample {
  Sample { code, spoken: @speech.spoken, structure: @structure }
}

pub spec fn is_clashing(a: Check, b: Check) -> Bool {
  a.is_decided()
    and b.is_decided()
    and a.speech.spoken == b.speech.spoken
    and a.structure != b.structure
}

pub fn Review.clashes(self) -> List<Clash> {
  claim every a, first in @checks {
    every b, second in @checks {
      if is_clashing(first, second) {
        any clash in result {
          clash.samples.has(first.sample(a)) and clash.samples.has(second.sample(b))
        }
      }
    }
  }

  var samples = List<Sample>()
  for code, check in @checks {
    invariant every done, each in @checks {
      _rest.has(done) or not each.is_decided() or samples.has(each.sample(done))
    }

    if check.is_decided() { samples.push(check.sample(code)) }
  }

  clashes.find(samples)
}

pub fn Review.is_releasable(self) -> Bool {
  claim if result {
    every _, page in @draft.pages {
      every block in page.blocks {
        if block is :example(example) {
          @checks.get(example.code) is some(check)
            and agrees(example.marked, check.verdict)
            and check.speech.unnamed.is_empty()
        }
      }
    }
  }

  claim if result {
    every a, first in @checks {
      every b, second in @checks {
        if is_clashing(first, second) {
          any exception in @draft.exceptions {
            exception.clash.samples.has(first.sample(a))
              and exception.clash.samples.has(second.sample(b))
          }
        }
      }
    }
  }

  @draft.undefined_rules().is_empty()
    and @draft.examples()
      .all(example => @is_as_marked(example) and @check_of(example).speech.unnamed.is_empty())
    and @clashes().all(clash => @draft.exception_for(clash) is not none)
}
