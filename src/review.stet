// Checks a whole draft, and decides whether it can be released.
import ./clashes { Clash, Sample }
import ./draft { Draft }
import ./explanation { Verdict }
import ./language { Code, Language }
import ./manual { Example, Mark }
import ./speech { Speech }
import ./grammar

// What the draft's language makes of one piece of code.
pub data Check { verdict: Verdict, speech: Speech, structure: Text? }

fn check_code(language: Language, code: Code) -> Check {
  claim is_check_of(language, code, result)

  outcome = language.parse(code)
  Check {
    verdict: explanation.verdict_of(outcome),
    speech: language.speak(code),
    structure: if outcome is :one_parse(reading) { language.structure(reading) } else { none },
  }
}

pub table agrees(marked: Mark, verdict: Verdict) -> Bool {
  :valid   | :one_parse => true
  :invalid | :no_parse  => true
  _        | _          => false
}

pub type Review {
  pub readonly draft: Draft,
  pub readonly checks: Map<Code, Check>,  // by code
}
  claim every code, check in @checks { is_check_of(@draft.language(), code, check) }
  claim every example in @draft.examples() { @checks.has(example.code) }
  claim every code, _ in @checks {
    any example in @draft.examples() { example.code == code }
  }
  claim @draft.language().is_made_of(@draft.rules, @draft.names)

// What a Check has to say, in terms of the language alone.
pub spec fn is_check_of(language: Language, code: Code, check: Check) -> Bool {
  is_spoken = not check.speech.unnamed.is_empty() or language.has_symbols(check.speech.spoken, code)
  check.speech == language.speak(code) and is_spoken and match language.parse(code) {
    :no_parse(_) =>
      language.has_no_parse(code) and check.verdict is :no_parse and check.structure is none
    :one_parse(reading) => language.has_one_parse(code)
      and check.verdict is :one_parse
      and check.structure == language.structure(reading)
    :ambiguous(_, _) => check.verdict is :ambiguous
    :too_complex => check.verdict is :too_complex
  }
}

pub fn Review.new(take draft: Draft) -> Review {
  claim identical(result.draft, old draft)

  language = draft.language()
  var checks = Map<Code, Check>()
  for example in draft.examples() {
    if not checks.has(example.code) { checks[example.code] = check_code(language, example.code) }
  }

  Review { draft, checks }
}

pub fn Review.check_of(self, example: Example) -> read Check {
  @checks.get(example.code) else panic("every example of the draft was checked")
}

pub fn Review.is_as_marked(self, example: Example) -> Bool {
  agrees(example.marked, @check_of(example).verdict)
}

// An example that's ambiguous or too complex holds the release anyway, and has no one structure to
// compare.
fn Check.is_decided(self) -> Bool { @verdict is :one_parse | :no_parse }

pub fn Check.sample(self, code: Code) -> Sample {
  Sample { code, spoken: @speech.spoken, structure: @structure }
}

pub spec fn is_clashing(a: Check, b: Check) -> Bool {
  a.is_decided()
    and b.is_decided()
    and a.speech.spoken == b.speech.spoken
    and a.structure != b.structure
}

pub fn Review.clashes(self) -> List<Clash> {
  claim every a, first in @checks {
    every b, second in @checks {
      if is_clashing(first, second) {
        any clash in result {
          clash.samples.has(first.sample(a)) and clash.samples.has(second.sample(b))
        }
      }
    }
  }

  claim every clash in result { @has_clash(clash) }

  var samples = List<Sample>()
  for code, check in @checks {
    invariant every sample in samples { @has_sample(sample) }
    invariant every done, each in @checks {
      _rest.has(done) or not each.is_decided() or samples.has(each.sample(done))
    }

    if check.is_decided() { samples.push(check.sample(code)) }
  }

  clashes.find(samples)
}

pub spec fn Review.has_clash(self, clash: Clash) -> Bool {
  clash.is_real() and every sample in clash.samples { @has_sample(sample) }
}

pub spec fn Review.has_sample(self, sample: Sample) -> Bool {
  @checks.get(sample.code) is some(check) and sample == check.sample(sample.code)
}

// What a draft needs to be released, in terms of its language alone.
pub spec fn is_ready(draft: Draft) -> Bool {
  (language, examples) = (draft.language(), draft.examples())
  grammar.defines_its_rules(draft.rules)
    and (every example in examples { passes(language, example) })
    and every a in examples {
      every b in examples {
        (first, second) = (sample_of(language, a.code), sample_of(language, b.code))
        first.spoken != second.spoken
          or first.structure == second.structure
          or is_allowed(draft, first.spoken)
      }
    }
}

pub spec fn passes(language: Language, example: Example) -> Bool {
  language.speak(example.code).unnamed.is_empty() and match example.marked {
    :valid => language.parse(example.code) is :one_parse(_)
    :invalid => language.parse(example.code) is :no_parse(_)
  }
}

// One exception has every example that's spoken this way.
pub spec fn is_allowed(draft: Draft, spoken: Str) -> Bool {
  any exception in draft.exceptions {
    every example in draft.examples() {
      sample = sample_of(draft.language(), example.code)
      sample.spoken != spoken or exception.clash.samples.has(sample)
    }
  }
}

pub spec fn sample_of(language: Language, code: Code) -> Sample {
  Sample {
    code,
    spoken: language.speak(code).spoken,
    structure: if language.parse(code) is :one_parse(reading) {
      language.structure(reading)
    } else {
      none
    },
  }
}

pub fn Review.is_releasable(self) -> Bool {
  claim if is_ready(@draft) { result }
  claim if result { grammar.defines_its_rules(@draft.rules) }
  claim if result {
    every _, page in @draft.pages {
      every block in page.blocks {
        if block is :example(example) {
          @checks.get(example.code) is some(check)
            and agrees(example.marked, check.verdict)
            and check.speech.unnamed.is_empty()
        }
      }
    }
  }

  claim if result {
    every a, first in @checks {
      every b, second in @checks {
        if is_clashing(first, second) {
          any exception in @draft.exceptions {
            exception.clash.samples.has(first.sample(a))
              and exception.clash.samples.has(second.sample(b))
          }
        }
      }
    }
  }

  @draft.undefined_rules().is_empty()
    and @do_examples_pass()
    and @clashes().all(clash => @allows(clash))
}

fn Review.do_examples_pass(self) -> Bool {
  claim result == every example in @draft.examples() { passes(@draft.language(), example) }

  @draft.examples()
    .all(example => @is_as_marked(example) and @check_of(example).speech.unnamed.is_empty())
}

fn Review.allows(self, clash: Clash) -> Bool {
  claim if result {
    any exception in @draft.exceptions {
      every sample in clash.samples { exception.clash.samples.has(sample) }
    }
  }

  claim if @has_clash(clash) and is_ready(@draft) { result } by {
    prove every sample in clash.samples {
      any example in @draft.examples() { sample == sample_of(@draft.language(), example.code) }
    }

    prove is_allowed(@draft, clash.spoken)
  }

  @draft.exception_for(clash) is not none
}
