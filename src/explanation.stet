// What a contributor is told about one example.
import json { Json }
import ./earley { Outcome }
import ./language { Code, Language }
import ./parses { Reading }

pub type Verdict = no_parse | one_parse | ambiguous | too_complex

pub fn verdict_of(outcome: Outcome) -> Verdict {
  match outcome {
    :no_parse(_) => :no_parse
    :one_parse(_) => :one_parse
    :ambiguous(_, _) => :ambiguous
    :too_complex => :too_complex
  }
}

pub data ShownReading { tree: Text, spoken: Text }

// The first token that no parse could go on with, counted from 1. With no `token`, the example
// ended too soon.
pub data Stuck { position: Int, token: Text? }

pub data Explanation is Json {
  verdict: Verdict,
  spoken: Text,
  unnamed_symbols: List<Text>,
  readings: List<ShownReading>,
  stuck_at: Stuck?,
}

pub fn explain(language: Language, code: Code) -> Explanation {
  outcome = language.parse(code)
  verdict = verdict_of(outcome)
  var readings = List<Reading>(), stuck_at: Stuck? = none
  match take outcome {
    :no_parse(accepted) => stuck_at = Stuck {
      position: accepted + 1,
      token: language.tokens(code).get(accepted)?.text,
    }
    :one_parse(reading) => readings = [reading]
    :ambiguous(first, second) => readings = [first, second]
    :too_complex => {}
  }

  speech = language.speak(code)
  Explanation {
    verdict,
    spoken: speech.spoken,
    unnamed_symbols: speech.unnamed,
    readings: readings.map(reading => ShownReading {
      tree: tree_text(reading),
      spoken: language.speak_reading(reading),
    }),
    stuck_at,
  }
}

// Writes a tree as `(sum (sum a) '+' b)`. Keywords and signs are quoted, as in the grammar.
fn tree_text(reading: Reading) -> Text {
  var text = ""
  for part in reading {
    if not text.is_empty() and part is not :end(_) { text.push(' ') }
    match part {
      :begin(rule) => text.add("({rule}")
      :token(token) => if token.terminal is some(:literal(_)) {
        text.add("'{token.text}'")
      } else {
        text.add(token.text)
      }
      :end(_) => text.push(')')
    }
  }

  text
}
