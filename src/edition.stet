// What readers get. Spoken forms are saved with an edition, so no later change can alter them.
import json { Json }
import ./explanation { Verdict }
import ./grammar { Grammar }
import ./language { Code }
import ./manual { Example, Heading, Mark, Prose }
import ./naming { SpokenNames }
import ./tokens { Tokenizer }
import ./voice { Voice }

// `revision` is the draft's, and `released_by` is a member id.
pub data Edition { revision: Int, released_at: Moment, released_by: Text }

// What's sent of an edition in the list of them, and when it's released.
pub data ListedEdition is Json { number: Int, revision: Int, released_at: Moment }

// All of an edition that isn't on a page. `sound_alikes` is saved and sent under that name.
pub data FrontMatter {
  rules: Grammar,
  names: SpokenNames,
  contents: List<Heading>,
  sound_alikes: List<AllowedClash>,
}

pub fn FrontMatter.voice(self) -> Voice { Voice(@names, Tokenizer(@rules)) }

// A clash that a maintainer allowed, which listeners should know about.
pub data AllowedClash { spoken: Text, examples: List<Text>, reason: Text }

// An example that was published as valid, as it was in the last edition to do so.
pub data OlderExample is Json { code: Code, spoken: Text, edition: Int, page: Text }

// An older example that a later grammar finds no parse for. `verdict` is `no_parse`, or
// `too_complex` if the search was cut short.
pub data BrokenExample is Json { example: OlderExample, verdict: Verdict }

pub data SpokenExample { code: Code, marked: Mark, spoken: Text }

pub type SpokenBlock = prose(Prose) | example(SpokenExample)
pub SpokenBlock is Json { tag = :member("type") }

pub data SpokenPage is Json { title: Text, blocks: List<SpokenBlock> }

pub fn SpokenPage.examples(self) -> List<Example> {
  claim every block in @blocks {
    if block is :example(shown) {
      result.has(Example { code: shown.code, marked: shown.marked })
    }
  }

  claim every example in result {
    any block in @blocks {
      block is :example(shown) and shown.code == example.code and shown.marked == example.marked
    }
  }

  @blocks.filter_map(block => match block {
    :prose(_) => none
    :example(example) => Example { code: example.code, marked: example.marked }
  })
}

pub spec fn SpokenPage.has_valid(self, code: Str) -> Bool {
  any block in @blocks {
    block is :example(example) and example.marked is :valid and example.code == code
  }
}

// The page has this code as valid, and speaks it this way.
pub spec fn SpokenPage.shows(self, older: OlderExample) -> Bool {
  @blocks.has(:example(SpokenExample { code: older.code, marked: :valid, spoken: older.spoken }))
}
