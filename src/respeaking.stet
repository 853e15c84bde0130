// Speaks a released page again, by a later edition's names.
import ./edition { FrontMatter, SpokenBlock, SpokenExample, SpokenPage }
import ./language { speak_by }
import ./tokens { Tokenizer }
import ./voice { Voice }

// `own` is from the page's edition. Nothing is parsed, so this needs no Language, whose parser is
// slow to build for a large grammar.
pub fn respeak(page: SpokenPage, own: FrontMatter, latest: Voice) -> SpokenPage {
  claim is_same_writing(page, result) and is_spoken_by(result, own, latest)

  tokenizer = Tokenizer(own.rules)
  voice = Voice(own.names, tokenizer).updated(latest)
  blocks = page.blocks.map(block => respeak_block(block, tokenizer, voice))
  SpokenPage { title: page.title, blocks }
}

fn respeak_block(block: SpokenBlock, tokenizer: Tokenizer, voice: Voice) -> SpokenBlock {
  :example(example) = block else return block
  spoken = speak_by(voice, tokenizer.split(example.code)).spoken
  :example(SpokenExample { ..example, spoken })
}

// The terms that the claims are stated in.

// The pages differ only in their spoken forms.
pub spec fn is_same_writing(page: SpokenPage, heard: SpokenPage) -> Bool {
  heard.title == page.title
    and heard.blocks.size == page.blocks.size
    and every i, block in heard.blocks {
      match block {
        :prose(prose) => page.blocks[i] == :prose(prose)
        :example(example) => page.blocks[i] is :example(released)
          and released.code == example.code
          and released.marked == example.marked
      }
    }
}

// Each example is split by its own grammar, and spoken by the latest names and then its own.
pub spec fn is_spoken_by(page: SpokenPage, own: FrontMatter, latest: Voice) -> Bool {
  every block in page.blocks {
    if block is :example(example) {
      split = Tokenizer(own.rules).split(example.code)
      example.spoken == speak_by(own.voice().updated(latest), split).spoken
    }
  }
}
