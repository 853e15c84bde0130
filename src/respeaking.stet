// Speaks a released page again, by a later edition's names.
import ./edition { FrontMatter, SpokenBlock, SpokenExample, SpokenPage }
import ./language { speak_by }
import ./speech { SpokenNames }
import ./tokens { Tokenizer }

// `own` is from the page's edition. Nothing is parsed, so this needs no Language, whose parser is
// slow to build for a large grammar.
pub fn respeak(page: SpokenPage, own: FrontMatter, latest: SpokenNames) -> SpokenPage {
  claim is_same_writing(page, result) and is_spoken_by(result, own, latest)

  (tokenizer, names) = (Tokenizer(own.rules), updated_names(own.names, latest))
  blocks = page.blocks.map(block => respeak_block(block, tokenizer, names))
  SpokenPage { title: page.title, blocks }
}

fn updated_names(own: SpokenNames, latest: SpokenNames) -> SpokenNames {
  claim every symbol: Text {
    result.get(symbol) == (latest.get(symbol) else own.get(symbol))
  }

  var names = own
  for symbol, name in latest { names[symbol] = name }
  names
}

fn respeak_block(block: SpokenBlock, tokenizer: Tokenizer, names: SpokenNames) -> SpokenBlock {
  :example(example) = block else return block
  spoken = speak_by(names, tokenizer.split(example.code)).spoken
  :example(SpokenExample { ..example, spoken })
}

// The terms that the claims are stated in.

// The pages differ only in their spoken forms.
pub spec fn is_same_writing(page: SpokenPage, heard: SpokenPage) -> Bool {
  heard.title == page.title
    and heard.blocks.size == page.blocks.size
    and every i, block in heard.blocks {
      match block {
        :prose(prose) => page.blocks[i] == :prose(prose)
        :example(example) => page.blocks[i] is :example(released)
          and released.code == example.code
          and released.marked == example.marked
      }
    }
}

// Each example is split by its own grammar, and spoken by the latest names and then its own.
pub spec fn is_spoken_by(page: SpokenPage, own: FrontMatter, latest: SpokenNames) -> Bool {
  every block in page.blocks {
    if block is :example(example) {
      split = Tokenizer(own.rules).split(example.code)
      example.spoken == speak_by(updated_names(own.names, latest), split).spoken
    }
  }
}
