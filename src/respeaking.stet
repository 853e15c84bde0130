// Speaks a released page again, by a later edition's names.
import ./edition { FrontMatter, SpokenBlock, SpokenExample, SpokenPage }
import ./language { speak_by }
import ./speech { SpokenNames }
import ./tokens { Tokenizer }

// `own` is from the page's edition. Nothing is parsed, so this needs no Language, whose parser is
// slow to build for a large grammar.
pub fn respeak(page: SpokenPage, own: FrontMatter, latest: SpokenNames) -> SpokenPage {
  (tokenizer, names) = (Tokenizer(own.rules), updated_names(own.names, latest))
  blocks = page.blocks.map(block => respeak_block(block, tokenizer, names))
  SpokenPage { title: page.title, blocks }
}

fn updated_names(own: SpokenNames, latest: SpokenNames) -> SpokenNames {
  var names = own
  for symbol, name in latest { names[symbol] = name }
  names
}

fn respeak_block(block: SpokenBlock, tokenizer: Tokenizer, names: SpokenNames) -> SpokenBlock {
  :example(example) = block else return block
  spoken = speak_by(names, tokenizer.split(example.code)).spoken
  :example(SpokenExample { ..example, spoken })
}
