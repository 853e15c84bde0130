// Speaks a released page again, by a later edition's names.
import sha256
import ./edition { FrontMatter, SpokenBlock, SpokenExample, SpokenPage }
import ./grammar { Terminal }
import ./language { speak_by, speak_token }
import ./manual { Example }
import ./tokens { Tokenizer }
import ./voice { Voice }

// Nothing is parsed, so this needs no Language, whose parser is slow to build for a large grammar.
// `allowed` has the code of the examples in each clash that the edition allowed.
pub type Respeaker { tokenizer: Tokenizer, voice: Voice, allowed: List<List<Text>> }

// `own` is from the edition that's to be spoken again.
pub fn Respeaker.new(own: FrontMatter, latest: Voice) -> Respeaker {
  claim result.is_made_of(own, latest)

  tokenizer = Tokenizer(own.rules)
  Respeaker {
    voice: Voice(own.names, tokenizer).updated(latest),
    tokenizer,
    allowed: own.sound_alikes.map(clash => clash.examples),
  }
}

pub fn Respeaker.speak(self, code: Str) -> Text { speak_by(@voice, @tokenizer.split(code)).spoken }

pub fn Respeaker.respeak(self, page: SpokenPage) -> SpokenPage {
  claim is_same_writing(page, result) and @speaks(result)

  SpokenPage { title: page.title, blocks: page.blocks.map(block => @respeak_block(block)) }
}

fn Respeaker.respeak_block(self, block: SpokenBlock) -> SpokenBlock {
  :example(example) = block else return block
  :example(SpokenExample { ..example, spoken: @speak(example.code) })
}

// Whether some of the edition's examples would clash, other than those that it allowed to.
pub fn Respeaker.makes_clash(self, examples: [Example]) -> Bool {
  examples.group_by(example => @sound(example)).any((_, alike) => @is_new_clash(alike))
}

// An edition's spoken forms can take 40 MB, so they're grouped by their hashes.
fn Respeaker.sound(self, example: Example) -> [u8; 32] { sha256.sha256(@speak(example.code)) }

fn Respeaker.is_new_clash(self, alike: [Example]) -> Bool {
  if alike.size < 2 { return false }
  if @allowed.any(codes => alike.all(example => codes.has(example.code))) { return false }

  first = @leaves(alike[0])
  alike[1..].any(example => @leaves(example) != first)
}

// The kind and the spoken form of each token in an example's tree. A valid example has one parse,
// which depends only on those kinds, so two have one structure just when they have the same leaves.
// An invalid one has no tree.
pub fn Respeaker.leaves(self, example: Example) -> List<(Terminal?, Text)>? {
  if example.marked is :invalid { return none }
  @tokenizer.split(example.code).map(token => (token.terminal, speak_token(@voice, token)))
}

// The terms that the claims are stated in.

// It splits by the edition's own grammar, and speaks by the latest names and then its own.
pub spec fn Respeaker.is_made_of(self, own: FrontMatter, latest: Voice) -> Bool {
  identical(@tokenizer, Tokenizer(own.rules))
    and identical(@voice, own.voice().updated(latest))
    and @allowed == own.sound_alikes.map(clash => clash.examples)
}

pub spec fn Respeaker.speaks(self, page: SpokenPage) -> Bool {
  every block in page.blocks {
    if block is :example(example) { example.spoken == @speak(example.code) }
  }
}

// The pages differ only in their spoken forms.
pub spec fn is_same_writing(page: SpokenPage, heard: SpokenPage) -> Bool {
  heard.title == page.title
    and heard.blocks.size == page.blocks.size
    and every i, block in heard.blocks {
      match block {
        :prose(prose) => page.blocks[i] == :prose(prose)
        :example(example) => page.blocks[i] is :example(released)
          and released.code == example.code
          and released.marked == example.marked
      }
    }
}
