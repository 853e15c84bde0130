// Speaks a released page again, by a later edition's names.
import sha256
import ./edition { FrontMatter, SpokenBlock, SpokenExample, SpokenPage }
import ./grammar { Terminal }
import ./manual { Example }
import ./tokens { Tokenizer }
import ./voice { Voice }

// Nothing is parsed, so this needs no Language, whose parser is slow to build for a large grammar.
// `allowed` has the code of the examples in each clash that the edition allowed.
pub type Respeaker { tokenizer: Tokenizer, voice: Voice, allowed: List<List<Text>> }

// `own` is from the edition that's to be spoken again.
pub fn Respeaker.new(own: FrontMatter, latest: Voice) -> Respeaker {
  claim result.is_made_of(own, latest)

  tokenizer = Tokenizer(own.rules)
  Respeaker {
    voice: Voice(own.names, tokenizer).updated(latest),
    tokenizer,
    allowed: own.sound_alikes.map(clash => clash.examples),
  }
}

pub fn Respeaker.speak(self, code: Str) -> Text { @voice.speak(@tokenizer.split(code)).spoken }

pub fn Respeaker.respeak(self, page: SpokenPage) -> SpokenPage {
  claim is_same_writing(page, result) and @speaks(result)

  SpokenPage { title: page.title, blocks: page.blocks.map(block => @respeak_block(block)) }
}

fn Respeaker.respeak_block(self, block: SpokenBlock) -> SpokenBlock {
  :example(example) = block else return block
  :example(SpokenExample { ..example, spoken: @speak(example.code) })
}

// Whether some of the edition's examples would clash, other than those that it allowed to.
pub fn Respeaker.makes_clash(self, examples: [Example]) -> Bool {
  spec has_leaves = every example in examples { @leaves(example) returns _ }
  claim if has_leaves and not result {
    every a in examples {
      every b in examples {
        @speak(a.code) != @speak(b.code) or @leaves(a) == @leaves(b) or @allows(a, b)
      }
    }
  }

  // It's never a false alarm.
  claim if has_leaves and result {
    any a in examples {
      any b in examples {
        @sound(a) == @sound(b) and @leaves(a) != @leaves(b) and not @is_allowed(examples, @sound(a))
      }
    }
  }

  groups = examples.group_by(example => @sound(example))
  prove every a in examples { @sound(a) returns _ }
  prove every a in examples { groups.get(@sound(a)) is some(alike) and alike.has(a) }
  prove every sound, alike in groups {
    every a in alike { examples.has(a) and @sound(a) == sound }
  }

  for sound, alike in groups {
    invariant if has_leaves {
      every a in examples {
        every b in examples {
          _rest.has(@sound(a))
            or @sound(a) != @sound(b)
            or @leaves(a) == @leaves(b)
            or @allows(a, b)
        }
      }
    }

    prove every a in examples {
      if @sound(a) == sound { alike.has(a) }
    }

    prove if has_leaves {
      every a in alike { @leaves(a) returns _ }
    }

    if @is_new_clash(alike) { return true }
  }

  false
}

// An edition's spoken forms can take 40 MB, so they're grouped by their hashes.
fn Respeaker.sound(self, example: Example) -> [u8; 32] { sha256.sha256(@speak(example.code)) }

fn Respeaker.is_new_clash(self, alike: [Example]) -> Bool {
  claim result
    == ((any a in alike {
      any b in alike { @leaves(a) != @leaves(b) }
    })
      and not any codes in @allowed {
        every example in alike { codes.has(example.code) }
      })

  if alike.size < 2 { return false }
  if @allowed.any(codes => alike.all(example => codes.has(example.code))) { return false }

  first = @leaves(alike[0])
  alike[1..].any(example => @leaves(example) != first)
}

// The kind and the spoken form of each token in an example's tree. A valid example has one parse,
// which depends only on those kinds, so two have one structure just when they have the same leaves.
// An invalid one has no tree.
pub fn Respeaker.leaves(self, example: Example) -> List<(Terminal?, Text)>? {
  if example.marked is :invalid { return none }
  @tokenizer.split(example.code).map(token => (token.terminal, @voice.spoken_form(token)))
}

// The terms that the claims are stated in.

// It splits by the edition's own grammar, and speaks by the latest names and then its own.
pub spec fn Respeaker.is_made_of(self, own: FrontMatter, latest: Voice) -> Bool {
  identical(@tokenizer, Tokenizer(own.rules))
    and identical(@voice, own.voice().updated(latest))
    and @allowed == own.sound_alikes.map(clash => clash.examples)
}

pub spec fn Respeaker.speaks(self, page: SpokenPage) -> Bool {
  every block in page.blocks {
    if block is :example(example) { example.spoken == @speak(example.code) }
  }
}

spec fn Respeaker.allows(self, a: Example, b: Example) -> Bool {
  any codes in @allowed { codes.has(a.code) and codes.has(b.code) }
}

// One allowed clash has every example that sounds this way.
spec fn Respeaker.is_allowed(self, examples: [Example], sound: [u8; 32]) -> Bool {
  any codes in @allowed {
    every example in examples { @sound(example) != sound or codes.has(example.code) }
  }
}

// The pages differ only in their spoken forms.
pub spec fn is_same_writing(page: SpokenPage, heard: SpokenPage) -> Bool {
  heard.title == page.title
    and heard.blocks.size == page.blocks.size
    and every i, block in heard.blocks {
      match block {
        :prose(prose) => page.blocks[i] == :prose(prose)
        :example(example) => page.blocks[i] is :example(released)
          and released.code == example.code
          and released.marked == example.marked
      }
    }
}
