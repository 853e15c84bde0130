// The pages of the manual, as contributors write them.
import codec
import json { Json }
import sha256
import ./language { Code }

// A page's name in its address. Pages are read in the order of their slugs.
pub type Slug = Text
  where 1 <= it.size <= 80 and it.bytes.all(c => c is 'a'..='z' | '0'..='9' | '-'),
    "must be 1 to 80 of a-z, 0-9 and -"

pub type Title = Text where not it.is_blank() and it.size <= 200, "must have 1 to 200 bytes"

pub type Mark = valid | invalid

pub data Prose { text: Text }
pub data Example { code: Code, marked: Mark }

pub type Block = prose(Prose) | example(Example)
pub Block is Json { tag = :member("type") }

pub type Blocks = List<Block> where it.size <= 500, "must have at most 500 blocks"

pub data Page is Json { title: Title, blocks: Blocks }

// It depends only on the page, so it isn't stored, and a page that an older server saved has one.
pub fn Page.version(self) -> Text { codec.hex(sha256.sha256(json.encode(self))) }

pub fn Page.examples(self) -> List<Example> {
  claim every block in @blocks {
    if block is :example(example) { result.has(example) }
  }

  claim every example in result { @blocks.has(:example(example)) }

  @blocks.filter_map(block => if block is :example(example) { example } else { none })
}

pub fn Page.code_size(self) -> Int { @examples().sum(example => example.code.size) }

// A line of the table of contents.
pub data Heading { slug: Text, title: Text }
