// The part of a parse tree that counts as its structure, and a fingerprint of that.
import codec
import sha256
import ./grammar { Terminal }

// Neither of these two can be mistaken for what follows it in an outline.
pub type Line = Text where not it.has('\n')

pub type UnspacedTerminal = Terminal
  where if it is :literal(text) { not text.has('\n') and not text.has(' ') }

pub type Shape = List<Node>
pub type Node = begin(rule: Line) | token(terminal: UnspacedTerminal, spoken: Line) | end

// Exceptions are stored with these, so a change to the format would void them all.
pub fn fingerprint(shape: [Node]) -> Text { codec.hex(sha256.sha256(outline(shape))) }

// Nobody has ever found two texts that do this.
pub spec fn collide(a: [Node], b: [Node]) -> Bool {
  outline(a) != outline(b) and sha256.sha256(outline(a)) == sha256.sha256(outline(b))
}

pub proof fn fingerprint_loses_nothing(a: [Node], b: [Node]) {
  require fingerprint(a) returns _, fingerprint(b) returns _
  claim if fingerprint(a) == fingerprint(b) { a == b or collide(a, b) }

  outline_loses_nothing(a, b)
}

fn outline(shape: [Node]) -> Text {
  claim result == lines_of(shape)

  var lines = ""
  for node in shape {
    match node {
      :begin(rule) => lines.add("({rule}\n")
      :token(terminal, spoken) => lines.add("{terminal} {spoken}\n")
      :end => lines.add(")\n")
    }
  }

  lines
}

spec fn lines_of(shape: [Node]) -> [u8] { shape.flat_map(node => line_of(node) + ['\n']) }

spec fn line_of(node: Node) -> [u8] {
  claim not result.has('\n')

  match node {
    :begin(rule) => "(" + rule
    :token(terminal, spoken) => word_of(terminal) + [' '] + spoken
    :end => ")"
  }
}

spec fn word_of(terminal: UnspacedTerminal) -> [u8] {
  claim not result.has('\n') and not result.has(' ')
  claim result.size > 0 and result[0] != '(' and result[0] != ')'

  match terminal {
    :literal(text) => "'" + text + "'"
    :name => "NAME"
    :number => "NUMBER"
    :string => "STRING"
  }
}

// The first lines are equal, so the first nodes are, and the same goes for the rest.
proof fn outline_loses_nothing(a: [Node], b: [Node]) {
  decreases a.size
  claim if lines_of(a) == lines_of(b) { a == b }

  if a.is_empty() or b.is_empty() or lines_of(a) != lines_of(b) { return }
  cut_alike('\n', line_of(a[0]), lines_of(a[1..]), line_of(b[0]), lines_of(b[1..]))
  outline_loses_nothing(a[1..], b[1..])
}

// A text can be cut at its first separator in only one way.
proof fn cut_alike(separator: u8, a: [u8], after_a: [u8], b: [u8], after_b: [u8]) {
  require not a.has(separator), not b.has(separator)
  require a + [separator] + after_a == b + [separator] + after_b
  claim a == b and after_a == after_b
}
