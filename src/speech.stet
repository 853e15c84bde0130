// How a token is said. A spoken form is lower-case words with one space between them, so two things
// are spoken identically just when their spoken forms are equal.
import unicode
import ./characters
import ./spelling {
  has_stray_mark, is_invisible, is_word, needs_name, pieces, plain_letters, starts_with_mark,
}

// Spoken names as they're said. Turning a name into words is slow, so it's done once and not at
// each use.
pub type Pronunciations = Map<Text, Words>
pub type Words { text: Text }

pub fn Words.new(name: Str) -> Words { Words { text: spoken_words(name) } }

// `unnamed` has the signs, invisible tokens and words with a stray mark that have no spoken name.
// They stand for themselves in `spoken`.
pub type Speech { pub readonly spoken: Text = "", pub readonly unnamed: List<Text> = [] }

pub fn Speech.new() -> Speech { Speech {} }

// A token that has no name of its own is spoken piece by piece.
pub fn Speech.say_token(edit self, names: Pronunciations, token: Str) {
  claim (old @spoken).is_prefix_of(@spoken)
  claim if @unnamed.is_empty() {
    (old @unnamed).is_empty() and has_symbols(@spoken, names, token)
  }

  if names.get(token) is some(words) { return append(edit @spoken, words.text) }
  if is_invisible(token) { return @say_unnamed(token) }
  parts = pieces(token)
  for at, piece in parts {
    invariant if @unnamed.is_empty() {
      (old @unnamed).is_empty()
        and every done in parts[..at] { is_word(done) or has_name(@spoken, names, done) }
    }

    if names.get(piece) is some(words) {
      append(edit @spoken, words.text)
    } else if is_word(piece) and not has_stray_mark(piece) {
      @say_words(piece)
    } else {
      @say_unnamed(piece)
    }
  }
}

fn Speech.say_unnamed(edit self, symbol: Str) {
  @unnamed.push_unique(symbol)
  append(edit @spoken, symbol)
}

// The token is spoken by its name, or else each sign in it is.
pub spec fn has_symbols(spoken: Str, names: Pronunciations, token: Str) -> Bool {
  has_name(spoken, names, token)
    or (not is_invisible(token) and every c in token.chars {
      if needs_name(c) { is_utf8("{c}") and has_name(spoken, names, "{c}") }
    })
}

pub spec fn has_name(spoken: Str, names: Pronunciations, symbol: Str) -> Bool {
  names.get(symbol) is some(words) and spoken.contains(words.text)
}

// Says the letters and digits of `text`. Anything else only separates words.
pub fn Speech.say_words(edit self, text: Str) {
  claim (old @spoken).is_prefix_of(@spoken) and @spoken.contains(spoken_words(text))

  append(edit @spoken, spoken_words(text))
}

pub fn spoken_words(text: Str) -> Text {
  var spoken = ""
  plain = plain_letters(text)
  for piece in pieces(plain) {
    if is_word(piece) and not starts_with_mark(piece) { append(edit spoken, lower_case(piece)) }
  }

  spoken
}

// Some accents join a small letter and not its capital, so they're joined again afterward.
fn lower_case(word: Str) -> Text { unicode.nfc(unicode.lower(word)) }

fn append(edit spoken: Text, words: Str) {
  claim (old spoken).is_prefix_of(spoken) and spoken.contains(words)

  if not spoken.is_empty() and not words.is_empty() { spoken.push(' ') }
  spoken.add(words)
}
