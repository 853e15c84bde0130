// How code is spoken. A spoken form is lower-case words with one space between them, so two things
// are spoken identically just when their spoken forms are equal.
import unicode
import ./characters
import ./grammar

// A keyword, a run of signs, a number, the quote around a string, an invisible token, or a word
// with a stray mark.
pub type Nameable = Text
  where it.size <= grammar.max_literal_size
      and (characters.is_word_or_signs(it)
        or is_number(it)
        or it == `"`
        or is_invisible(it)
        or (is_word(it) and has_stray_mark(it))),
    "must be one word, number or run of signs, of up to 40 bytes"

fn is_number(text: Str) -> Bool {
  not text.is_empty() and text.char_list().all(unicode.is_digit)
}

fn is_invisible(text: Str) -> Bool {
  not text.is_ascii() and text.char_list().all(unicode.is_default_ignorable)
}

// A mark that's on no letter can't be heard, though it may change a sign, as from = to ≠.
fn has_stray_mark(text: Str) -> Bool {
  if text.is_ascii() { return false }
  plain = plain_letters(text)
  pieces(plain).any(piece => starts_with_mark(piece))
}

fn starts_with_mark(piece: Str) -> Bool {
  piece.decode_char(0) is some((first, _)) and is_mark(first)
}

fn is_mark(c: Char) -> Bool { unicode.category(c).label.starts_with("M") }

// An empty name makes its symbol silent. No other can, so naming `-` "-" is refused.
pub type SpokenName = Text
  where it.size <= 40 and (it.is_empty() or is_words(it)),
    "must be empty, or words of up to 40 bytes with spaces or hyphens between"

fn is_words(text: Str) -> Bool {
  chars = text.char_list()
  chars.any(characters.is_letter_or_digit)
    and chars.all(c => characters.is_letter_or_digit(c) or c is ' ' | '-')
}

// Invisible letters and stray marks aren't spoken. A stored name may still be made of those.
// A ligature can stand for several words, and an edition's size depends on what's spoken.
pub type NewName = SpokenName
  where it.is_empty() or (1 <= spoken_words(it).size <= 80 and not has_stray_mark(it)),
    "must be empty, or words that can be heard, of up to 80 bytes when they're spelled out"

pub type SpokenNames = Map<Text, SpokenName>

// Spoken names as they're said. Turning a name into words is slow, so it's done once and not at
// each use.
pub type Pronunciations = Map<Text, Words>
pub type Words { text: Text }

pub fn Words.new(name: Str) -> Words { Words { text: spoken_words(name) } }

// `unnamed` has the signs, invisible tokens and words with a stray mark that have no spoken name.
// They stand for themselves in `spoken`.
pub type Speech { pub readonly spoken: Text = "", pub readonly unnamed: List<Text> = [] }

pub fn Speech.new() -> Speech { Speech {} }

// A token that has no name of its own is spoken piece by piece.
pub fn Speech.say_token(edit self, names: Pronunciations, token: Str) {
  claim (old @spoken).is_prefix_of(@spoken)
  claim if @unnamed.is_empty() {
    (old @unnamed).is_empty() and has_symbols(@spoken, names, token)
  }

  if names.get(token) is some(words) { return append(edit @spoken, words.text) }
  if is_invisible(token) { return @say_unnamed(token) }
  parts = pieces(token)
  for at, piece in parts {
    invariant if @unnamed.is_empty() {
      (old @unnamed).is_empty()
        and every done in parts[..at] { is_word(done) or has_name(@spoken, names, done) }
    }

    if names.get(piece) is some(words) {
      append(edit @spoken, words.text)
    } else if is_word(piece) and not has_stray_mark(piece) {
      @say_words(piece)
    } else {
      @say_unnamed(piece)
    }
  }
}

fn Speech.say_unnamed(edit self, symbol: Str) {
  @unnamed.push_unique(symbol)
  append(edit @spoken, symbol)
}

// The token is spoken by its name, or else each sign in it is.
pub spec fn has_symbols(spoken: Str, names: Pronunciations, token: Str) -> Bool {
  has_name(spoken, names, token)
    or (not is_invisible(token) and every c in token.chars {
      if needs_name(c) { is_utf8("{c}") and has_name(spoken, names, "{c}") }
    })
}

pub spec fn has_name(spoken: Str, names: Pronunciations, symbol: Str) -> Bool {
  names.get(symbol) is some(words) and spoken.contains(words.text)
}

spec fn needs_name(c: Char) -> Bool { not c.is_space() and not characters.is_letter_or_digit(c) }

// Says the letters and digits of `text`. Anything else only separates words.
pub fn Speech.say_words(edit self, text: Str) {
  claim (old @spoken).is_prefix_of(@spoken) and @spoken.contains(spoken_words(text))

  append(edit @spoken, spoken_words(text))
}

fn spoken_words(text: Str) -> Text {
  var spoken = ""
  plain = plain_letters(text)
  for piece in pieces(plain) {
    if is_word(piece) and not starts_with_mark(piece) { append(edit spoken, lower_case(piece)) }
  }

  spoken
}

// Some accents join a small letter and not its capital, so they're joined again afterward.
fn lower_case(word: Str) -> Text { unicode.nfc(unicode.lower(word)) }

// Invisible characters and styles of letter can't be heard, so they mustn't hide a clash.
fn plain_letters(text: Str) -> Text {
  if text.is_ascii() { return text }
  var visible = ""
  for c in text.chars {
    if not unicode.is_default_ignorable(c) { visible.push_char(c) }
  }

  unicode.nfkc(visible)
}

fn append(edit spoken: Text, words: Str) {
  claim (old spoken).is_prefix_of(spoken) and spoken.contains(words)

  if not spoken.is_empty() and not words.is_empty() { spoken.push(' ') }
  spoken.add(words)
}

fn is_word(piece: Str) -> Bool { piece.char_list().all(characters.is_letter_or_digit) }

// Splits `text` into words, single signs and single stray marks, and drops its whitespace.
fn pieces(text: Str) -> List<Str> {
  claim every c in text.chars {
    if needs_name(c) { result.has("{c}") and not is_word("{c}") }
  }

  // No character of a word is dropped, added or moved.
  claim if has_no_space(text) { result.flat_map(piece => piece.bytes) == text.bytes }

  var found = List<Str>(), start = 0, at = 0, previous = Char(' '), is_stray = false
  capitals = word_capitals(text)
  for c in text.chars {
    invariant 0 <= start <= at <= text.size and _rest == text[at..]
    invariant if needs_name(previous) { text[start..at] == "{previous}" }
    invariant every each in text.chars {
      if needs_name(each) {
        each == previous or found.has("{each}") or any later in _rest.chars { later == each }
      }
    }

    invariant if has_no_space(text) {
      found.flat_map(piece => piece.bytes) == text.bytes[..start]
        and (at == 0 or not previous.is_space())
        and has_no_space(_rest)
    }

    if is_stray or not is_same_word(previous, c) or capitals.has(at) {
      if not previous.is_space() { found.push(text[start..at]) }
      start = at
      is_stray = is_mark(c)
    }

    previous = c
    at += c.utf8_size()
  }

  if not previous.is_space() { found.push(text[start..]) }
  found
}

spec fn has_no_space(text: Str) -> Bool {
  every c in text.chars { not c.is_space() }
}

// A screen reader says `maxSize2` as three words.
fn is_same_word(previous: Char, next: Char) -> Bool {
  characters.is_letter_or_digit(previous)
    and characters.is_letter_or_digit(next)
    and unicode.is_digit(previous) == unicode.is_digit(next)
    and not (unicode.is_lower(previous) and unicode.is_upper(next))
}

// The offsets of the capitals that begin a word. `text` is split as it's written, to find its
// pieces' names, so this has to see through styles, accents and invisible letters.
fn word_capitals(text: Str) -> Set<Int> {
  letters = letters_in(text)
  var offsets = Set<Int>()
  for i in 1..letters.size {
    (previous, letter) = (letters[i - 1], letters[i])
    if not letter.is_capital() or letter.at == previous.at { continue }  // A ligature stays whole.

    begins_word = if previous.is_capital() {
      goes_on_as_word(letters[i + 1..])
    } else {
      unicode.is_upper(letter.plain) and ends_small(text[previous.at..letter.at])
    }

    if begins_word { offsets.add(letter.at) }
  }

  offsets
}

// `XMLFile` is two words, but a lone `s` is a plural, so `URLs` is one.
fn goes_on_as_word(after_capital: [Letter]) -> Bool {
  first = after_capital.first() else return false
  if first.plain != 's' or first.has_mark { return unicode.is_lower(first.plain) }
  after_capital.get(1) is some(second) and unicode.is_lower(second.plain)
}

fn ends_small(text: Str) -> Bool {
  plain_letters(text).char_list().last() is some(last) and unicode.is_lower(last)
}

// A letter as it's heard. `at` is the offset of the character that it's from.
data Letter { at: Int, plain: Char, has_mark: Bool = false }

// Some Greek capitals are in title case.
fn Letter.is_capital(self) -> Bool {
  unicode.is_upper(@plain) or unicode.category(@plain).label == "Lt"
}

// A sign is a blank here, even if it looks like a letter, as ™ does.
fn letters_in(text: Str) -> List<Letter> {
  var letters = List<Letter>()
  for (at, c) in unicode.char_indices(text) {
    if c.utf8_size() == 1 {  // ASCII is already plain.
      letters.push(Letter { at, plain: c })
      continue
    }

    heard: Text = if characters.is_letter_or_digit(c) { plain_letters("{c}") } else { " " }
    for plain in heard.chars {
      if not is_mark(plain) {
        letters.push(Letter { at, plain })
      } else if not letters.is_empty() {
        letters[letters.size - 1].has_mark = true
      }
    }
  }

  letters
}
