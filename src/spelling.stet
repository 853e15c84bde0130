// What can be heard in a text as it's written: its plain letters, and where its words begin.
import unicode
import ./characters

pub fn is_invisible(text: Str) -> Bool {
  not text.is_ascii() and text.char_list().all(unicode.is_default_ignorable)
}

// A mark that's on no letter can't be heard, though it may change a sign, as from = to ≠.
pub fn has_stray_mark(text: Str) -> Bool {
  if text.is_ascii() { return false }
  plain = plain_letters(text)
  pieces(plain).any(piece => starts_with_mark(piece))
}

pub fn starts_with_mark(piece: Str) -> Bool {
  piece.decode_char(0) is some((first, _)) and characters.is_mark(first)
}

// Invisible characters and styles of letter can't be heard, so they mustn't hide a clash.
pub fn plain_letters(text: Str) -> Text {
  if text.is_ascii() { return text }
  var visible = ""
  for c in text.chars {
    if not unicode.is_default_ignorable(c) { visible.push_char(c) }
  }

  unicode.nfkc(visible)
}

pub fn is_word(piece: Str) -> Bool { piece.char_list().all(characters.is_letter_or_digit) }

// Splits `text` into words, single signs and single stray marks, and drops its whitespace.
pub fn pieces(text: Str) -> List<Str> {
  claim every c in text.chars {
    if needs_name(c) { result.has("{c}") and not is_word("{c}") }
  }

  // No character of a word is dropped, added or moved.
  claim if has_no_space(text) { result.flat_map(piece => piece.bytes) == text.bytes }

  var found = List<Str>(), start = 0, at = 0, previous = Char(' '), is_stray = false
  capitals = word_capitals(text)
  for c in text.chars {
    invariant 0 <= start <= at <= text.size and _rest == text[at..]
    invariant if needs_name(previous) { text[start..at] == "{previous}" }
    invariant every each in text.chars {
      if needs_name(each) {
        each == previous or found.has("{each}") or any later in _rest.chars { later == each }
      }
    }

    invariant if has_no_space(text) {
      found.flat_map(piece => piece.bytes) == text.bytes[..start]
        and (at == 0 or not previous.is_space())
        and has_no_space(_rest)
    }

    if is_stray or not is_same_word(previous, c) or capitals.has(at) {
      if not previous.is_space() { found.push(text[start..at]) }
      start = at
      is_stray = characters.is_mark(c)
    }

    previous = c
    at += c.utf8_size()
  }

  if not previous.is_space() { found.push(text[start..]) }
  found
}

pub spec fn needs_name(c: Char) -> Bool {
  not c.is_space() and not characters.is_letter_or_digit(c)
}

spec fn has_no_space(text: Str) -> Bool {
  every c in text.chars { not c.is_space() }
}

// A screen reader says `maxSize2` as three words.
fn is_same_word(previous: Char, next: Char) -> Bool {
  characters.is_letter_or_digit(previous)
    and characters.is_letter_or_digit(next)
    and unicode.is_digit(previous) == unicode.is_digit(next)
    and not (unicode.is_lower(previous) and unicode.is_upper(next))
}

// The offsets of the capitals that begin a word. `text` is split as it's written, to find its
// pieces' names, so this has to see through styles, accents and invisible letters.
fn word_capitals(text: Str) -> Set<Int> {
  letters = letters_in(text)
  var offsets = Set<Int>()
  for i in 1..letters.size {
    (previous, letter) = (letters[i - 1], letters[i])
    if not letter.is_capital() or letter.at == previous.at { continue }  // A ligature stays whole.

    begins_word = if previous.is_capital() {
      goes_on_as_word(letters[i + 1..])
    } else {
      unicode.is_upper(letter.plain) and ends_small(text[previous.at..letter.at])
    }

    if begins_word { offsets.add(letter.at) }
  }

  offsets
}

// `XMLFile` is two words, but a lone `s` is a plural, so `URLs` is one.
fn goes_on_as_word(after_capital: [Letter]) -> Bool {
  first = after_capital.first() else return false
  if first.plain != 's' or first.has_mark { return unicode.is_lower(first.plain) }
  after_capital.get(1) is some(second) and unicode.is_lower(second.plain)
}

fn ends_small(text: Str) -> Bool {
  plain_letters(text).char_list().last() is some(last) and unicode.is_lower(last)
}

// A letter as it's heard. `at` is the offset of the character that it's from.
data Letter { at: Int, plain: Char, has_mark: Bool = false }

// Some Greek capitals are in title case.
fn Letter.is_capital(self) -> Bool {
  unicode.is_upper(@plain) or unicode.category(@plain).label == "Lt"
}

// A sign is a blank here, even if it looks like a letter, as ™ does.
fn letters_in(text: Str) -> List<Letter> {
  var letters = List<Letter>()
  for (at, c) in unicode.char_indices(text) {
    if c.utf8_size() == 1 {  // ASCII is already plain.
      letters.push(Letter { at, plain: c })
      continue
    }

    heard: Text = if characters.is_letter_or_digit(c) { plain_letters("{c}") } else { " " }
    for plain in heard.chars {
      if not characters.is_mark(plain) {
        letters.push(Letter { at, plain })
      } else if not letters.is_empty() {
        letters[letters.size - 1].has_mark = true
      }
    }
  }

  letters
}
