// What may be given a spoken name, and what that name may be.
import unicode
import ./characters
import ./grammar
import ./speech { spoken_words }
import ./spelling { has_stray_mark, is_invisible, is_word }

// A keyword, a run of signs, a number, the quote around a string, an invisible token, or a word
// with a stray mark.
pub type Nameable = Text
  where it.size <= grammar.max_literal_size
      and (characters.is_word_or_signs(it)
        or is_number(it)
        or it == `"`
        or is_invisible(it)
        or (is_word(it) and has_stray_mark(it))),
    "must be one word, number or run of signs, of up to 40 bytes"

fn is_number(text: Str) -> Bool {
  not text.is_empty() and text.char_list().all(unicode.is_digit)
}

// An empty name makes its symbol silent. No other can, so naming `-` "-" is refused.
pub type SpokenName = Text
  where it.size <= 40 and (it.is_empty() or is_words(it)),
    "must be empty, or words of up to 40 bytes with spaces or hyphens between"

fn is_words(text: Str) -> Bool {
  chars = text.char_list()
  chars.any(characters.is_letter_or_digit)
    and chars.all(c => characters.is_letter_or_digit(c) or c is ' ' | '-')
}

// Invisible letters and stray marks aren't spoken. A stored name may still be made of those.
// A ligature can stand for several words, and an edition's size depends on what's spoken.
pub type NewName = SpokenName
  where it.is_empty() or (1 <= spoken_words(it).size <= 80 and not has_stray_mark(it)),
    "must be empty, or words that can be heard, of up to 80 bytes when they're spelled out"

pub type SpokenNames = Map<Text, SpokenName>
