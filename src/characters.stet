// The kinds of character that the grammar, the tokenizer and speech all have to agree on.
import unicode

pub fn is_letter_or_digit(c: Char) -> Bool {
  unicode.is_letter(c) or unicode.is_digit(c) or is_mark(c)
}

// A combining mark, such as an accent.
pub fn is_mark(c: Char) -> Bool { unicode.category(c).label.starts_with("M") }

pub fn starts_word(c: Char) -> Bool { unicode.is_letter(c) or c == '_' }

pub fn continues_word(c: Char) -> Bool { is_letter_or_digit(c) or c == '_' }

// Whether `c` can be part of an operator or a punctuation mark. A double quote begins a string.
pub fn is_sign(c: Char) -> Bool { not (continues_word(c) or c.is_space() or c == '"') }

// Whether `text` is a whole keyword, such as `while`, or a whole run of signs, such as `<=`.
pub fn is_word_or_signs(text: Str) -> Bool {
  chars = text.char_list()
  first = chars.first() else return false
  if starts_word(first) { chars.all(continues_word) } else { chars.all(is_sign) }
}

expect ["while", "_", "x2", "größe", "<=", "'", "→"].all(text => is_word_or_signs(text))
expect not ["", "2", "a+", "+a", "a b", "+ +", `"`].any(text => is_word_or_signs(text))
