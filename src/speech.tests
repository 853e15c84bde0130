import ./naming { Nameable, NewName, SpokenName, SpokenNames }

const sample_names: SpokenNames = Map.of_pairs([
  ("<", "Less-Than"),
  ("=", "equals"),
  ("<=", " at  most "),
  ("_", ""),
  (`"`, "quote"),
  ("fn", "function"),
  ("4", "for"),
])

pub fn say(tokens: [Str], names: SpokenNames = sample_names) -> Speech {
  pronounced = Map.of_pairs(names.map((symbol, name) => (symbol, Words(name))))
  var speech = Speech()
  for token in tokens { speech.say_token(pronounced, token) }
  speech
}

expect say(["a", "<", "b"]).spoken == "a less than b"
expect say(["fn", "<=", "=<"]).spoken == "function at most equals less than"
expect say([`"Hi  there=4"`]).spoken == "quote hi there equals for quote"
expect say(["_"]) == Speech()
expect say([each("maxSize2", "max_size_2", "MAX_SIZE2")]).spoken == "max size 2"
expect say(["CAFE\u{301}"]).spoken == say(["café"]).spoken
expect say([each("ｓｕｍ", "𝑠𝑢𝑚", "su\u{fe0f}m")]).spoken == "sum"
expect say(["a", "@", `"@!"`]).unnamed == ["@", "!"]

test "no sign is dropped unless it was made silent" (token: Text) {
  speech = say([token], Map())
  if not token.is_empty() and token.char_list().all(unicode.is_default_ignorable) {
    expect speech.unnamed == [token] and speech.spoken == token  // It's named as a whole.
    return
  }

  for c in token.chars {
    if c.is_space() or characters.is_letter_or_digit(c) { continue }
    expect speech.unnamed.has("{c}") and speech.spoken.contains("{c}")
  }

  words: List<Str> = unicode.words(speech.spoken)
  expect speech.spoken == words.join(" ")
}

expect say(["\u{200d}\u{202e}"]).unnamed == ["\u{200d}\u{202e}"]

// U+3164 is a letter, so it's a whole NAME, and it once went unspoken.
expect say(["a", "\u{3164}", "\u{fe0f}"]).unnamed == ["\u{3164}", "\u{fe0f}"]
expect say(["\"=\u{fe0f}\""]) == say([`"="`])

// Whether a voice has something to say for each word. This shares no code with speech.
fn is_audible(spoken: Str) -> Bool {
  spoken.words().all(word => {
    first = word.char_list()[0]
    unicode.is_letter(first) or unicode.is_digit(first)
  })
}

test "every character is heard, or else needs a name that a contributor can give it" {
  set_time_limit(120s)
  for number in 0..=0x10ffff {
    c = Char.of(u32(number)) else continue
    if c.is_space() { continue }
    speech = say(["{c}"], Map())
    if speech.unnamed.is_empty() {
      expect not speech.spoken.is_empty() and NewName.of("{c}") is not none
      expect is_audible(speech.spoken)
    } else {
      expect speech.unnamed == ["{c}"] and Nameable.of("{c}") is not none
      expect NewName.of("{c}") is none
    }
  }
}

table Glyph        | text: Str {
  small            | "j"
  capital          | "J"
  digit            | "4"
  sign             | "="
  silent           | "_"
  space            | " "
  accent           | "\u{30c}"
  keycap           | "\u{20e3}"
  invisible_mark   | "\u{fe0f}"
  invisible_letter | "\u{3164}"
  mark_as_letter   | "\u{fe70}"
}

type Glyphs = List<Glyph> where it.size <= 8

fn written(glyphs: Glyphs) -> Text { glyphs.map(glyph => glyph.text).join("") }

test "wherever a mark falls, it's heard or needs a name that it can be given" (glyphs: Glyphs) {
  token = "\"{written(glyphs)}\""
  var names = copy sample_names
  for symbol in say([token]).unnamed {
    expect Nameable.of(symbol) is not none
    names[symbol] = "mark"
  }

  speech = say([token], names)
  expect speech.unnamed.is_empty() and is_audible(speech.spoken)
}

test "a stored name adds only what can be heard, and a new one adds something" (glyphs: Glyphs) {
  name = SpokenName.of(written(glyphs)) else return
  speech = say(["+"], Map.of_pairs([("+", name)]))
  expect is_audible(speech.spoken)
  if NewName.of(name) is not none { expect speech.spoken.is_empty() == name.is_empty() }
}

expect say(["\"a=\u{338}b\""]).unnamed == ["\u{338}"]

test "a mark on a letter needs no name" {
  word = each("हिन्दी", "น้ำ", "مُحَمَّد", "ｶﾞ", "e\u{323}\u{302}")
  expect say([word]).unnamed.is_empty() and NewName.of(word) is not none
}

test "a spoken form has only one encoding" (glyphs: Glyphs) {
  speech = say([written(glyphs)])
  if speech.unnamed.is_empty() { expect speech.spoken == unicode.nfkc(speech.spoken) }
}

test "a name for several words applies only to a whole token" {
  (token, sound) = each(("maxSize", "max size"), ("XMLFile", "xml file"))
  names: SpokenNames = Map.of_pairs([(token, "it")])
  expect say([token], names).spoken == "it" and say(["{token}2"], names).spoken == "{sound} 2"
}
