// Where words begin, as it's heard when a token is said.
import ./speech { say }

expect say([each("XMLᾍδης", "XML{unicode.nfd("ᾍδης")}")]).spoken == "xml ᾅδης"
expect say(["XǄa"]).spoken == "xd ža" and say(["URLﬆ"]).spoken == "ur lst"
expect say([`"™File ABⓐ"`]).spoken == "quote ™ file ab ⓐ quote"
expect say([each("XML\u{3164}File", "XMLF\u{fe0f}ile")]).spoken == "xml file"
expect say(["XMLQ\u{30c}q\u{30c}"]).spoken == "xml q\u{30c}q\u{30c}"

// A plain model of where words begin, from README.md. It shares no code with speech.
type LetterKind = capital | small | digit | caseless

table Typed        | text: Str   | sound: Str | kind: LetterKind {
  capital          | "X"         | "x"        | :capital
  capital_cyrillic | "Ж"         | "ж"        | :capital
  capital_accented | "E\u{301}"  | "é"        | :capital
  capital_unjoined | "J\u{30c}"  | "ǰ"        | :capital
  capital_styled   | "𝑋"         | "x"        | :capital
  small            | "a"         | "a"        | :small
  small_cyrillic   | "с"         | "с"        | :small
  s                | "s"         | "s"        | :small
  s_styled         | "ｓ"        | "s"        | :small
  s_accented       | "s\u{301}"  | "ś"        | :small
  s_and_invisible  | "s\u{fe0f}" | "s"        | :small
  digit            | "4"         | "4"        | :digit
  caseless         | "数"        | "数"       | :caseless
}

fn begins_word(letters: [Typed], at: Int) -> Bool {
  if at == 0 { return true }
  (before, here) = (letters[at - 1].kind, letters[at].kind)
  if (before is :digit) != (here is :digit) { return true }
  if here is not :capital { return false }

  var smalls = ""
  for letter in letters[at + 1..] {
    if letter.kind is not :small { break }
    smalls.add(letter.sound)
  }

  before is :small or (before is :capital and smalls != "" and smalls != "s")
}

data Word { text: Text = "", sound: Text = "" }

fn words_of(letters: [Typed]) -> List<Word> {
  var words = List<Word>()
  for at, letter in letters {
    if begins_word(letters, at) { words.push(Word {}) }
    edit word = words[words.size - 1]
    word.text.add(letter.text)
    word.sound.add(letter.sound)
  }

  words
}

fn expect_spoken_as_modeled(letters: [Typed]) {
  words = words_of(letters)
  token = words.map(word => word.text).join("")
  sound = words.map(word => word.sound).join(" ")
  expect say([token], Map()).spoken == sound
  expect say(["\"{token}\""], Map.of_pairs([(`"`, "")])).spoken == sound
  expect say(["+"], Map.of_pairs([("+", token)])).spoken == sound
  for named in words {
    expected: List<Text> = words.map(word => if word == named { "it" } else { word.sound })
    expect say([token], Map.of_pairs([(named.text, "it")])).spoken == expected.join(" ")
  }
}

// Whether a word begins at a letter depends on just the one before it, and the two after.
test "any four letters are spoken as their words, and each word by its name" {
  set_time_limit(120s)
  for a in Typed.all {
    for b in Typed.all {
      for c in Typed.all {
        for d in Typed.all { expect_spoken_as_modeled([a, b, c, d]) }
      }
    }
  }
}

type Spelling = List<Typed> where it.size <= 10  // The longest still fits in a spoken name.

test "any spelling is spoken as its words, and each word by its name" (letters: Spelling) {
  expect_spoken_as_modeled(letters)
}
