import ./speech { say }

expect Nameable.of(each("while", "<=", "42", `"`, "/", "_")) is not none
expect Nameable.of(each("", "a b", "a+", `""`)) is none
expect SpokenName.of(each("", "open-paren 2", "größer")) is not none
expect SpokenName.of(each("(", "a, b", "-", " ")) is none

expect NewName.of(each("", "open-paren 2", "a\u{fe0f}")) is not none
expect NewName.of(each("\u{3164}", "\u{fe0f}", "\u{3164} - \u{115f}")) is none

test "a name of 13 ligatures, which is 40 words when it's spoken, is refused" {
  expect NewName.of("\u{fdfa}".repeat(13)) is none
}

test "no character makes a name that's over 80 bytes when it's spoken" {
  set_time_limit(120s)
  for number in 0..=0x10ffff {
    c = Char.of(u32(number)) else continue
    name: SpokenName = NewName.of("{c}".repeat(40 / c.utf8_size())) else continue
    speech = say(["+"], Map.of_pairs([("+", name)]))
    expect speech.spoken.size <= 80
  }
}

expect NewName.of("a1".repeat(20)) is not none  // No ASCII name is longer to speak.
