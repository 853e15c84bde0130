// What a grammar does to an older example, as it's told to contributors and readers.
import json { Json }
import unicode
import ./edition { OlderExample }

// A list of changes is in this order. The first two leave an example valid with another meaning,
// which a reader couldn't find out by trying it.
pub table ChangeKind | needs_warning: Bool {
  retokenized        | true
  regrouped          | true
  ambiguous          | false
  no_parse           | false
  too_complex        | false
  restored           | false
}

// Only a regrouped example has `was`, the shortest group that's gone, or `now`, the shortest that's
// new.
pub data Change is Json {
  change: ChangeKind,
  example: OlderExample,
  was: Text? = none,
  now: Text? = none,
}

// A list of changes is sorted by this, and no two of its changes share one.
pub type Position = (Int, Int, Text, Text)

pub fn Change.position(self) -> Position {
  (Int(@change), -@example.edition, @example.page, @example.code)
}

pub fn needs_warning(changes: [Change]) -> Bool {
  claim result == any each in changes { each.change is :retokenized | :regrouped }

  changes.any(each => each.change.needs_warning)
}

pub data Counts is Json {
  retokenized: Int,
  regrouped: Int,
  ambiguous: Int,
  no_parse: Int,
  too_complex: Int,
  restored: Int,
}

pub fn Counts.new(changes: [Change]) -> Counts {
  Counts {
    retokenized: count_of(changes, :retokenized),
    regrouped: count_of(changes, :regrouped),
    ambiguous: count_of(changes, :ambiguous),
    no_parse: count_of(changes, :no_parse),
    too_complex: count_of(changes, :too_complex),
    restored: count_of(changes, :restored),
  }
}

fn count_of(changes: [Change], kind: ChangeKind) -> Int {
  changes.count(each => each.change == kind)
}

// An older build may have stored one with nothing to hear.
pub type StoredWarning = Text
  where not it.is_blank() and it.size <= 2_000, "must have 1 to 2,000 bytes"

// A new warning has something to hear.
pub type Warning = StoredWarning
  where it.char_list().any(is_visible_letter_or_digit), "must have a visible letter or digit"

fn is_visible_letter_or_digit(c: Char) -> Bool {
  (unicode.is_letter(c) or unicode.is_digit(c)) and not unicode.is_default_ignorable(c)
}

// What an edition says of its whole list. Its Edition row has the maintainer who gave the warning.
pub data Summary { counts: Counts, warning: StoredWarning? }
