// Pages and changes as plain text to read aloud. A spoken form has no punctuation, so the full stop
// after it can't be mistaken for part of the example.
import ./changes { Change, ChangeKind, StoredWarning }
import ./hearing { HeardPage }
import ./manual { Mark }

pub fn of_page(heard: HeardPage) -> Text {
  var text = "{heard.page.title}\n"
  match heard.hearing {
    :as_released => {}
    :by_latest_names(number) => text.add("\nSpoken by the names of edition {number}.\n")
    :kept_from_clash(number) => {
      text.add("\nSpoken by the names of edition {number}, ")
      text.add("because the latest names would make different examples sound alike.\n")
    }
  }

  for block in heard.page.blocks {
    match block {
      :prose(prose) => text.add("\n{prose.text}\n")
      :example(example) =>
        text.add("\n{announce(mark_label(example.marked), example.spoken)} End of example.\n")
    }
  }

  text
}

// `first` are the first of the edition's `total` changes.
pub fn of_changes(edition: Int, warning: StoredWarning?, first: [Change], total: Int) -> Text {
  var text = "Changes in edition {edition}\n"
  if warning is some(written) { text.add("\nWarning: {written}\n") }
  if total == 0 { text.add("\nNo changes.\n") }
  for each in first {
    text.add("\n{announce(change_label(each.change), each.example.spoken)} End of example.")
    if each.was is some(group) { text.add(" {announce("Old group", group)}") }
    if each.now is some(group) { text.add(" {announce("New group", group)}") }
    text.push('\n')
  }

  if total > first.size { text.add("\nAnd {total - first.size} more.\n") }
  text
}

// Silence after the label would sound like a failure.
fn announce(label: Str, spoken: Str) -> Text {
  if spoken.is_empty() { "{label}, with nothing to hear." } else { "{label}: {spoken}." }
}

table mark_label(marked: Mark) -> Str {
  :valid   => "Valid example"
  :invalid => "Invalid example"
}

table change_label(kind: ChangeKind) -> Str {
  :retokenized => "Other tokens"
  :regrouped   => "Regrouped"
  :ambiguous   => "Now ambiguous"
  :no_parse    => "No longer parses"
  :too_complex => "Too complex to check"
  :restored    => "One parse again"
}
