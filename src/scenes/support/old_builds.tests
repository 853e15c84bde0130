// Data that older builds saved, for `with_server_on`. No later build can make it again.

// From before a word could begin after a run of capitals (commit 9ae140f). Olga had done
// `draft_calls`, and released `call parseXMLFile` on the page `calls`.
pub const before_capitals = embed "../old_data/before_capitals/"

// From before changes were listed (commit 9d7ebb6). Olga had done `draft_printing`, and released
// it.
pub const before_changes = embed "../old_data/before_changes/"

// From before a keyword's name was kept to that keyword (commit 08173ff). Olga had done
// `draft_statements`, and made `end` silent. Edition 1 has `print endIndex` on the page `sums`, and
// edition 2 adds the invalid `print End index` on the page `words`. Then ann@example.com joined.
pub const before_keywords = embed "../old_data/before_keywords/"
