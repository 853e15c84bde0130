// The stored data, and the rules that it follows. Rows are kept in memory, and each change is
// synced to a log on disk before its response is sent.
import error
import sha256
import server/http
import server/saved_state { Tx }
import server/store
import ./archive { Archive }
import ./clashes { Clash, Exception }
import ./draft { Draft }
import ./grammar { Rule }
import ./language { Language }
import ./manual { Page }
import ./naming { SpokenName }
import ./roles { Role }

pub type State {
  pub readonly revision: Int = 0,  // This goes up with each change to the draft.
  pub grammar_rules: store.Table<Text, Rule> = store.Table(),
  pub spoken_names: store.Table<Text, SpokenName> = store.Table(),  // by symbol
  pub pages: store.Table<Text, Page> = store.Table(),               // by slug
  // by their clash's id
  pub readonly exceptions: store.Table<Text, Exception, store.InMemory, ExceptionIndexes> =
    store.Table(),
  pub archive: Archive = Archive(),

  // Totals over the pages, which bound the work of checking the draft.
  example_count: Int = 0,
  code_size: Int = 0,
}

pub State is store.Tables

// A spoken form can be too long for a key, so this has its hash.
pub data ExceptionIndexes { spoken: store.Index<[u8; 32]> }

pub ExceptionIndexes is store.Indexes<Text, Exception> {
  fn add_keys(edit self, _id: Text, exception: Exception) {
    @spoken.add(sha256.sha256(exception.clash.spoken))
  }
}

pub const database = saved_state.Database<State>.new()

// All that a reader's reply may be made from.
pub fn read_archive<R: Copy + Owned>(
  request: http.Request,
  reply: fn(Archive) -> R fails error.Error,
) -> R {
  database.read(request, state => reply(state.archive))
}

pub fn State.language(self) -> Language {
  Language(@grammar_rules.all().to_map(), @spoken_names.all().to_map())
}

pub fn State.draft(self) -> Draft {
  claim result.revision == @revision
  claim every name: Text { result.rules.get(name) == @grammar_rules.row(name) }
  claim every symbol: Text { result.names.get(symbol) == @spoken_names.row(symbol) }
  claim every slug: Text { result.pages.get(slug) == @pages.row(slug) }
  claim every exception in result.exceptions {
    any id: Text { @exceptions.row(id) == exception }
  }

  claim every id: Text {
    if @exceptions.row(id) is some(exception) { result.exceptions.has(exception) }
  }

  Draft {
    revision: @revision,
    rules: @grammar_rules.all().to_map(),
    names: @spoken_names.all().to_map(),
    pages: @pages.all().to_map(),
    exceptions: @exceptions.all().values(),
  }
}

// Returns false if the page isn't at `version`, which is the one that the contributor started from.
pub fn State.save_page(edit self, slug: Str, page: Page, version: Text?) -> Bool {
  claim result == (version is none or (old @pages).row(slug)?.version() == version)
  claim if result { @pages.row(slug) == page } else { identical(self, old self) }

  if version is not none and @pages.get(slug)?.version() != version { return false }
  @pages.put(slug, page)
  true
}

// It replaces any other for its spoken form, which could go on allowing some of the same examples.
pub fn State.record_exception(edit self, take exception: Exception) {
  id = exception.clash.id()
  is_repeat = @exception_ids(exception.clash.spoken) == [id]
    and @exceptions.get(id)?.reason == exception.reason
  if is_repeat { return }

  @withdraw_exceptions(exception.clash.spoken)
  @exceptions.put(id, exception)
}

pub fn State.withdraw_exceptions(edit self, spoken: Str) {
  for id in @exception_ids(spoken) { @exceptions.remove(id) }
}

pub fn State.allows(self, clash: Clash) -> Bool {
  @exception_ids(clash.spoken).any(id => @exceptions.get(id) is some(found) and found.allows(clash))
}

// Data that an older server saved may have several.
fn State.exception_ids(self, spoken: Str) -> List<Text> {
  @exceptions.all_with_key(it => it.spoken, sha256.sha256(spoken)).keys()
}

fn State.has_draft_of(self, before: State) -> Bool {
  @grammar_rules.all_changes(before.grammar_rules, (_, _, _) => false)
    and @spoken_names.all_changes(before.spoken_names, (_, _, _) => false)
    and @pages.all_changes(before.pages, (_, _, _) => false)
    and @exceptions.all_changes(before.exceptions, (_, _, _) => false)
}

pub State is saved_state.Stored {
  keeps_members = true

  fn add_to_change(before: State, edit after: State, edit _tx: Tx) {
    if not after.has_draft_of(before) { after.revision += 1 }
    after.example_count += Int(after.pages.total_change(before.pages, page => page.examples().size))
    after.code_size += Int(after.pages.total_change(before.pages, page => page.code_size()))
  }

  // This runs after every change, whichever route made it. If a rule is broken, nothing is saved.
  fn rules(before: State, after: State, edit tx: Tx) {
    // A new table won't compile until it's listed here.
    State {
      revision: _,
      grammar_rules,
      spoken_names,
      pages,
      exceptions,
      archive,
      example_count,
      code_size,
    } = after

    is_contributor = tx.role >= Role.contributor.rank
    tx.guard_rule("only contributors edit the draft", is_contributor or after.has_draft_of(before))

    is_maintainer = tx.role >= Role.maintainer.rank
    tx.guard_rule(
      "only maintainers record or withdraw exceptions",
      exceptions.all_changes(before.exceptions, (_, _, _) => is_maintainer),
    )
    tx.guard_rule(
      "only maintainers release editions",
      archive.editions.all_changes(before.archive.editions, (_, _, _) => is_maintainer),
    )
    tx.guard_rule(
      "a new edition is of the draft as it stands",
      archive.editions.all_new_values(
        before.archive.editions,
        edition => edition.revision,
        revision => revision == before.revision,
      ),
    )
    kept =
      tx.keeps_rule("a released edition never changes", archive.keeps_editions_of(before.archive))
    proved require kept

    remembered = tx.keeps_rule(
      "only a new edition changes the older examples, and none is forgotten",
      archive.keeps_older_examples_of(before.archive),
    )
    proved require remembered

    tx.guard_rule(
      "the grammar has at most 500 rules",
      grammar_rules.size() <= 500,
      message: "The grammar can have at most 500 rules.",
    )
    tx.guard_rule(
      "the draft has at most 2,000 spoken names",
      spoken_names.size() <= 2_000,
      message: "The draft can have at most 2,000 spoken names.",
    )
    tx.guard_rule(
      "the manual is within its limits",
      pages.size() <= 500 and example_count <= 5_000 and code_size <= 500_000,
      message: "The manual can have at most 500 pages, 5,000 examples and 500,000 bytes of code.",
    )
    tx.guard_rule(
      "the draft has at most 5,000 exceptions",
      exceptions.size() <= 5_000,
      message: "The draft can have at most 5,000 exceptions.",
    )
  }
}
