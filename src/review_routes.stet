// The routes that check the draft, and record exceptions to what they find.
import error
import json { Json }
import system
import server/http { Request, Response }
import server/store
import server/verbs { Verbs }
import ./changes { Change, Counts, Position }
import ./clashes { Clash, Exception, Reason }
import ./comparison
import ./explanation { Explanation }
import ./language { Code }
import ./report { Report }
import ./review { Review }
import ./roles { Contributor, Maintainer }
import ./route_limits { Cursor, max_listed, parsing }
import ./state { State, database }

pub fn add_routes(edit router: http.Router<Text>) {
  router.with(parsing, group => {
    group.read("POST /draft/try", try_example)
    group.read("GET /draft/report", show_report)
    group.read("GET /draft/changes", list_changes)
    group.write("PUT /draft/exceptions/:id", record_exception)
    group.write("DELETE /draft/exceptions/:id", withdraw_exception)
  })

  router.read("GET /draft/exceptions", list_exceptions)
}

data Trial is Json { code: Code }

fn try_example(_: Contributor, request: Request, trial: Trial) -> Explanation {
  database.read(request, state => explanation.explain(state.language(), trial.code))
}

fn show_report(_: Contributor, request: Request) -> Report {
  database.read(request, state => Report(Review(state.draft())))
}

data DraftChanges is Json {
  revision: Int,
  needs_warning: Bool,
  counts: Counts,
  changes: List<Change>,
  next: Text?,
}

// A table gives the list a cursor like any other's, which keeps its place if the draft is edited.
fn list_changes(_: Contributor, request: Request, cursor: Cursor) -> DraftChanges {
  database.read(request, state => {
    found = comparison.compare(state.draft(), state.archive.history()).changes
    var indexes = store.Table<Position, Int>()

    // allow(lost-edit): The table is only for this reply.
    for index, change in found { indexes.insert(change.position(), index) }
    page = indexes.all()
      .page(cursor.from, max_listed, (_, index) => found[index], max_bytes: system.no_limit)
    DraftChanges {
      revision: state.revision,
      needs_warning: changes.needs_warning(found),
      counts: Counts(found),
      changes: page.items,
      next: page.next,
    }
  })
}

fn reported_clash(state: State, id: Str) -> Clash {
  error.found(Review(state.draft()).clashes().first_where(each => each.id() == id))
}

data SentException is Json { reason: Reason }

// The draft may change between the read and the write. That's safe, since an exception holds the
// examples that it's for, and allows no others.
fn record_exception(by: Maintainer, request: Request, id: Str, sent: SentException) -> Response {
  clash = database.read(request, state => reported_clash(state, id))
  database.write(request, by, (state, tx) => {
    exception = Exception {
      clash,
      reason: sent.reason,
      recorded_by: tx.user_id,
      recorded_at: tx.now,
    }

    state.record_exception(exception)
    http.empty(204)
  })
}

// `id` is from the list of exceptions or from the report. Those differ once a clash loses an
// example.
fn withdraw_exception(by: Maintainer, request: Request, id: Str) -> Response {
  clash =
    database.read(request, state => state.exceptions.get(id)?.clash else reported_clash(state, id))
  database.write(request, by, (state, _) => {
    if not state.allows(clash) { fail error.not_found() }
    state.withdraw_exceptions(clash.spoken)
    http.empty(204)
  })
}

// `recorded_by` is a name, and is left out once that member has deleted their account.
data ListedException {
  id: Text,
  spoken: Text,
  examples: List<Text>,
  reason: Text,
  recorded_by: Text?,
  recorded_at: Moment,
}

data ExceptionList is Json { exceptions: List<ListedException>, next: Text? }

fn list_exceptions(_: Contributor, request: Request, cursor: Cursor) -> ExceptionList {
  people = database.members()
  database.read(request, state => {
    page = state.exceptions.all().page(cursor.from, max_listed, (id, exception) => ListedException {
      id,
      spoken: exception.clash.spoken,
      examples: exception.clash.codes(),
      reason: exception.reason,
      recorded_by: people.get(exception.recorded_by)?.name,
      recorded_at: exception.recorded_at,
    })

    ExceptionList { exceptions: page.items, next: page.next }
  })
}
