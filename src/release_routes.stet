// The route by which maintainers release editions.
import error
import json { Json }
import server/http { Created, Reply, Request, Response }
import server/verbs { Verbs }
import ./changes { Warning, needs_warning }
import ./edition { ListedEdition }
import ./release
import ./review { Review }
import ./roles { Maintainer }
import ./route_limits { parsing }
import ./state { database }

pub fn add_routes(edit router: http.Router<Text>) {
  router.with(parsing, group => group.write("POST /editions", release_edition))
}

// The revision of the draft that the maintainer reviewed, and their warning for readers.
data Reviewed is Json { revision: Int, warning: Warning? }

// The slow part runs before the change, so that it doesn't hold up other writers. Every refusal
// comes from inside the change, so that a retry with an idempotency key still gets its first reply.
//
// The older examples and the latest edition can't have changed meanwhile either, since that takes a
// release of this same revision.
fn release_edition(by: Maintainer, request: Request, reviewed: Reviewed) -> Response {
  (checked_revision, prepared) = database.read(request, state => {
    (state.revision, release.prepare(Review(state.draft()), state.archive.history()))
  })

  database.write(request, by, (state, tx) => {
    if checked_revision != reviewed.revision or state.revision != reviewed.revision {
      fail error.conflict(
        "That isn't the draft's revision now. Read its report again.",
        code: "draft_changed",
      )
    }

    if state.archive.has_released(reviewed.revision) {
      fail error.conflict("This revision is already an edition.", code: "already_released")
    }

    ready = prepared
      else fail error.conflict("The release is held. The draft's report says why.", code: "held")
    is_needed = needs_warning(ready.changes)
    if is_needed and reviewed.warning is none {
      fail error.conflict(
        "An older example is retokenized or regrouped. Read the draft's changes, and send a warning.",
        code: "warning_needed",
      )
    }

    if not is_needed and reviewed.warning is not none {
      fail error.conflict(
        "No older example is retokenized or regrouped. Release it without a warning.",
        code: "warning_not_needed",
      )
    }

    number = state.archive.publish(ready, reviewed.warning, tx)
    Created(ListedEdition { number, revision: ready.revision, released_at: tx.now }).respond()
  })
}
