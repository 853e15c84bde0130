// The routes that check the draft.
import json { Json }
import server/http { Request }
import server/verbs { Verbs }
import ./explanation { Explanation }
import ./language { Code }
import ./report { Report }
import ./review { Review }
import ./roles { Contributor }
import ./state { database }

// For a route that parses examples, with room for the largest draft.
pub const parsing = http.Options { cpu: 60s, time_limit: 120s, memory: 1 << 30 }

pub fn add_routes(edit router: http.Router<Text>) {
  router.with(parsing, group => {
    group.read("POST /draft/try", try_example)
    group.read("GET /draft/report", show_report)
  })
}

data Trial is Json { code: Code }

fn try_example(_: Contributor, request: Request, trial: Trial) -> Explanation {
  database.read(request, state => explanation.explain(state.language(), trial.code))
}

fn show_report(_: Contributor, request: Request) -> Report {
  database.read(request, state => Report(Review(state.draft())))
}
