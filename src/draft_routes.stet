// The routes by which contributors edit the draft.
import json { Json }
import server/http { Request, Response }
import server/verbs { Verbs }
import ./grammar { Alternatives, Rule, RuleName }
import ./roles { Contributor }
import ./state { database }

pub fn add_routes(edit router: http.Router<Text>) {
  router.write("PUT /draft/rules/:name", put_rule)
}

data SentRule is Json { alternatives: Alternatives }

fn put_rule(by: Contributor, request: Request, name: RuleName, sent: SentRule) -> Response {
  database.write(request, by.caller, (state, _) => {
    state.grammar_rules.put(name, Rule { alternatives: sent.alternatives })
    http.json_of(200, sent)
  })
}
