// The routes by which contributors edit the draft.
import json { Json }
import server/http { Request, Response, SignedIn }
import server/verbs { Verbs }
import ./grammar { Alternatives, Rule, RuleName }
import ./state { database }

pub fn add_routes(edit router: http.Router<Text>) {
  router.write("PUT /draft/rules/:name", put_rule)
}

data SentRule is Json { alternatives: Alternatives }

fn put_rule(caller: SignedIn<Text>, request: Request, name: RuleName, sent: SentRule) -> Response {
  database.write(request, caller, (state, _) => {
    state.grammar_rules.put(name, Rule { alternatives: sent.alternatives })
    http.json_of(200, sent)
  })
}
