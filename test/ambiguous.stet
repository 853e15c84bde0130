// Checks the largest draft under the slowest grammar, through the built server.
import exec
import json { Json }
import ./support/drafting { put_rule }
import ./support/largest { fill_pages }
import ./support/served { owner, start }

data Report is Json { releasable: Bool }

fn main() {
  server = start()
  api = owner()
  fill_pages(api)

  // This grammar is as ambiguous as can be, which is the slowest kind to check.
  put_rule(api, "program", ["program program", "NAME", "'+'"])
  if api.get_json<Report>("/draft/report").releasable { panic("ambiguous examples weren't held") }
  _ = exec.stop(server, :term, 10s)
}
