// Releases the largest draft through the built server, on real sockets and files. The program's
// path is in PROGRAM, and its address in URL.
import exec
import json { Json }
import settings
import tasks
import unix
import web

data Login is Json { name: Text, password: Text }
data Joined is Json { token: Text }

const owner_name = "olga"
const owner_password = "a long password"

// Starts the server, and waits until it says that it's ready.
fn start() -> exec.Child {
  program = settings.program("PROGRAM") else panic("PROGRAM isn't set")
  options = exec.Start {
    output: :pipe,
    error: :inherit,
    overrides: exec.any_environment(),
    settings: [
      exec.EnvVar { name: "OWNER_NAME", value: owner_name },
      exec.EnvVar { name: "OWNER_PASSWORD", value: owner_password },
    ],
  }

  :started(server) = exec.start(program, options) else panic("the server didn't start")
  if Exec.stream(server, :output)?.next() is none { panic("the server didn't start") }
  server
}

fn put(api: web.Client, path: Url, body: Str) {
  _ = api.request(path, web.Request { method: "PUT", body: :bytes("application/json", body) })
}

data Revision is Json { revision: Int }
data Report is Json { releasable: Bool }
data Released is Json { number: Int }
data Broken is Json { examples: List<json.RawJson>, next: Text? }

// The limits are 500 pages of 64 KiB, and 5,000 examples of 500,000 bytes in all.
fn fill_pages(api: web.Client) {
  prose = json.object().put("type", "prose").put("text", "x".repeat(63_000)).finish()
  for page in 0..500 {
    var blocks: List<Text> = [prose]
    for i in 0..10 {
      code = "v{(page * 10 + i).zero_pad(4)}{"+".repeat(95)}"
      blocks.push(
        json.object().put("type", "example").put("code", code).put("marked", "valid").finish()
      )
    }

    put(api, "/draft/pages/p{page}", `{"title":"A page","blocks":[` + blocks.join(",") + "]}")
  }
}

// The limits are 500 rules of 4,000 bytes, and short alternatives cost the most for each byte.
fn fill_grammar(api: web.Client) {
  letters: List<Text> = "abcdefghijklmnopqrstuvwxyz".char_list().map(c => "{c}")
  names = letters + letters.flat_map(a => letters.map(b => a + b)).first_items(473)
  pairs: List<Text> = names.first_items(35).flat_map(a => letters.map(b => "{a} {b}"))
  rule = json.object().put("alternatives", names + pairs).finish()
  for name in names { put(api, "/draft/rules/{name}", rule) }
}

fn read_at_once(api: web.Client, path: Url) {
  _ = tasks.map_index(24, _ => api.get(path).text().size)
}

fn release(api: web.Client) -> Int {
  api.post_json<Released>("/editions", json.encode(api.get_json<Revision>("/draft"))).number
}

fn count_broken(api: web.Client, edition: Int) -> Int {
  var count = 0, from = ""
  loop {
    part = api.get_json<Broken>("/editions/{edition}/no-longer-parse?from={from}")
    count += part.examples.size
    from = part.next else return count
  }
}

fn main() {
  url = settings.url("URL") else panic("URL isn't set")
  var api = web.Client { site: web.site(url), timeout: 120s }, server = start()
  login = Login { name: owner_name, password: owner_password }
  token = api.post_json<Joined>("/login", json.encode(login)).token
  api.auth = web.bearer_from_secret(copy token, url)

  longest_name = "a1".repeat(20)  // This is spoken as 40 words.
  put(api, "/draft/names", json.object().put("symbol", "+").put("spoken", longest_name).finish())
  fill_pages(api)

  // This grammar is as ambiguous as can be, which is the slowest kind to check.
  put(api, "/draft/rules/program", `{"alternatives":["program program","NAME","'+'"]}`)
  if api.get_json<Report>("/draft/report").releasable { panic("ambiguous examples weren't held") }

  put(api, "/draft/rules/program", `{"alternatives":["program '+'","NAME"]}`)
  if release(api) != 1 { panic("the first edition has the wrong number") }

  put(api, "/draft/rules/program", `{"alternatives":["NAME"]}`)
  for page in 0..500 {
    _ = api.request("/draft/pages/p{page}", web.Request { method: "DELETE" })
  }

  if release(api) != 2 { panic("the second edition has the wrong number") }

  // Both editions are really on the disk.
  _ = exec.stop(server, :kill, 0s)
  server = start()
  last_example = "Valid example: v 4999{" a 1".repeat(20 * 95)}. End of example.\n"
  if not api.get("/editions/1/pages/p499/spoken").text().ends_with(last_example) {
    panic("a page is lost")
  }

  if count_broken(api, 2) != 5_000 { panic("an older example is lost") }

  fill_grammar(api)
  if release(api) != 3 { panic("the third edition has the wrong number") }

  // A crowd can read each part of those editions.
  anyone = web.Client { site: web.site(url), timeout: 120s }
  read_at_once(anyone, "/editions/3")
  read_at_once(anyone, "/editions/2/no-longer-parse")
  read_at_once(anyone, "/editions/1/pages/p0")
  read_at_once(anyone, "/editions/1/pages/p0/spoken")

  // On Windows, :term is a kill.
  stopped = exec.stop(server, :term, 10s)
  if stopped is not :exited(0) and Process.system() is not :windows {
    panic("the server didn't stop cleanly")
  }
}
