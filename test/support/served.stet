// What the scripts share. The built server's path is in PROGRAM, and its address in URL.
import exec
import json { Json }
import settings
import tasks
import web

data Login is Json { name: Text, password: Text }
data Joined is Json { token: Text }

const owner_name = "olga"
const owner_password = "a long password"

// Starts the server, and waits until it says that it's ready.
pub fn start() -> exec.Child {
  program = settings.program("PROGRAM") else panic("PROGRAM isn't set")
  options = exec.Start {
    output: :pipe,
    error: :inherit,
    overrides: exec.any_environment(),
    settings: [
      exec.EnvVar { name: "OWNER_NAME", value: owner_name },
      exec.EnvVar { name: "OWNER_PASSWORD", value: owner_password },
    ],
  }

  :started(server) = exec.start(program, options) else panic("the server didn't start")
  if Exec.stream(server, :output)?.next() is none { panic("the server didn't start") }
  server
}

pub fn anyone() -> web.Client {
  web.Client { site: web.site(settings.url("URL") else panic("URL isn't set")), timeout: 120s }
}

pub fn owner() -> web.Client { logged_in(owner_name, owner_password) }

pub fn logged_in(name: Str, password: Str) -> web.Client {
  var api = anyone()
  login = Login { name, password }
  token = api.post_json<Joined>("/login", json.encode(login)).token
  api.auth = web.bearer_from_secret(copy token, settings.url("URL") else panic("URL isn't set"))
  api
}

pub fn put(api: web.Client, path: Url, body: Str) {
  _ = api.request(path, web.Request { method: "PUT", body: :bytes("application/json", body) })
}

// The longest list of changes is 48 MB.
pub fn get(api: web.Client, path: Url) -> Text {
  api.request(path, web.Request { max_body: 64 << 20 }).text()
}

pub fn read_at_once(path: Url) {
  api = anyone()
  _ = tasks.map_index(24, _ => get(api, path).size)
}

data Reviewed is Json { revision: Int, warning: Text? }
data Released is Json { number: Int }

pub fn release(api: web.Client, warning: Text? = none) -> Int {
  reviewed = Reviewed { ..api.get_json<Reviewed>("/draft"), warning }
  api.post_json<Released>("/editions", json.encode(reviewed)).number
}
