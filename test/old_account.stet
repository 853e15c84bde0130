// Someone who joined an older build by an email address can still log in and leave. A real password
// hash only matches in the built server.
import exec
import io
import web
import ./support/served { logged_in, start }

const before_keywords = embed "../src/scenes/old_data/before_keywords/"

fn main() {
  io.make_folders("data")
  for (name, bytes) in before_keywords { io.save("data/{name}", bytes) }

  server = start()
  _ = logged_in("ann@example.com", "ann password").request("/me", web.Request { method: "DELETE" })
  _ = exec.stop(server, :term, 10s)
}
