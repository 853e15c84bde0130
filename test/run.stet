// Releases the largest draft through the built server, on real sockets and files. The program's
// path is in PROGRAM, and its address in URL.
import exec
import json { Json }
import unix
import web
import ./support/drafting { invalid, put_name, put_page, put_rule }
import ./support/largest { fill_pages }
import ./support/served { anyone, get, owner, put, read_at_once, release, start }

data Broken is Json { examples: List<json.RawJson>, next: Text? }

// The limits are 500 rules of 4,000 bytes, and short alternatives cost the most for each byte.
fn fill_grammar(api: web.Client) {
  letters: List<Text> = "abcdefghijklmnopqrstuvwxyz".char_list().map(c => "{c}")
  names = letters + letters.flat_map(a => letters.map(b => a + b)).first_items(473)
  pairs: List<Text> = names.first_items(35).flat_map(a => letters.map(b => "{a} {b}"))
  alternatives = names + pairs
  for name in names { put_rule(api, name, alternatives.map(text => text[..])) }
}

// A page has up to 64 KiB, and here nearly all of it is signs.
fn fill_page_with_signs(api: web.Client) {
  put_page(api, "signs", List.filled_by(32, i => invalid("v{100 + i}{"+".repeat(1_990)}")))
}

fn count_broken(api: web.Client, edition: Int) -> Int {
  var count = 0, from = ""
  loop {
    part = api.get_json<Broken>("/editions/{edition}/no-longer-parse?from={from}")
    count += part.examples.size
    from = part.next else return count
  }
}

fn main() {
  var server = start()
  api = owner()

  fill_pages(api)
  put(api, "/draft/pages/p0", get(api, "/draft/pages/p0"))  // with its version

  put_rule(api, "program", ["program '+'", "NAME"])
  if release(api) != 1 { panic("the first edition has the wrong number") }

  put_rule(api, "program", ["NAME"])
  for page in 0..500 {
    _ = api.request("/draft/pages/p{page}", web.Request { method: "DELETE" })
  }

  if release(api) != 2 { panic("the second edition has the wrong number") }

  // Both editions are really on the disk.
  _ = exec.stop(server, :kill, 0s)
  server = start()
  last_example = "Valid example: v 4999{" a 1".repeat(20 * 95)}. End of example.\n"
  if not api.get("/editions/1/pages/p499/spoken").text().ends_with(last_example) {
    panic("a page is lost")
  }

  if count_broken(api, 2) != 5_000 { panic("an older example is lost") }

  fill_grammar(api)
  fill_page_with_signs(api)
  if release(api) != 3 { panic("the third edition has the wrong number") }

  // The largest page of the largest grammar is spoken again, by the longest name.
  put_name(api, "+", "b2".repeat(20))
  if release(api) != 4 { panic("the fourth edition has the wrong number") }
  respoken = get(anyone(), "/editions/3/pages/signs/spoken?names=latest")
  if not respoken.ends_with("example: v 131{" b 2".repeat(20 * 1_990)}. End of example.\n") {
    panic("a page isn't spoken by the latest names")
  }

  // An ordinary page of the largest edition takes all of that edition's examples to be spoken
  // again.
  ordinary = get(anyone(), "/editions/1/pages/p499/spoken?names=latest")
  if not ordinary.ends_with("example: v 4999{" b 2".repeat(20 * 95)}. End of example.\n") {
    panic("the largest edition isn't spoken by the latest names")
  }

  // A crowd can read each part of those editions.
  read_at_once("/editions/3")
  read_at_once("/editions/2/no-longer-parse")
  read_at_once("/editions/1/pages/p0")
  read_at_once("/editions/1/pages/p0/spoken")
  read_at_once("/editions/1/pages/p0?names=latest")
  read_at_once("/editions/3/pages/signs?names=latest")
  read_at_once("/editions/3/pages/signs/spoken?names=latest")

  // On Windows, :term is a kill.
  stopped = exec.stop(server, :term, 10s)
  if stopped is not :exited(0) and Process.system() is not :windows {
    panic("the server didn't stop cleanly")
  }
}
