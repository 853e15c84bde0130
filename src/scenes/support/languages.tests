// The small languages that scenes on several subjects draft.
import server/scenarios { TestClient }
import ../../samples { invalid, valid }
import ./people { appointed, owner }
import ./requests { name_all, name_symbol, put_page, put_rule, release_now }

pub fn draft_subtraction(by: TestClient) {
  expect put_rule(by, "program", ["program '-' NAME", "NAME"]) == 200
  expect name_symbol(by, "-", "minus") == 200
  expect put_page(by, "sums", [valid("a - b"), valid("a"), invalid("a -")]) == 200
}

// Returns the owner, who drafted it. It has no pages.
pub fn draft_arithmetic() -> TestClient {
  olga = owner()
  expect put_rule(olga, "program", ["program '-' NAME", "program '+' NAME", "NAME"]) == 200
  name_all(olga, [("-", "minus"), ("+", "plus")])
  olga
}

// With silent brackets, `a - (b - c)` and `a - b - c` sound alike.
pub fn draft_a_clash(by: TestClient) {
  expect put_rule(by, "program", ["program '-' term", "term"]) == 200
  expect put_rule(by, "term", ["NAME", "'(' program ')'"]) == 200
  expect name_symbol(by, "-", "minus") == 200
  expect name_symbol(by, "(", "") == 200 and name_symbol(by, ")", "") == 200
  expect put_page(by, "brackets", [valid("a - (b - c)")]) == 200
  expect put_page(by, "sums", [valid("a - b - c"), invalid("a -")]) == 200
}

pub fn draft_calls(by: TestClient) {
  expect put_rule(by, "program", ["'call' names", "'say' STRING"]) == 200
  expect put_rule(by, "names", ["NAME", "names NAME"]) == 200
  expect name_symbol(by, `"`, "quote") == 200
}

pub fn draft_printing(by: TestClient) {
  expect put_rule(by, "program", ["'print' sum"]) == 200
  expect put_rule(by, "sum", ["sum '+' product", "product"]) == 200
  expect put_rule(by, "product", ["product '*' atom", "atom"]) == 200
  expect put_rule(by, "atom", ["NAME", "NUMBER"]) == 200
  expect name_symbol(by, "+", "plus") == 200 and name_symbol(by, "*", "times") == 200
  codes: [Str] = ["print a + b * c", "print a + b + c", "print nothing", "print 4"]
  expect put_page(by, "sums", codes.map(code => valid(code))) == 200
}

// Returns the maintainer who released it as edition 1.
pub fn release_printing() -> TestClient {
  mia = appointed("mia", :maintainer)
  draft_printing(mia)
  expect release_now(mia).int_at("number") == 1
  mia
}

pub fn swap_precedence(by: TestClient) {
  expect put_rule(by, "sum", ["sum '*' product", "product"]) == 200
  expect put_rule(by, "product", ["product '+' atom", "atom"]) == 200
}

pub const atoms: [Str] = ["NAME", "STRING", "'(' sum ')'"]

// Returns the owner, who drafted it.
pub fn draft_statements() -> TestClient {
  olga = owner()
  expect put_rule(olga, "program", ["'print' sum", "'print' sum 'end'"]) == 200
  expect put_rule(olga, "sum", ["sum '+' atom", "sum '-' atom", "atom"]) == 200
  expect put_rule(olga, "atom", atoms) == 200
  name_all(olga, [("+", "plus"), ("-", "minus"), ("(", "open"), (")", "close")])
  name_all(olga, [(`"`, "quote"), ("_", "under")])
  olga
}

// Returns the owner, who released `print f()` with silent brackets.
pub fn release_silent_call() -> TestClient {
  olga = draft_statements()
  name_all(olga, [("(", ""), (")", "")])
  expect put_rule(olga, "atom", atoms + ["NAME '(' ')'"]) == 200
  expect put_page(olga, "sums", [valid("print f()"), invalid("")]) == 200
  expect release_now(olga).int_at("number") == 1
  olga
}
