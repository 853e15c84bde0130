// Each edition's list of the older examples that it can't parse.
import json
import server/scenarios { TestClient, anonymous }
import ../edition { BrokenExample, OlderExample }
import ../samples { invalid, valid }
import ./support/languages { draft_subtraction }
import ./support/people { appointed, owner }
import ./support/requests {
  name_symbol, no_longer_parse, put_page, put_rule, release_now, revision_now,
}
import ./support/server { lose_power_and_restart, with_server }

test "an edition lists what any earlier one called valid, and it can't parse" with scenarios {
  with_server(() => {
    mia = appointed("mia", :maintainer)
    draft_subtraction(mia)
    expect release_now(mia).status() == 201

    // The second edition drops the page, and the third drops the syntax.
    expect mia.delete("/draft/pages/sums").status() == 204 and release_now(mia).status() == 201
    expect put_rule(mia, "program", ["NAME"]) == 200 and release_now(mia).status() == 201
    expect put_rule(mia, "program", ["NAME '-' NAME"]) == 200 and release_now(mia).status() == 201

    expect no_longer_parse(1).json_at("examples") == "[]"
    expect no_longer_parse(2).json_at("examples") == "[]"
    expect no_longer_parse(3).json_at("examples")
      == `[{"example":{"code":"a - b","spoken":"a minus b","edition":1,"page":"sums"},"verdict":"no_parse"}]`
    expect no_longer_parse(4).int_at("examples.size") == 1
    expect no_longer_parse(4).text_at("examples.0.example.code") == "a"
    expect no_longer_parse(5).status() == 404
  })
}

test "an example that two editions published is listed once, as it last appeared" with scenarios {
  with_server(() => {
    mia = appointed("mia", :maintainer)
    draft_subtraction(mia)
    expect release_now(mia).status() == 201

    expect put_page(mia, "sums", []) == 200 and put_page(mia, "moved", [valid("a - b")]) == 200
    expect name_symbol(mia, "-", "less") == 200 and release_now(mia).status() == 201

    // Being published as invalid doesn't count as appearing.
    expect put_rule(mia, "program", ["NAME"]) == 200 and name_symbol(mia, "-", "dash") == 200
    expect put_page(mia, "moved", [invalid("a - b")]) == 200 and release_now(mia).status() == 201
    expect put_page(mia, "moved", []) == 200 and release_now(mia).status() == 201

    for number in [3, 4] {
      expect no_longer_parse(number).json_at("examples")
        == `[{"example":{"code":"a - b","spoken":"a less b","edition":2,"page":"moved"},"verdict":"no_parse"}]`
    }
  })
}

test "a long list of older examples comes in parts" with scenarios {
  with_server(() => {
    mia = appointed("mia", :maintainer)
    expect put_rule(mia, "program", ["NAME"]) == 200
    expect put_page(mia, "names", List.filled_by(150, i => valid("a{i}"))) == 200
    expect release_now(mia).status() == 201
    expect put_rule(mia, "program", ["NUMBER"]) == 200 and put_page(mia, "names", []) == 200
    expect release_now(mia).status() == 201

    first = no_longer_parse(2)
    rest = anonymous().get("/editions/2/no-longer-parse?from={first.text_at("next")}")
    expect first.int_at("examples.size") == 100 and rest.int_at("examples.size") == 50
  })
}

// In this small language an example is one word, which parses just when the grammar has it.
type Word = red | green | blue
type Sheet = first | second

type Action =
  | toggle_word(Word)
  | rename(Word, Word)
  | show(Sheet, Word)
  | remove(Sheet)
  | release(mends_marks: Bool)
  | crash

type Actions = List<Action> where 12 <= it.size <= 24

type PlainManual {
  words: Set<Word> = Set.of(Word.all),
  names: Map<Word, Word> = Map(),
  pages: Map<Sheet, (Word, Bool)> = Map(),  // each page's example, and whether it's marked valid
  once_valid: Map<Word, OlderExample> = Map(),
  broken: List<List<BrokenExample>> = [],  // by edition
}

fn PlainManual.put_grammar(self, by: TestClient) {
  words: List<Text> = @words.keys().map(word => "'{word}'")
  expect put_rule(by, "program", ["NUMBER"] + words.map(word => word[..])) == 200
}

fn PlainManual.show(edit self, by: TestClient, sheet: Sheet, word: Word) {
  is_valid = @words.has(word)
  @pages[sheet] = (word, is_valid)
  expect put_page(by, sheet.name, [if is_valid { valid(word.name) } else { invalid(word.name) }])
    == 200
}

fn PlainManual.spoken(self, word: Word) -> Text { (@names.get(word) else word).name }

fn PlainManual.is_held(self) -> Bool {
  examples = @pages.values()
  if examples.any(((word, is_valid)) => is_valid != @words.has(word)) { return true }
  [(a, is_a_valid), (b, is_b_valid)] = examples else return false
  a != b and @spoken(a) == @spoken(b) and (is_a_valid or is_b_valid)
}

fn PlainManual.release(edit self) {
  var broken = List<BrokenExample>()
  for word, example in @once_valid {
    if not @words.has(word) { broken.push(BrokenExample { example, verdict: :no_parse }) }
  }

  @broken.push(broken)
  for sheet in Sheet.all {
    if @pages.get(sheet) is some((word, true)) {
      @once_valid[word] = OlderExample {
        code: word.name,
        spoken: @spoken(word),
        edition: @broken.size,
        page: sheet.name,
      }
    }
  }
}

test "releases and their older examples agree with a plain model" (actions: Actions)
    with scenarios {
  set_time_limit(5m)
  with_server(() => {
    olga = owner()
    var model = PlainManual {}, released = -1
    model.put_grammar(olga)
    opening: List<Action> = [:show(:first, :red), :show(:second, :green), :release(true)]
    for action in opening + actions {
      match action {
        :toggle_word(word) => {
          if not model.words.swap_remove(word) { model.words.add(word) }
          model.put_grammar(olga)
        }
        :rename(word, name) => {
          model.names[word] = name
          expect name_symbol(olga, word.name, name.name) == 200
        }
        :show(sheet, word) => model.show(olga, sheet, word)
        :remove(sheet) => if model.pages.swap_remove(sheet) is not none {
          expect olga.delete("/draft/pages/{sheet}").status() == 204
        }
        :release(mends_marks) => {
          if mends_marks {
            for sheet, (word, _) in copy model.pages { model.show(olga, sheet, word) }
          }

          reply = release_now(olga)
          if model.is_held() {
            expect reply.text_at("error") == "held"
          } else if released == revision_now(olga) {
            expect reply.text_at("error") == "already_released"
          } else {
            model.release()
            expect reply.int_at("number") == model.broken.size
            released = reply.int_at("revision")
          }
        }
        :crash => lose_power_and_restart()
      }
    }

    for index, expected in model.broken {
      listed = json.decode<List<BrokenExample>>(no_longer_parse(index + 1).json_at("examples"))
      expect listed.size == expected.size and expected.all(each => listed.has(each))
    }
  })
}
