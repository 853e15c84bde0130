// Saves the parts of a draft.
import json
import web
import ./served { put }

pub fn put_rule(api: web.Client, name: Str, alternatives: [Str]) {
  put(api, "/draft/rules/{name}", json.object().put("alternatives", alternatives).finish())
}

pub fn put_name(api: web.Client, symbol: Str, spoken: Str) {
  put(api, "/draft/names", json.object().put("symbol", symbol).put("spoken", spoken).finish())
}

// Each block is the JSON from `prose`, `valid` or `invalid`.
pub fn put_page(api: web.Client, slug: Str, blocks: [Text]) {
  put(api, "/draft/pages/{slug}", `{"title":"A page","blocks":[` + blocks.join(",") + "]}")
}

pub fn prose(text: Str) -> Text {
  json.object().put("type", "prose").put("text", text).finish()
}

pub fn valid(code: Str) -> Text { example(code, "valid") }

pub fn invalid(code: Str) -> Text { example(code, "invalid") }

fn example(code: Str, marked: Str) -> Text {
  json.object().put("type", "example").put("code", code).put("marked", marked).finish()
}
