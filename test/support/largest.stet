// The largest manual, which two scripts draft.
import json
import web
import ./served { put }

// The limits are 500 pages of 64 KiB, and 5,000 examples of 500,000 bytes in all.
pub fn fill_pages(api: web.Client) {
  longest_name = "a1".repeat(20)  // This is spoken as 40 words.
  put(api, "/draft/names", json.object().put("symbol", "+").put("spoken", longest_name).finish())

  prose = json.object().put("type", "prose").put("text", "x".repeat(63_000)).finish()
  for page in 0..500 {
    var blocks: List<Text> = [prose]
    for i in 0..10 {
      code = "v{(page * 10 + i).zero_pad(4)}{"+".repeat(95)}"
      blocks.push(
        json.object().put("type", "example").put("code", code).put("marked", "valid").finish()
      )
    }

    put(api, "/draft/pages/p{page}", `{"title":"A page","blocks":[` + blocks.join(",") + "]}")
  }
}
