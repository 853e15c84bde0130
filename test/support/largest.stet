// The largest manual, which two scripts draft.
import web
import ./drafting { prose, put_name, put_page, valid }

// The limits are 500 pages of 64 KiB, and 5,000 examples of 500,000 bytes in all.
pub fn fill_pages(api: web.Client) {
  put_name(api, "+", "a1".repeat(20))  // This is the longest name, and is spoken as 40 words.

  padding = prose("x".repeat(63_000))
  for page in 0..500 {
    examples = List.filled_by(10, i => valid("v{(page * 10 + i).zero_pad(4)}{"+".repeat(95)}"))
    put_page(api, "p{page}", [padding] + examples)
  }
}
