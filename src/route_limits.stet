// The limits that the route modules share, and how a list goes on past its limit.
import server/http

pub const max_body = 65_536

// For a route that parses examples, with room for the largest draft.
pub const parsing = http.Options { cpu: 60s, time_limit: 120s, memory: 1 << 30 }

// A longer list is sent in parts.
pub const max_listed = 100

// `from` is the `next` of a list's previous reply.
pub data Cursor is http.Query { from: Text = "" }
