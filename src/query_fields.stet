// The server library ignores a query's unknown fields, so a misspelled one would get the answer to
// a different question. Every handler starts by refusing them here, as main.stet claims.
import error
import url
import server/http { Request }

// Fails unless each field in the request's query is one of those in the handler's record `_query`.
pub fn refuse_others<Query: record of http.Query>(request: Request, _query: Query) {
  var known = List<Str>()
  for part in Query { known.push(part.name) }
  (_, sent) = request.target().cut('?')
  for field in url.parse_query(sent else "") {
    if not known.has(field.name) {
      fail error.with_field(
        error.bad_request("isn't a known field", code: "unknown_name"),
        field.name,
      )
    }
  }
}

data NoFields {}

pub fn refuse_all(request: Request) { refuse_others(request, NoFields {}) }
