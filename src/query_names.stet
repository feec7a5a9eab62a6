// The server library drops a query's unknown names, so a route that can't afford that checks them.
// It takes its other inputs as `http.Later`, so that a name is said before any fault in those.
import error
import url
import server/http { Request }

// Fails as the library does for an unknown field in a body.
pub fn check(request: Request, known: [Str]) {
  spec sent = url.parse_query(request.target().cut('?').1 else "")
  claim succeeds == every param in sent { known.has(param.name) }

  (_, query) = request.target().cut('?')
  for param in url.parse_query(query else "") {
    if not known.has(param.name) {
      fail error.with_field(
        error.bad_request("isn't a known field", code: "unknown_name"),
        param.name,
      )
    }
  }
}
