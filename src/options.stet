// The server library drops a query's unknown names, and a body that isn't read. A route that can't
// afford that checks them here. It takes its other inputs as `http.Later`, so that these faults are
// said first.
import url
import server/http { Request }
import ./refusals { bad_field }

// Fails as the library does for an unknown field in a body.
pub fn check_names(request: Request, known: [Str]) {
  spec sent = url.parse_query(request.target().cut('?').1 else "")
  claim succeeds == every param in sent { known.has(param.name) }

  (_, query) = request.target().cut('?')
  for param in url.parse_query(query else "") {
    if not known.has(param.name) {
      fail bad_field(param.name, "isn't a known field", code: "unknown_name")
    }
  }
}

// For a download or a removal, neither of which reads a body.
pub fn check_names_and_no_body(request: Request, known: [Str]) {
  check_names(request, known)
  check_no_body(request)
}

// A GET can't take an `http.Body`, and `has_body` is true of an empty body that's sent in chunks.
fn check_no_body(request: Request) {
  if not request.any_sent().body().is_empty() {
    fail bad_field("body", "has to be empty, since it would be ignored")
  }
}
