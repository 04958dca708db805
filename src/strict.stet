// Refuses what the library would skip: a name in the query, or a body, that a route doesn't take.
// Whoever sent it may have meant it as a filter, and would then act on more jobs than they knew.
import error
import json { Json }
import url
import server/http { Request }

// Each kind of caller in access.stet calls this, so it covers every route but /healthz.
pub fn check_request(request: Request) {
  (_, query) = request.target().cut('?')
  names = query_names(request.method, request.route())
  if not url.parse_query(query else "").all(param => names.has(param.name)) {
    fail error.bad_request("The query has a name that this route doesn't take.")
  }

  // The library won't read a GET's body, so this goes by its size. `{}` has no room for a filter.
  if request.method is "GET" | "HEAD" and request.has_body() {
    if request.header("content-length") != "2" { fail error.bad_request("A GET takes no body.") }
  }
}

table query_names(method: Str, route: Str) -> [Str] {
  "GET" or "HEAD" | "/jobs"                          => ["cursor", "limit", "state", "kind"]
  "GET" or "HEAD" | "/jobs/:id/attempts" or "/kinds" => ["cursor", "limit"]
  _               | _                                => []
}

data NoFields is Json {}

// For a POST that takes nothing in its body.
pub fn check_no_fields(body: http.Body) {
  if body.bytes.is_empty() { return }
  _ = json.decode_strict<NoFields>(body.bytes) catch _ {
    fail error.bad_request("The body has to be empty or \{}.")
  }
}
