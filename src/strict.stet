// Adds routes that take only what their handlers' parameters name. The library would skip any other
// name in the query, or a body. But whoever sent it may have meant it as a filter, and would then
// act on more jobs than they knew.
import error
import format
import json { Json }
import serving
import url
import server/http { Input, Reply, Request, SignedIn }
import server/marks
import server/verbs { Route, Verbs }
import ./access { Audience, OneOf }

// This and `write` stand in for the router's methods, which don't take access.stet's callers.
pub inline fn read<Who: Audience, Inputs: record of Input + Named, R: Reply>(
  edit router: http.Router<Text>,
  route: Route<http.Reads, Text, Checked<Who, Inputs>, Inputs, R>,
  handler: exposed fn(
    OneOf<Who>,
    ..Inputs,
  ) -> R fails error.Error | json.Error allowing serving.Traceless and marks.InRead,
) {
  from handler

  router.read(route, (checked: Checked<Who, Inputs>, ..inputs) => handler(checked.caller, ..inputs))
}

// The handler has to have a parameter for its body, even if that's `NoFields`.
pub inline fn write<Who: Audience, Inputs: record of Input + Named, R: Reply>(
  edit router: http.Router<Text>,
  route: Route<http.Writes, Text, Checked<Who, Inputs>, Inputs, R>,
  handler: concurrent fn(OneOf<Who>, ..Inputs) -> R fails error.Error | json.Error,
) {
  from handler

  _ = has_body<Inputs>
  router.write(
    route,
    (checked: Checked<Who, Inputs>, ..inputs) => handler(checked.caller, ..inputs),
  )
}

// This is worked out as the program is built, so a write that would skip its body doesn't compile.
const has_body<Inputs: record of Input + Named>: () = require_body<Inputs>()

fn require_body<Inputs: record of Input + Named>() fails Refused {
  for _part<Parameter> in Inputs {
    if Parameter.source == :body { return }
  }

  fail Refused { message: "A write's handler needs a parameter for its body, such as `NoFields`." }
}

// The names in the query that a handler's parameter reads.
pub trait Named { const names: List<Str> }

every http.Query is Named {
  names = format.names_of<Self, http.InQuery>()
}

every other type is Named {
  names = []
}

const query_names<Inputs: record of Input + Named>: List<Str> = {
  var names = List<Str>()
  for _part<Parameter> in Inputs { names.extend(Parameter.names) }
  names
}

// A caller who may use the route, and whose query has nothing that the handler would skip.
pub check Checked<Who, Inputs> { caller: OneOf<Who> }

pub data Asked { request: Request }

pub Checked<Who: Audience, Inputs: record of Input + Named> is verbs.Caller<Text> {
  checks = [access.role_names<Who>]
  fn admit(
    take by: SignedIn<Text>,
    given: Asked,
    edit _tx: verbs.NoDatabase,
  ) -> Checked<Who, Inputs> {
    caller = access.admit<Who>(by)  // This is first, so that one who may not use a route gets 403.
    check_request(given.request, query_names<Inputs>)
    Checked { caller }
  }
}

fn check_request(request: Request, names: [Str]) {
  (_, query) = request.target().cut('?')
  if not url.parse_query(query else "").all(param => names.has(param.name)) {
    fail error.bad_request("The query has a name that this route doesn't take.")
  }

  // The library won't read a GET's body, so this goes by its size. `{}` has no room for a filter.
  if request.method is "GET" | "HEAD" and request.has_body() {
    if request.header("content-length") != "2" { fail error.bad_request("A GET takes no body.") }
  }
}

// The body of a POST that takes nothing in it.
pub type NoFields {}

data EmptyObject is Json {}

pub NoFields is Input {
  source = :body
  fn read(request: Request, _name: Str) -> NoFields {
    sent = request.any_sent()
    if sent.body().is_empty() { return NoFields {} }
    _ = json.decode_strict<EmptyObject>(sent.body()) catch _ {
      fail error.bad_request("The body has to be empty or \{}.")
    }

    NoFields {}
  }
}
