// Every route but /healthz, for the tests that try them all. It's written out by hand, so that it
// doesn't share a slip with routes.stet.
import server/scenarios { served_routes }
import ./clients { with_server }

pub data Endpoint {
  method: Text,
  pattern: Text,
  callers: List<Text> = ["olga"],  // shop is a producer, wes is a worker and olga is an operator
  bare_status: Int = 200,          // what they get about a running job, with no query and no body
  query: Text = "",                // this and `body` make a request that works
  body: Text = "\{}",
  query_names: List<Text> = [],  // all that it takes
  body_names: List<Text> = [],
}

const paging: List<Text> = ["cursor", "limit"]
const batch_filters: List<Text> = ["producer", "submitted_from", "submitted_before", "min_attempts"]

pub const endpoints: List<Endpoint> = [
  Endpoint {
    method: "POST",
    pattern: "/jobs",
    callers: ["shop"],
    bare_status: 400,
    body: `{"kind":"mail","payload":1}`,
    body_names: ["kind", "payload", "priority", "max_attempts", "unique_key"],
  },
  Endpoint { method: "GET", pattern: "/jobs/:id", callers: ["shop", "olga"] },
  Endpoint {
    method: "POST",
    pattern: "/claims",
    callers: ["wes"],
    bare_status: 400,
    body: `{"kinds":["mail"]}`,
    body_names: ["kinds", "lease_seconds"],
  },
  Endpoint {
    method: "PUT",
    pattern: "/jobs/:id/attempts/:attempt",
    callers: ["wes"],
    bare_status: 400,
    body: `{"outcome":"success"}`,
    body_names: ["outcome", "message"],
  },
  Endpoint { method: "GET", pattern: "/jobs/:id/attempts", query_names: paging },
  Endpoint { method: "POST", pattern: "/jobs/:id/revive", bare_status: 409 },
  Endpoint { method: "POST", pattern: "/jobs/:id/park" },
  Endpoint {
    method: "GET",
    pattern: "/jobs",
    bare_status: 400,
    query: "state=waiting&",
    query_names: paging + ["state", "kind"],
  },
  Endpoint { method: "GET", pattern: "/kinds", query_names: paging },
  Endpoint { method: "GET", pattern: "/kinds/:name" },
  Endpoint { method: "POST", pattern: "/kinds/:name/hold" },
  Endpoint { method: "POST", pattern: "/kinds/:name/release" },
  Endpoint {
    method: "POST",
    pattern: "/kinds/:name/park",
    bare_status: 400,
    body_names: batch_filters,
  },
  Endpoint {
    method: "POST",
    pattern: "/kinds/:name/revive",
    bare_status: 400,
    body_names: batch_filters + ["parked_for"],
  },
  Endpoint { method: "GET", pattern: "/totals" },
]

// Returns the path for this job, its first attempt and the kind "mail".
pub fn Endpoint.path(self, id: Str) -> Text {
  @pattern.replace(":id", id).replace(":attempt", "1").replace(":name", "mail")
}

pub fn Endpoint.target(self, id: Str) -> Text { "{@path(id)}?{@query}" }

test "every route is listed in `endpoints`" with scenarios {
  with_server(() => {
    served = served_routes().map(((method, pattern)) => "{method} {pattern}")
    listed = endpoints.map(endpoint => "{endpoint.method} {endpoint.pattern}")
    expect served.sorted() == (listed + ["GET /healthz"]).sorted()
  })
}
