// Who may call the server. Each token makes its holder a producer, a worker or an operator.
import error
import settings
import server/auth
import server/config
import server/http { SignedIn }
import server/verbs
import ./job { Job }
import ./strict

pub type Role = producer | worker | operator

pub type Tokens { producers: config.Tokens, workers: config.Tokens, operators: config.Tokens }

// The library takes callers with one name for one user, so no name may have two roles.
pub fn tokens_from_env() -> Tokens {
  producers = config.tokens_from_env("PRODUCER_TOKENS")
  workers = config.tokens_from_env("WORKER_TOKENS")
  operators = config.tokens_from_env("OPERATOR_TOKENS")
  if overlap(workers, producers) {
    fail settings.invalid("WORKER_TOKENS", "it shares a name or a token with PRODUCER_TOKENS")
  }

  if overlap(operators, producers) or overlap(operators, workers) {
    fail settings.invalid("OPERATOR_TOKENS", "it shares a name or a token with another role")
  }

  Tokens { producers, workers, operators }
}

fn overlap(some_tokens: config.Tokens, others: config.Tokens) -> Bool {
  some_tokens.overlaps(others) or some_tokens.names().any(name => others.has(name))
}

pub fn Tokens.sign_in(self, request: http.SignInRequest) -> auth.SignIn<Text> {
  if auth.verify_token(request.bearer(), @producers) is some(holder) {
    return auth.by_proof(holder, Int(Role.producer))
  }

  if auth.verify_token(request.bearer(), @workers) is some(holder) {
    return auth.by_proof(holder, Int(Role.worker))
  }

  auth.by_proof(auth.verify_token(request.bearer(), @operators), Int(Role.operator))
}

fn has_role(caller: SignedIn<Text>, role: Role) -> Bool { caller.role == Int(role) }

// A caller's request is checked after their role, so that one who may not use a route gets 403.
pub data Asked { request: http.Request }

pub check Producer { pub caller: SignedIn<Text> }

pub Producer is verbs.Caller<Text> {
  checks = ["producer"]
  fn admit(take by: SignedIn<Text>, given: Asked, edit _tx: verbs.NoDatabase) -> Producer {
    if not has_role(by, :producer) { fail error.forbidden() }
    strict.check_request(given.request)
    Producer { caller: by }
  }
}

pub check Worker { pub caller: SignedIn<Text> }

pub Worker is verbs.Caller<Text> {
  checks = ["worker"]
  fn admit(take by: SignedIn<Text>, given: Asked, edit _tx: verbs.NoDatabase) -> Worker {
    if not has_role(by, :worker) { fail error.forbidden() }
    strict.check_request(given.request)
    Worker { caller: by }
  }
}

pub check Operator { pub caller: SignedIn<Text> }

pub Operator is verbs.Caller<Text> {
  checks = ["operator"]
  fn admit(take by: SignedIn<Text>, given: Asked, edit _tx: verbs.NoDatabase) -> Operator {
    if not has_role(by, :operator) { fail error.forbidden() }
    strict.check_request(given.request)
    Operator { caller: by }
  }
}

// An operator, or a producer who is asking about a job of their own.
pub check Reader { pub caller: SignedIn<Text> }

pub Reader is verbs.Caller<Text> {
  checks = ["producer or operator"]
  fn admit(take by: SignedIn<Text>, given: Asked, edit _tx: verbs.NoDatabase) -> Reader {
    if not has_role(by, :producer) and not has_role(by, :operator) { fail error.forbidden() }
    strict.check_request(given.request)
    Reader { caller: by }
  }
}

pub fn Reader.may_see(self, job: Job) -> Bool {
  has_role(@caller, :operator) or job.producer == @caller.id
}
