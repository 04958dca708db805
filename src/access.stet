// Who may call the server. Each token makes its holder a producer, a worker or an operator.
import error
import settings
import server/auth
import server/config
import server/http { SignedIn }
import ./job { Job }

pub type Role = producer | worker | operator

pub type Tokens { producers: config.Tokens, workers: config.Tokens, operators: config.Tokens }

// The library takes callers with one name for one user, so no name may have two roles.
pub fn tokens_from_env() -> Tokens {
  producers = config.tokens_from_env("PRODUCER_TOKENS")
  workers = config.tokens_from_env("WORKER_TOKENS")
  operators = config.tokens_from_env("OPERATOR_TOKENS")
  if overlap(workers, producers) {
    fail settings.invalid("WORKER_TOKENS", "it shares a name or a token with PRODUCER_TOKENS")
  }

  if overlap(operators, producers) or overlap(operators, workers) {
    fail settings.invalid("OPERATOR_TOKENS", "it shares a name or a token with another role")
  }

  Tokens { producers, workers, operators }
}

fn overlap(some_tokens: config.Tokens, others: config.Tokens) -> Bool {
  some_tokens.overlaps(others) or some_tokens.names().any(name => others.has(name))
}

pub fn Tokens.sign_in(self, request: http.SignInRequest) -> auth.SignIn<Text> {
  if auth.verify_token(request.bearer(), @producers) is some(holder) {
    return auth.by_proof(holder, Int(Role.producer))
  }

  if auth.verify_token(request.bearer(), @workers) is some(holder) {
    return auth.by_proof(holder, Int(Role.worker))
  }

  auth.by_proof(auth.verify_token(request.bearer(), @operators), Int(Role.operator))
}

fn has_role(caller: SignedIn<Text>, role: Role) -> Bool { caller.role == Int(role) }

// The roles that may use a route.
pub trait Audience { const roles: List<Role> }

pub type Producers {}
pub type Workers {}
pub type Operators {}
pub type Readers {}

pub Producers is Audience { roles = [:producer] }
pub Workers is Audience { roles = [:worker] }
pub Operators is Audience { roles = [:operator] }
pub Readers is Audience { roles = [:producer, :operator] }

pub const role_names<Who: Audience>: Text = Who.roles.map(role => role.name).join(" or ")

// A caller who has one of the audience's roles. A handler takes one to say who may call it.
pub check OneOf<Who> { pub caller: SignedIn<Text> }

pub type Producer = OneOf<Producers>
pub type Worker = OneOf<Workers>
pub type Operator = OneOf<Operators>
pub type Reader = OneOf<Readers>

pub fn admit<Who: Audience>(take caller: SignedIn<Text>) -> OneOf<Who> {
  if not Who.roles.any(role => has_role(caller, role)) { fail error.forbidden() }
  OneOf { caller }
}

// A producer sees only its own jobs.
pub fn may_see(reader: Reader, job: Job) -> Bool {
  has_role(reader.caller, :operator) or job.producer == reader.caller.id
}
