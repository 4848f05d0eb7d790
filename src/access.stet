// Who may call. Operators are the server's staff, and workers are signed in with no role.
import settings
import server/auth
import server/config
import server/http

pub const operator_role = 1

pub type Callers { operators: config.Tokens, workers: config.Tokens }

pub fn Callers.from_settings() -> Callers {
  operators = config.tokens_from_env("OPERATOR_TOKENS")
  workers = config.tokens_from_env("WORKER_TOKENS")

  // A name in both lists would be one caller, so a worker could be sent an operator's stored reply.
  if operators.overlaps(workers) or workers.names().any(name => operators.has(name)) {
    fail settings.invalid("WORKER_TOKENS", "can't share a name or a token with OPERATOR_TOKENS")
  }

  Callers { operators, workers }
}

pub fn Callers.sign_in(self, request: http.SignInRequest) -> auth.SignIn<Text> {
  if auth.verify_token(request.bearer(), @operators) is some(proof) {
    return auth.by_proof(proof, operator_role)
  }

  auth.by_token(request.bearer(), @workers)
}
