import system { FakeEnv }

test "a worker can't share an operator's name or token" with Env = FakeEnv.new() {
  Env.vars["OPERATOR_TOKENS"] = "olga:olga-0123456789abcdef"
  Env.vars["WORKER_TOKENS"] = "ann:ann-0123456789abcdef"
  _ = Callers.from_settings()

  Env.vars["WORKER_TOKENS"] = each("olga:ann-0123456789abcdef", "ann:olga-0123456789abcdef")
  expect Callers.from_settings() fails refusal and "{refusal}".contains("can't share")
}
