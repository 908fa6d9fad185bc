import system { FakeEnv }

with Env = FakeEnv.new()

test "a join code needs 16 characters, however many bytes they take" {
  Env.vars["JOIN_CODE"] = each("", "short", "x".repeat(15), "é".repeat(15))
  expect JoinCode.from_env() fails settings.Invalid { .. }

  Env.vars["JOIN_CODE"] = "é".repeat(16)
  code = JoinCode.from_env()
  expect code.admits("é".repeat(16)) and not code.admits(none)
}
