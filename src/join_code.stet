// The code that a new customer needs, if the foundry has set one.
import settings { Secret }
import sha256

const min_characters = 16

pub type JoinCode { secret: Secret? }

pub fn JoinCode.from_env() -> JoinCode {
  // `settings` takes an empty variable for one that isn't set, which would let anyone in.
  if not Env.names().has("JOIN_CODE") { return JoinCode { secret: none } }
  secret = settings.secret("JOIN_CODE") else Secret.of("")
  if secret.expose().char_count() < min_characters {
    fail settings.invalid("JOIN_CODE", "has to be at least {min_characters} characters")
  }

  JoinCode { secret }
}

pub fn JoinCode.admits(self, sent: Text?) -> Bool {
  claim result
    == (@secret is none
      or (@secret is some(code) and sent is some(text) and text.bytes == code.expose().bytes))

  code = @secret else return true
  sent is some(text) and sha256.constant_time_eq(code.expose(), text)
}
