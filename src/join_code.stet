// The code that keeps sign-up to staff, if whoever runs the server has set one.
import error
import settings
import sha256
import system
import server/account
import server/http { Request }
import server/rate

const min_bytes = 12

// A wrong code doesn't reach server/members' limit on sign-ups from one address, so it has its own
// at the same rate.
const wrong_codes = rate.Rate { name: "wrong_join_codes", n: 600, per: 1h, burst: 600 }

// It has only the code's hash, so there's no text to end up in a reply or the log.
pub type JoinCode = open | needed(hash: [u8; 32])

pub fn from_settings() -> JoinCode {
  secret = settings.secret("JOIN_CODE")

  // The secret is none for an empty variable too, and that mustn't leave sign-up open.
  if secret is none and not Env.names().has("JOIN_CODE") { return :open }

  code = secret?.expose().exact_bytes() else []
  if code.size < min_bytes {
    fail settings.invalid("JOIN_CODE", "must have at least {min_bytes} bytes")
  }

  :needed(sha256.sha256(code))
}

// Fails unless the request may sign up.
pub fn JoinCode.check(self, request: Request) {
  claim if self is :open { succeeds }
  claim if succeeds and self is :needed(expected) {
    any account.text_if_sent(read_from, field) returned sent {
      identical(read_from, request)
        and field == "code"
        and sent is some(text)
        and sha256.sha256(text) == expected
    }
  }

  :needed(hash) = self else return
  sent = account.text_if_sent(request, "code")

  // A guess is charged before it's compared, or one that's over the limit could still get in.
  address = "{request.source()}"
  charge =
    rate.try_charge(wrong_codes, address, 1) else fail rate.over_limit_error(wrong_codes, address)
  if sent is some(code) and sha256.constant_time_eq(sha256.sha256(code), hash) {
    rate.refund(wrong_codes, take charge)
  } else {
    rate.commit(take charge)
    fail error.forbidden("The join code is missing or wrong.", code: "bad_code")
  }
}
