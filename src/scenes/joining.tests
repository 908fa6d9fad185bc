// Joining, with a join code and without one.
import json
import server/scenarios { anonymous, checkpoint, count_writes_containing, start, stored_rows, wait }
import ../main { with_server }
import ./steps { can_log_in, is_refusal, join_with }

const right_code = "sixteen-letters!"

test "with a join code set, nobody joins without exactly that code" with scenarios {
  with_server(() => {
    start(["JOIN_CODE={right_code}"])
    expect join_with("ann", json.quote(right_code)).status() == 200

    near_misses = ["", "Sixteen-letters!", "sixteen-letters", "{right_code} ", "{right_code}\u{0}"]
    wrong_codes = near_misses.map(code => json.quote(code)) + ["null", "16", "true", "[]"]
    rows = stored_rows()
    for name in ["bo", "ann"] {
      expect is_refusal(join_with(name, none), 403, "bad_join_code")
      for code in wrong_codes {
        expect is_refusal(join_with(name, code), 403, "bad_join_code")
      }
    }

    for body in ["", "[", right_code] {
      expect is_refusal(anonymous().post("/join", body, :text), 403, "bad_join_code")
      expect is_refusal(anonymous().post("/join", body, :json), 403, "bad_join_code")
    }

    expect stored_rows() == rows and not can_log_in("bo")
    expect join_with("ann", json.quote(right_code)).status() == 409
    form = "name=bo&password=bo+password&code={right_code.percent_encode()}"
    expect anonymous().post("/join", form, :form).status() == 200
  })
}

test "a new join code keeps the accounts, and without one anyone joins" with scenarios {
  with_server(() => {
    start(["JOIN_CODE={right_code}"])
    expect join_with("ann", json.quote(right_code)).status() == 200

    start(["JOIN_CODE=different-code16"])
    expect can_log_in("ann")
    expect is_refusal(join_with("bo", json.quote(right_code)), 403, "bad_join_code")

    start(["JOIN_CODE="])  // A scene takes this to unset it.
    expect join_with("bo", none).status() == 200
    expect join_with("cy", `"wrong"`).status() == 200 and join_with("di", "16").status() == 200
  })
}

test "the join code is never logged, stored or shown" with scenarios {
  with_server(() => {
    since = checkpoint()
    start(["JOIN_CODE={right_code}"])
    for code in [right_code, right_code, "wrong", "{right_code}?"] {
      body =
        json.object().put("name", "ann").put("password", "ann password").put("code", code).finish()
      joiner = anonymous().with_header("idempotency-key", "join-{code.size}")
      expect not joiner.post("/join", body).contains(right_code)
    }

    wait(1m)
    expect since.places_reached(right_code) == [] and count_writes_containing(right_code) == 0
  })
}
