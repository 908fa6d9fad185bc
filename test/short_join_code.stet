// A join code that's too short stops the server from starting. A scene can't set an empty variable,
// so this runs the built program.
import exec
import settings
import ./built_server { check }

fn main() {
  program = settings.program("PROGRAM") else panic("PROGRAM isn't set")
  codes: List<Setting> = ["", "fifteen-letters"]
  for code in codes {
    options = exec.Start {
      settings: [exec.EnvVar { name: "JOIN_CODE", value: code }],
      overrides: exec.any_environment(),
    }

    ended = exec.run(program, options, timeout: 60s)
    check(ended.status is :exited(2), "the server exits with 2")
    check(
      ended.error.contains("JOIN_CODE") and not ended.error.contains("fifteen"),
      "the message names the setting and not its value",
    )
  }
}
