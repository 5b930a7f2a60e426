// Checks that the server won't start with a join code that's too short. A scene can't do that,
// since it has no empty variables.
import exec
import io
import settings
import system { Setting }

fn main() {
  program = settings.program("PROGRAM") else panic("PROGRAM isn't set")
  codes: List<Setting> = ["eleven byte", ""]
  for code in codes {
    how = exec.Start { settings: [exec.EnvVar { name: "JOIN_CODE", value: code }] }
    ran = exec.run(program, how, timeout: 30s)
    if ran.status is not :exited(2) { panic("the server didn't refuse the code \"{code}\"") }

    said = concat([ran.unchecked_output, ran.error])
    if not said.contains("JOIN_CODE") { panic("the message doesn't name JOIN_CODE") }
    if said.contains("eleven") { panic("the message shows the code") }
    if io.exists("data") { panic("the server made its data folder") }
  }
}
