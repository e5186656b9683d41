import json
import server/scenarios { Reply, anonymous, start, start_command }
import ./main
import ./team { sign_up, with_server }

with scenarios

const code = "footnotes-spring-2027"

fn credentials(name: Str) -> json.Writer {
  json.object().put("name", name).put("password", "{name} password")
}

fn join_with(name: Str, sent: Str) -> Reply {
  anonymous().post("/join", credentials(name).put("code", sent).finish())
}

fn can_log_in(name: Str) -> Bool {
  anonymous().post("/login", credentials(name).finish()).status() == 200
}

test "once JOIN_CODE is set, joining needs it, and logging in doesn't" {
  with_server(() => {
    _ = sign_up("ann")
    start(["JOIN_CODE={code}"])
    expect can_log_in("ann")

    expect anonymous().post("/join", credentials("bo").finish()).status() == 403
    expect join_with("bo", "Footnotes-spring-2027").status() == 403 and not can_log_in("bo")
    expect join_with("bo", code).status() == 200 and can_log_in("bo")
  })
}

test "the server doesn't start with a JOIN_CODE of fewer than 16 characters" {
  short = each("", "short", "fifteen-letters", "ééééééééééééééé")
  scenarios.run(main.main, autostart: false, settings: ["JOIN_CODE={short}"], () => {
    server = start_command("")
    expect server.wait_for_exit(10s) == 2
    expect server.stderr().contains("JOIN_CODE: must have at least 16 characters")
    expect short == "" or not (server.stdout() + server.stderr()).contains(short)
  })
}
