import json
import server/scenarios { Reply, anonymous, checkpoint, kill, start, start_command }
import ./main
import ./team { new_session, sign_up, team_with_start, with_server }

with scenarios

const code = "footnotes-spring-2027"

fn credentials(name: Str) -> json.Writer {
  json.object().put("name", name).put("password", "{name} password")
}

fn join_with(name: Str, sent: Str) -> Reply {
  anonymous().post("/join", credentials(name).put("code", sent).finish())
}

fn can_log_in(name: Str) -> Bool {
  anonymous().post("/login", credentials(name).finish()).status() == 200
}

test "once JOIN_CODE is set, joining needs it, and logging in doesn't" {
  with_server(() => {
    _ = sign_up("ann")
    start(["JOIN_CODE={code}"])
    expect can_log_in("ann")

    expect anonymous().post("/join", credentials("bo").finish()).status() == 403
    expect join_with("bo", "Footnotes-spring-2027").status() == 403 and not can_log_in("bo")
    expect join_with("bo", code).status() == 200 and can_log_in("bo")
  })
}

test "the server doesn't start with a JOIN_CODE of fewer than 16 characters" {
  short = each("", "short", "fifteen-letters", "ééééééééééééééé")
  scenarios.run(main.main, autostart: false, () => {
    server = start_command("JOIN_CODE={short}")
    expect server.wait_for_exit(10s) == 2
    expect server.stderr().contains("JOIN_CODE: must have at least 16 characters")
    expect short == "" or not (server.stdout() + server.stderr()).contains(short)
  })
}

// The code with each letter dropped, doubled or in capitals, each start of it, and it with padding.
fn near_misses() -> List<Text> {
  var misses: List<Text> = [" {code}", "{code} ", "{code}\n", "{code}\u{0}", "{code}\u{200b}"]
  for at in 0..code.size {
    (before, letter, after) = (code[..at], code[at..at + 1], code[at + 1..])
    misses.extend([
      copy before,
      before + after,
      before + letter + letter + after,
      before + letter.upper_ascii() + after,
    ])
  }

  misses.filter(miss => miss != code)
}

// A name that's taken gets the same answer, so a stranger can't learn who has an account.
test "nothing but the exact code makes an account, and it's never in a reply or the log" {
  name = each("bo", "ann")
  with_server(() => {
    _ = sign_up("ann")
    since = checkpoint()
    start(["JOIN_CODE={code}"])

    var replies = near_misses().map(miss => join_with(name, miss))
    unsent = credentials(name).finish()
    for value in [
      "null",
      "true",
      "2027",
      json.encode([code]),
      json.object().put("code", code).finish(),
    ] {
      replies.push(anonymous().post("/join", "\{\"code\":{value},{unsent[1..]}"))
    }

    form = "name={name}&password={name}+password"
    for body in [form, "{form}&code=", "{form}&Code={code}"] {
      replies.push(anonymous().post("/join", body, :form))
    }

    for body in ["", "\{", "[]", unsent] {
      replies.push(anonymous().post("/join?code={code}", body))
    }

    for at, reply in replies {
      expect (at, reply.status()) == (at, 403) and not reply.contains(code)
    }

    expect not can_log_in("bo")

    joined = anonymous().post("/join", "name=bo&password=bo+password&code={code}", :form)
    expect joined.status() == 200 and not joined.contains(code)
    expect since.places_reached(code) == []
  })
}

test "a code of 16 characters will do, and none is needed without the setting" {
  with_server(() => {
    expect join_with("ann", "anything").status() == 200
    start(["JOIN_CODE=sixteen letters "])
    expect join_with("bo", "sixteen letters").status() == 403
    expect join_with("bo", "sixteen letters ").status() == 200
  })
}

test "logging out ends just that session, even after a restart" {
  with_server(() => {
    team = team_with_start()
    second = new_session("bo")
    expect team.bo.post("/logout", "").status() == 204
    for _ in 0..2 {
      expect team.bo.get(team.path).status() == 401 and second.get(team.path).status() == 200
      kill()
      start([])
    }
  })
}
