// What the scenes share: a project with its team.
import server/scenarios { TestClient, anonymous, as_user }

pub fn sign_up(name: Str) -> TestClient {
  as_user(name).with_login(anonymous().post("/join", "name={name}&password={name}+password", :form))
}

pub const brief = `{"title":"Sleep","criteria":"Trials in people"}`

// Ann is the researcher, and the others are her assistants. `path` is the project's.
pub data Team { path: Text, ann: TestClient, bo: TestClient, cy: TestClient, di: TestClient }

// Each member's name begins with `prefix`.
pub fn new_team(prefix: Str = "") -> Team {
  ann = sign_up("{prefix}ann")
  path = "/projects/{ann.post("/projects", brief.replace("Sleep", "{prefix}Sleep")).text_at("id")}"
  assistants = ["bo", "cy", "di"].map(name => sign_up("{prefix}{name}"))
  for assistant in assistants {
    expect ann.post("{path}/assistants", "\{\"name\":\"{assistant.name}\"}").status() == 201
  }

  Team { path, ann, bo: assistants[0], cy: assistants[1], di: assistants[2] }
}

// The path at which an assistant is removed.
pub fn Team.seat_of(self, assistant: TestClient) -> Text {
  project = @ann.get(@path)
  for i in 0..project.int_at("team.size") {
    if project.text_at("team.{i}.name") == assistant.name {
      return "{@path}/assistants/{project.text_at("team.{i}.id")}"
    }
  }

  panic("they aren't on the team")
}
