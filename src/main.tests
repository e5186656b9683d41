// These tests run the real server on a simulated network, disk and clock.
import server/access_test { Customer }
import server/request_search
import server/scenarios { TestClient, anonymous, as_user, kill, start }

with scenarios

fn with_server(scene: fn()) { scenarios.run(main, scene) }

fn sign_up(name: Str) -> TestClient {
  as_user(name).with_login(anonymous().post("/join", "name={name}&password={name}+password", :form))
}

const brief = `{"title":"Sleep","criteria":"Trials in people"}`

test "a project is created once for each idempotency key, even across a crash" {
  with_server(() => {
    ann = sign_up("ann").with_header("idempotency-key", "k")
    created = ann.post("/projects", brief)
    expect created.status() == 201 and created.text_at("criteria") == "Trials in people"

    kill()
    start([])
    expect ann.post("/projects", brief).text_at("id") == created.text_at("id")
    expect anonymous().post("/projects", brief).status() == 401
  })
}

// One customer is a researcher with her project.
fn set_up_customer(name: Str) -> Customer {
  researcher = sign_up(name)
  _ = researcher.post("/projects", brief.replace("Sleep", name))
  Customer { people: [researcher] }
}

test "each route keeps projects apart" {
  set_time_limit(5m)
  access_test.run(with_server, set_up_customer)
}

// This sends thousands of generated requests, and fails if one breaks a rule in state.stet, causes
// a panic or gets a 500.
test "no sequence of requests breaks a rule" (seed: request_search.Seed) {
  request_search.run(with_server, seed, set_up_customer)
}
