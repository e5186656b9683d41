// What the scripts share, to start the built server and call it.
import exec
import json { Json }
import settings
import web

data Login is Json { name: Text, password: Text }
data Joined is Json { token: Text }
data Brief is Json { title: Text, criteria: Text }
data Project is Json { id: Text }
pub data Reference is Json { title: Text? = none, authors: List<Text> = [], doi: Text? = none }
pub data PairAnswer is Json { a: Int, b: Int, same: Bool }

// Starts the server, and waits until it says that it's ready.
pub fn start() -> exec.Child {
  program = settings.program("PROGRAM") else panic("PROGRAM isn't set")
  options = exec.Start { output: :pipe, error: :inherit, overrides: exec.any_environment() }
  :started(server) = exec.start(program, options) else panic("the server didn't start")
  if Exec.stream(server, :output)?.next() is none { panic("the server didn't start") }
  server
}

// Returns a client for a new account.
pub fn join() -> web.Client {
  url = settings.url("URL") else panic("URL isn't set")
  var api = web.Client { site: web.site(url) }
  login = Login { name: "ann", password: "a long password" }
  token = api.post_json<Joined>("/join", json.encode(login)).token
  api.auth = web.bearer_from_secret(copy token, url)
  api
}

pub fn send(api: web.Client, method: Str, path: Url, body: Str = "") -> u16 {
  request = web.Request { method, body: if body == "" { :empty } else { :json(body) } }
  :response(response) = api.send(path, request) else panic("the server didn't answer")
  response.status
}

pub fn timed(label: Str, expected: u16, call: fn() -> u16) {
  began = Clock.monotonic()
  status = call()
  Console.print("{label}: {(Clock.monotonic() - began).ms()} ms")
  if status != expected { panic("a request got {status}, and not {expected}") }
}

pub fn new_project(api: web.Client) -> Text {
  brief = Brief { title: "Sleep", criteria: "Trials in people" }
  api.post_json<Project>("/projects", json.encode(brief)).id
}

pub fn citing(citations: [Reference]) -> Text { json.object().put("citations", citations).finish() }

pub fn settling(answers: [PairAnswer]) -> Text { json.object().put("rulings", answers).finish() }
