// Runs the built server for the scripts, and calls it. Its path is in PROGRAM, and its address in
// URL.
import exec
import json
import settings
import tasks
import web

const password = "a long password"

// Starts the server, and waits until it says that it's ready.
pub fn start() -> exec.Child {
  program = settings.program("PROGRAM") else panic("PROGRAM isn't set")
  options = exec.Start {
    output: :pipe,
    error: :discard,
    env: [
      exec.Variable { name: "ADMIN_NAME", value: "root" },
      exec.Variable { name: "ADMIN_PASSWORD", value: password },
    ],
    overrides: exec.any_environment(),
  }

  :started(server) = exec.start(program, options) else panic("the server didn't start")
  if Exec.stream(server, :output)?.next() is none { panic("the server didn't start") }
  server
}

pub fn stop(take server: exec.Child) {
  if exec.stop(server, :term, 10s) is not :exited(0) { panic("the server didn't stop cleanly") }
}

pub fn put(api: web.Client, path: Url, body: Str) -> json.Doc {
  json.parse(
    api.request(path, web.Request { method: "PUT", body: :bytes("application/json", body) }).body
  )
}

pub fn get(api: web.Client, path: Url) -> json.Doc { json.parse(api.get(path).body) }

pub fn post(api: web.Client, path: Url, body: Str) -> json.Doc {
  json.parse(api.post(path, :bytes("application/json", body)).body)
}

pub fn delete(api: web.Client, path: Url) {
  _ = api.request(path, web.Request { method: "DELETE" })
}

// Adds up `amount` over all the items of a list that's sent in pages.
pub fn sum_over_pages(
  api: web.Client,
  path: Url,
  amount: fn(json.Node) -> Int fails json.Error,
) -> Int {
  var sum = 0, cursor: Text? = ""
  while cursor is some(from) {
    page = get(api, "{path}?limit=200&from={from}")
    for item in page.at("items").items() { sum += amount(item) }
    cursor = page.at("next").opt_text()
  }

  sum
}

pub data Payment { serial: Text, reference: Text, at: Moment, cents: Int }

// Sends the payments that `numbered` gives for 0 up to `count`, from this many clients at once.
pub fn send_payments(api: web.Client, count: Size, clients: Size, numbered: fn(Int) -> Payment) {
  timed("{count} payments", () => flood(count, clients, n => {
    Payment { serial, reference, at, cents } = numbered(n)
    body = json.object().put("at", at).put("cents", cents).finish()
    _ = put(api, "/terminals/{serial}/payments/{reference}", body)
  }))
}

// Calls `send` with each number from 0 up to `count`, from this many tasks at once.
pub fn flood<E>(count: Size, clients: Size, send: fn(Int) fails E) {
  _ = tasks.map_index(clients, client => for n in client..count by clients { send(n) })
}

pub fn timed<E>(name: Str, work: fn() fails E) {
  began = Clock.monotonic()
  work()
  Console.print("{name}: {(Clock.monotonic() - began).ms()} ms")
}

pub fn log_in() -> web.Client {
  url = settings.url("URL") else panic("URL isn't set")
  var api = web.Client { site: web.site(url), timeout: 30m }
  login = json.object().put("name", "root").put("password", password).finish()
  api.auth = web.bearer_from_secret(post(api, "/login", login).at("token").text(), url)
  api
}
