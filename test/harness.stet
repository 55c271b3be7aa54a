// What the scripts share. Each runs in an empty folder, with the program's path in PROGRAM, a free
// port in PORT, and its address in URL.
import exec
import json { Json }
import settings
import web
import /src/purchase { Cents, Code, Purchase }
import /src/transaction { Report }

data Login is Json { name: Text, password: Text }
data Joined is Json { id: Text, token: Text }

const password = "a long password"

// Starts the server, and waits until it says that it's ready.
pub fn start() -> exec.Child {
  program = settings.program("PROGRAM") else panic("PROGRAM isn't set")
  env: List<exec.Variable> = [
    exec.Variable { name: "ADMIN_NAME", value: "root" },
    exec.Variable { name: "ADMIN_PASSWORD", value: password },
  ]

  options = exec.Start { env, output: :pipe, error: :inherit, overrides: exec.any_environment() }
  :started(server) = exec.start(program, options) else panic("the server didn't start")
  if Exec.stream(server, :output)?.next() is none { panic("the server didn't start") }
  server
}

// Stops the server, and checks that it exits cleanly.
pub fn stop(take server: exec.Child) {
  if exec.stop(server, :term, 10s) is not :exited(0) { panic("the server didn't stop cleanly") }
}

// Posts a name and password to `path`, and returns the member's id and a client for them.
fn enter(path: Url, name: Str) -> (Text, web.Client) {
  url = settings.url("URL") else panic("URL isn't set")
  var client = web.Client { site: web.site(url), timeout: 120s }
  joined = client.post_json<Joined>(path, json.encode(Login { name, password }))
  client.auth = web.bearer_from_secret(copy joined.token, url)
  (joined.id, client)
}

pub fn put(client: web.Client, path: Url, name: Str, value: Str) {
  body = json.object().put(name, value).finish()
  _ = client.request(path, web.Request { method: "PUT", body: :json(body) })
}

pub fn post(client: web.Client, path: Url, body: json.Whole) -> json.Tree {
  client.post_json<json.Tree>(path, body)
}

pub fn hire(name: Str, role: Str) -> web.Client {
  (_, admin) = enter("/login", "root")
  (id, client) = enter("/join", name)
  put(admin, "/members/{id}/role", "role", role)
  client
}

pub fn sale(card: Code, shop: Code = "grocer", cents: Cents = 900) -> Purchase {
  Purchase { card, shop, category: "5411", country: "US", channel: :online, cents }
}

// One past transaction in a batch of history.
pub data Row is Json { id: Text, at: Moment, purchase: Purchase, report: Report? }

pub fn body_of(batch: [Row]) -> Text { json.object().put("transactions", batch).finish() }
