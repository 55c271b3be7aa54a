// A check of the built server, on real sockets and files. It runs in an empty folder, with the
// program's path in PROGRAM, a free port in PORT, and its address in URL.
import exec
import json { Json }
import settings
import web

data Login is Json { name: Text, password: Text }
data Joined is Json { id: Text, token: Text }
data Receipt is Json { id: Text, at: Moment }

const password = "a long password"
const sale = `{"id":"t1","purchase":{"card":"c","shop":"s","category":"5411","country":"US","channel":"online","cents":5}}`

// Starts the server, and waits until it says that it's ready.
fn start() -> exec.Child {
  program = settings.program("PROGRAM") else panic("PROGRAM isn't set")
  env: List<exec.Variable> = [
    exec.Variable { name: "ADMIN_NAME", value: "root" },
    exec.Variable { name: "ADMIN_PASSWORD", value: password },
  ]

  options = exec.Start { env, output: :pipe, error: :inherit, overrides: exec.any_environment() }
  :started(server) = exec.start(program, options) else panic("the server didn't start")
  if Exec.stream(server, :output)?.next() is none { panic("the server didn't start") }
  server
}

// Posts a name and password to `path`, and returns the member's id and a client for them.
fn enter(path: Url, name: Str) -> (Text, web.Client) {
  url = settings.url("URL") else panic("URL isn't set")
  var client = web.Client { site: web.site(url) }
  joined = client.post_json<Joined>(path, json.encode(Login { name, password }))
  client.auth = web.bearer_from_secret(copy joined.token, url)
  (joined.id, client)
}

fn hire(name: Str, role: Str) -> web.Client {
  (_, admin) = enter("/login", "root")
  (id, client) = enter("/join", name)
  body = json.object().put("role", role).finish()
  _ = admin.request("/members/{id}/role", web.Request { method: "PUT", body: :json(body) })
  client
}

fn main() {
  var server = start()
  api = hire("feed", "feed")
  receipt = api.post_json<Receipt>("/transactions", sale)

  _ = exec.stop(server, :kill, 0s)
  server = start()
  if api.post_json<Receipt>("/transactions", sale) != receipt { panic("the purchase is lost") }
  if exec.stop(server, :term, 10s) is not :exited(0) { panic("the server didn't stop cleanly") }
}
