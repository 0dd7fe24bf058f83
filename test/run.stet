// Checks the built server, for what a simulation can't show: real sockets, files and sizes.
import exec
import json { Json }
import settings
import unix
import web

data Login is Json { name: Text, password: Text }
data LoggedIn is Json { token: Text }
data Added is Json { id: Text }
data EquipmentList is Json { equipment: List<Added> }

const administrator = Login { name: "ada", password: "a long password" }

// Starts the server, and waits until it says that it's ready.
fn start() -> exec.Child {
  program = settings.program("PROGRAM") else panic("PROGRAM isn't set")
  options = exec.Start {
    output: :pipe,
    error: :inherit,
    overrides: exec.any_environment(),
    settings: [
      exec.EnvVar { name: "ADMIN_NAME", value: "ada" },
      exec.EnvVar { name: "ADMIN_PASSWORD", value: "a long password" },
    ],
  }

  :started(server) = exec.start(program, options) else panic("the server didn't start")
  if Exec.stream(server, :output)?.next() is none { panic("the server didn't start") }
  server
}

fn main() {
  url = settings.url("URL") else panic("URL isn't set")
  var api = web.Client { site: web.site(url) }, server = start()
  token = api.post_json<LoggedIn>("/login", json.encode(administrator)).token
  api.auth = web.bearer_from_secret(copy token, url)
  north = api.post_json<Added>("/equipment", `{"name":"North","rated_kw":500}`)

  _ = exec.stop(server, :kill, 0s)
  server = start()
  if api.get_json<EquipmentList>("/equipment").equipment != [north] { panic("the data is lost") }

  // On Windows, :term is a kill.
  stopped = exec.stop(server, :term, 10s)
  if stopped is not :exited(0) and Process.system() is not :windows {
    panic("the server didn't stop cleanly")
  }
}
