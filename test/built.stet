// Starts the built server for a script, and logs in to it. A script begins in an empty folder, with
// the program's path in PROGRAM and its address in URL.
import exec
import json { Json }
import settings
import web

data Login is Json { name: Text, password: Text }
data Session is Json { token: Text }

const admin_name: Literal = "root"
const admin_password: Literal = "a long password"

// Starts the server, and waits until it says that it's ready.
pub fn start() -> exec.Child {
  program = settings.program("PROGRAM") else panic("PROGRAM isn't set")
  options = exec.Start {
    output: :pipe,
    settings: [
      exec.EnvVar { name: "ADMIN_NAME", value: "{admin_name}" },
      exec.EnvVar { name: "ADMIN_PASSWORD", value: "{admin_password}" },
    ],
    overrides: exec.any_environment(),
  }

  :started(server) = exec.start(program, options) else panic("the server didn't start")
  if Exec.stream(server, :output)?.next() is none { panic("the server didn't start") }
  server
}

pub fn log_in_as_admin() -> web.Client {
  url = settings.url("URL") else panic("URL isn't set")
  var api = web.Client { site: web.site(url) }
  admin = Login { name: admin_name, password: admin_password }
  token = api.post_json<Session>("/login", json.encode(admin)).token
  api.auth = web.bearer_from_secret(copy token, url)
  api
}

// A different name of the greatest length for each number.
pub fn long_name(number: Int) -> Text {
  var name = "Aus "
  for digit in number.zero_pad(196).bytes { name.push(digit - '0' + 'a') }
  name
}
