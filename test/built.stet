// What the Stet scripts share. Each begins in an empty folder, with the built server's path in
// PROGRAM and its address in URL.
import exec
import json { Json }
import settings
import web

data Login is Json { name: Text, password: Text }
data Session is Json { token: Text }

const admin_name: Literal = "root"
const admin_password: Literal = "a long password"

// ## Starting and stopping

// Starts the server, and waits until it says that it's ready.
pub fn start() -> exec.Child {
  program = settings.program("PROGRAM") else panic("PROGRAM isn't set")
  options = exec.Start {
    output: :pipe,
    settings: [
      exec.EnvVar { name: "ADMIN_NAME", value: "{admin_name}" },
      exec.EnvVar { name: "ADMIN_PASSWORD", value: "{admin_password}" },
    ],
    overrides: exec.any_environment(),
  }

  :started(server) = exec.start(program, options) else panic("the server didn't start")
  if Exec.stream(server, :output)?.next() is none { panic("the server didn't start") }
  server
}

pub fn restart_after_kill(take server: exec.Child) -> exec.Child {
  _ = exec.stop(server, :kill, 0s)
  start()
}

pub fn stop_cleanly(take server: exec.Child) {
  if exec.stop(server, :term, 10s) is not :exited(0) { panic("the server didn't stop cleanly") }
}

// ## Requests

pub fn log_in_as_admin() -> web.Client {
  url = settings.url("URL") else panic("URL isn't set")
  var api = web.Client { site: web.site(url) }
  admin = Login { name: admin_name, password: admin_password }
  token = api.post_json<Session>("/login", json.encode(admin)).token
  api.auth = web.bearer_from_secret(copy token, url)
  api
}

// Returns the reply's body, and panics unless it has this `status`. `key` is an Idempotency-Key.
pub fn post(
  api: web.Client,
  path: Url,
  body: Str,
  status: u16 = 201,
  key: Str? = none,
  timeout: Duration? = none,
) -> List<u8> {
  headers: List<(Str, Str)> = if key is some(text) { [("idempotency-key", text)] } else { [] }
  request = web.Request {
    method: "POST",
    headers,
    body: :bytes("application/json", body.bytes),
    timeout,
  }

  :response(reply) = api.send(path, request) else panic("{path} got no reply")
  if reply.status != status { panic("{path} got {reply.status}, and not {status}") }
  reply.full_body()
}

pub fn go_live(api: web.Client) { _ = api.post("/go-live", :empty) }

pub data Meaning { accepted_name: Text, chain: List<Text>, holotypes: List<Text?> = [] }
pub data Answer is Json { then: Meaning, now: Meaning, is_final: Bool }

// `kind` is "name" or "specimen".
pub fn cite(
  api: web.Client,
  kind: Str,
  subject: Str,
  date: Str,
  with_holotypes: Bool = false,
) -> Answer {
  citation = json.object().put(kind, subject).put("date", date)
  api.post_json<Answer>("/citations", citation.put("with_holotypes", with_holotypes).finish())
}

// ## Names

// A different name for each number, with at least this many letters after its genus.
pub fn species(number: Int, letters: Size = 1) -> Text {
  var name = "Aus "
  for digit in number.zero_pad(letters).bytes { name.push(digit - '0' + 'a') }
  name
}

// The same, at the greatest length that a name may have.
pub fn long_name(number: Int) -> Text { species(number, letters: 196) }
