// Tries the built server on real sockets and files, with the largest fields and a long chain of
// synonyms.
import exec
import json { Json }
import time { Date }
import web
import ./built { log_in_as_admin, long_name, start }

data Recorded is Json { date: Text }
data Meaning { accepted_name: Text, chain: List<Text> }
data Answer is Json { then: Meaning, now: Meaning, is_final: Bool }

const links = 2_000

// Returns the status of the reply. `day` is counted from the start of 1950.
fn declare(api: web.Client, junior: Int, senior: Int, day: Int) -> Int {
  date = Date { year: 1950, month: 1, day: 1 }.plus_days(day) else panic("a nearby day")
  ruling = json.object().put("name", long_name(junior)).put("synonym_of", long_name(senior))
  body = ruling.put("date", "{date}").finish()
  request = web.Request { method: "POST", body: :bytes("application/json", body.bytes) }
  :response(reply) = api.send("/synonyms", request) else panic("the server didn't reply")
  reply.status
}

fn main() {
  var server = start()
  api = log_in_as_admin()

  specimen = "7".repeat(100)
  identification = json.object().put("specimen", specimen).put("name", long_name(0))
  noted = identification.put("date", "1900-01-01").put("note", "🐝".repeat(1_000))
  _ = api.post_json<Recorded>("/identifications", noted.finish())

  // Newest first, so each ruling is tried against a chain that grows on each later day.
  for number in reverse 0..links {
    if declare(api, number, number + 1, day: number) != 201 { panic("a ruling was refused") }
  }

  if declare(api, links, 0, day: 0) != 409 { panic("a loop wasn't refused") }
  _ = api.request("/go-live", web.Request { method: "POST" })
  _ = api.post_json<Recorded>("/reversals", json.object().put("name", long_name(1)).finish())

  _ = exec.stop(server, :kill, 0s)
  server = start()
  citation = json.object().put("specimen", specimen).put("date", "1960-01-01").finish()
  answer = api.post_json<Answer>("/citations", citation)
  if answer.then.chain != List.filled_by(links + 1, number => long_name(number))
      or answer.then.accepted_name != long_name(links)
      or answer.now.accepted_name != long_name(1)
      or not answer.is_final {
    panic("the answer is wrong after a restart")
  }

  if exec.stop(server, :term, 10s) is not :exited(0) { panic("the server didn't stop cleanly") }
}
