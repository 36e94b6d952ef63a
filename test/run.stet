// Tries the built server on real sockets and files, with the largest fields and a long chain of
// synonyms.
import json { Json }
import time { Date }
import web
import ./built {
  cite, go_live, log_in_as_admin, long_name, post, restart_after_kill, start, stop_cleanly,
}

data Recorded is Json { date: Text }

const links = 2_000

// `day` is counted from the start of 1950, and the reply has to have this `status`.
fn declare(api: web.Client, junior: Int, senior: Int, day: Int, status: u16) {
  date = Date { year: 1950, month: 1, day: 1 }.plus_days(day) else panic("a nearby day")
  ruling = json.object().put("name", long_name(junior)).put("synonym_of", long_name(senior))
  _ = post(api, "/synonyms", ruling.put("date", "{date}").finish(), status)
}

fn main() {
  var server = start()
  api = log_in_as_admin()

  specimen = "7".repeat(100)
  identification = json.object().put("specimen", specimen).put("name", long_name(0))
  noted = identification.put("date", "1900-01-01").put("note", "🐝".repeat(1_000))
  _ = api.post_json<Recorded>("/identifications", noted.finish())

  // Newest first, so each ruling is tried against a chain that grows on each later day.
  for number in reverse 0..links { declare(api, number, number + 1, day: number, status: 201) }

  declare(api, links, 0, day: 0, status: 409)  // This would make a loop.
  go_live(api)
  _ = api.post_json<Recorded>("/reversals", json.object().put("name", long_name(1)).finish())

  server = restart_after_kill(server)
  answer = cite(api, "specimen", specimen, "1960-01-01")
  if answer.then.chain != List.filled_by(links + 1, number => long_name(number))
      or answer.then.accepted_name != long_name(links)
      or answer.now.accepted_name != long_name(1)
      or not answer.is_final {
    panic("the answer is wrong after a restart")
  }

  stop_cleanly(server)
}
