// Sends the built server the largest batches, and those whose checks take the longest. It then
// cites the long chain that they made, with its holotypes.
import json { Json }
import web
import ./built {
  cite, go_live, log_in_as_admin, long_name, post, restart_after_kill, start, stop_cleanly,
}

data Summary is Json { records: Int, new_names: List<Text>, new_specimens: List<Text> }

const most = 2_000
const date = "1900-01-01"

// These take over a second to check, and 2,000 take twice as long. On a machine that's overloaded,
// that would come too near a request's 30 s.
const slow_links = 1_400

// Each batch has names of its own.
fn name(batch: Int, number: Int) -> Text { long_name(batch * 10_000 + number) }

fn record(kind: Str, name: Str, field: Str, value: Str) -> Text {
  json.object().put("kind", kind).put("name", name).put(field, value).put("date", date).finish()
}

fn synonym(junior: Str, senior: Str) -> Text { record("synonym", junior, "synonym_of", senior) }

fn send(api: web.Client, key: Str, records: [Text]) -> Summary {
  body = "\{\"records\":[{records.join(",")}]}"

  // The server limits a batch's CPU time, and this shares a machine with other scripts.
  json.decode<Summary>(post(api, "/batches", body, key: key, timeout: 60s))
}

fn main() {
  var server = start()
  api = log_in_as_admin()
  go_live(api)

  // This has the largest reply, which has to be kept for a retry.
  pairs = List.filled_by(most, i => synonym(name(0, i), name(0, most + i)))
  first = send(api, "pairs", pairs)
  if first.new_names != List.filled_by(2 * most, i => name(0, i)) { panic("a name isn't listed") }

  // Each link is put ahead of all the others, so a plain search for a loop would follow them all.
  _ = send(api, "chain", List.filled_by(most, i => synonym(name(1, i + 1), name(1, i))))

  // Here something already leads to each junior, and the chain goes on into the one above.
  var links: List<Text> = []
  for pair in reverse 0..slow_links / 2 {
    i = pair * 2
    senior = if i + 2 == slow_links { name(1, most) } else { name(2, i + 2) }
    links.extend([synonym(name(2, i), name(2, i + 1)), synonym(name(2, i + 1), senior)])
  }

  _ = send(api, "links", links)

  // Each holotype's name is on record only from a later day, so it's looked for in the batch.
  specimen = "7".repeat(100)
  labels = List.filled_by(most / 2, i => record("identification", name(0, i), "specimen", specimen))
  types = List.filled_by(most / 2, i => record("holotype", name(0, i), "specimen", specimen))
  _ = send(api, "types", (labels + types).map(it => it.replace("1900", "1850")))

  // These are late, so only a chain that begins in a later batch shows them in `then`.
  _ = send(
    api,
    "late",
    List.filled_by(most, i => record("holotype", name(1, i), "specimen", specimen)),
  )
  _ = send(api, "label", [record("identification", name(2, 0), "specimen", "ENT 1")])

  server = restart_after_kill(server)
  if send(api, "pairs", pairs) != first { panic("a retry got another reply") }
  if cite(api, "name", name(2, 0), date).then.chain.size != slow_links + most + 1 {
    panic("the answer is wrong after a restart")
  }

  without: List<Text?> = List.filled(slow_links + 1, none)
  typified = without + List.filled(most, some(specimen))
  by_name = cite(api, "name", name(2, 0), date, with_holotypes: true)
  if cite(api, "specimen", "ENT 1", date, with_holotypes: true).then.holotypes != typified
      or by_name.then.holotypes.any(it => it is not none)
      or by_name.now.holotypes != typified {
    panic("the holotypes are wrong after a restart")
  }

  stop_cleanly(server)
}
