// Enters a large collection's earlier history from one account, with its years in no order, and
// with an Idempotency-Key on each record, as README.md advises.
import json
import tasks
import web
import ./built { log_in_as_admin, post, species, start, stop_cleanly }

// Each has one record of each of the four kinds.
const specimens = 30_000

fn record(api: web.Client, path: Url, kind: Str, number: Int, fields: [(Text, Text)]) {
  var body = Map.of_pairs(fields)
  body["date"] = "{1800 + number * 73 % 200}-01-01"
  _ = post(api, path, json.encode(body), key: "{kind}-{number}")
}

fn enter(api: web.Client, number: Int) {
  (specimen, name) = ("ENT-{number}", species(number))
  record(api, "/identifications", "identify", number, [("specimen", specimen), ("name", name)])
  record(api, "/holotypes", "typify", number, [("specimen", specimen), ("name", name)])
  record(api, "/synonyms", "declare", number, [("name", name), ("synonym_of", "Bus bus")])
  record(api, "/reversals", "reverse", number, [("name", name)])
}

fn main() {
  server = start()
  api = log_in_as_admin()
  _ = tasks.map_index(specimens, max_tasks: 64, number => enter(api, number))

  // The oldest keys and the newest still keep a retry from being recorded again.
  for number in [0, specimens - 1] {
    enter(api, number)
    specimen = json.parse(api.get("/specimens/ENT-{number}").body)
    name = json.parse(api.get("/names/{species(number)}").body)
    if specimen.at("identifications").items().count() != 1
        or name.at("rulings").items().count() != 2 {
      panic("a retry was recorded again")
    }
  }

  stop_cleanly(server)
}
