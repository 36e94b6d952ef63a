// A request that may have been meant as a dry run is never saved.
import server/scenarios { anonymous }
import ./clients {
  identification, identify_on, log_in, refusal, send_batch, try_batch, with_new_server, with_server,
}

with scenarios

const cerana = "Apis cerana"

test "going live has no dry run" {
  with_new_server(() => {
    root = log_in("root")
    expect root.post("/go-live?dry_run=true", "").status() == 400
    expect refusal(root.post("/go-live", `{"dry_run":true}`)) == "400 unknown_field"
    expect refusal(root.post("/go-live", `{"dry_run":false}`)) == "400 unknown_field"
    expect identify_on(root, "1900-01-01", "E1", cerana).status() == 201

    expect root.post("/go-live", each("", `{}`, ` { } `), each(:json, :form)).status() == 204
    expect refusal(identify_on(root, "1900-01-01", "E1", cerana)) == "409 date_closed"
  })
}

test "a batch or a record that has a query isn't saved" {
  with_server(() => {
    root = log_in("root")
    label = identification("1920-01-01", "E2", cerana)
    for query in ["dry_run=true", "x=1"] {
      expect root.post("/batches?{query}", "\{\"records\":[{label}]}").status() == 400
      expect root.get("/specimens/E2").status() == 404
    }

    expect try_batch(root, [label]).status() == 200
    expect root.get("/specimens/E2").status() == 404
    expect send_batch(root, [label]).status() == 201

    typified = `{"name":"Apis cerana","specimen":"E2"}`
    expect root.post("/holotypes?dry_run=true", typified).status() == 400
    expect root.get("/names/Apis%20cerana").json_at("holotype") == "null"

    identified = `{"name":"Apis cerana","specimen":"E3"}`
    expect root.post("/identifications?date=1900-01-01", identified).status() == 400
    expect root.get("/specimens/E3").status() == 404
    expect root.get("/specimens?number=E2").status() == 200
  })
}

test "a change of role that has a query isn't made" {
  with_server(() => {
    id = anonymous().post("/join", "name=ann&password=ann+password", :form).text_at("id")
    expect log_in("root").put("/members/{id}/role?dry_run=true", `{"role":"admin"}`).status() == 400
    expect log_in("ann").get("/members").status() == 403
  })
}
