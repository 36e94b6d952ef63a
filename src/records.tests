// What the routes that add one record have in common: its date, its fields and retries.
import tasks
import server/scenarios { anonymous, day, move_clock }
import ./clients {
  cite, credentials, holotype, identification, log_in, refusal, reversal, send, sign_up, synonym,
  with_server,
}

with scenarios

test "an identification is dated by the server" {
  with_server(() => {
    reply = send(sign_up("ann", :assistant), identification("B1", "Apis mellifera"))
    expect reply.status() == 201 and reply.text_at("date") == "2027-03-01"
  })
}

test "once the catalog is live, a record can only be for today" {
  with_server(() => {
    ann = sign_up("ann", :assistant)
    expect send(ann, identification("B1", "Aus bus", "2027-02-28")).text_at("error")
      == "date_closed"
    expect send(ann, identification("B1", "Aus bus", "2027-03-02")).text_at("error")
      == "future_date"
    expect send(ann, identification("B1", "Aus bus", "2027-03-01")).status() == 201
  })
}

test "an identification needs a token, a specimen and a species name" {
  with_server(() => {
    ann = sign_up("ann", :assistant)
    expect send(anonymous(), identification("B1", "Apis mellifera")).status() == 401
    expect send(ann, identification("", "Apis mellifera")).text_at("field") == "specimen"
    expect send(ann, identification("B1", "Apis")).text_at("field") == "name"
  })
}

test "a misspelled field doesn't look like an unknown species" {
  with_server(() => {
    body = `{"specimen":"ENT 3","name":"Apis mellifera","notes":"wings"}`
    reply = sign_up("ann", :assistant).post("/identifications", body)
    expect reply.status() == 400 and reply.text_at("error") == "unknown_field"
    expect reply.text_at("field") == "notes"
    expect reply.text_at("message") == "notes: isn't a known field"
  })
}

test "a note may have 1,000 characters of any size, but not 1,001" {
  letter = each("a", "🐝")
  with_server(() => {
    cy = sign_up("cy", :curator)
    for (path, fields, history, shown_at) in [
      (
        "/identifications",
        `"specimen":"B1","name":"Aus bus"`,
        "/specimens/B1",
        "identifications.0",
      ),
      ("/holotypes", `"specimen":"B1","name":"Aus bus"`, "/names/Aus%20bus", "holotype"),
      ("/synonyms", `"name":"Aus bus","synonym_of":"Aus cus"`, "/names/Aus%20bus", "rulings.0"),
      ("/reversals", `"name":"Aus bus"`, "/names/Aus%20bus", "rulings.1"),
    ] {
      before = cy.get(history).body
      refusal = cy.post(path, "\{{fields},\"note\":\"{letter.repeat(1_001)}\"}")
      expect refusal.status() == 400 and refusal.text_at("field") == "note"
      expect cy.get(history).body == before

      note = letter.repeat(1_000)
      expect cy.post(path, "\{{fields},\"note\":\"{note}\"}").status() == 201
      expect cy.get(history).text_at("{shown_at}.note") == note
    }
  })
}

// ## Retries

test "whatever fails, an acknowledged identification is kept and a retry doesn't repeat it" {
  with_server(() => {
    ann = sign_up("ann", :assistant)
    names = ["Aus bus", "Aus cus"]
    clients = ["first", "second"].map(key => ann.with_header("idempotency-key", key))
    replies =
      simulate(() => tasks.map_index(2, i => send(clients[i], identification("B1", names[i]))))
    for i, reply in replies {
      if reply.end is :status(201) { expect ann.get("/specimens/B1").contains(names[i]) }
    }

    for i, client in clients {
      expect send(client, identification("B1", names[i])).status() == 201
    }

    expect ann.get("/specimens/B1").int_at("identifications.size") == 2
  })
}

test "a ruling that's retried on a later day gets its first reply, and isn't made again" {
  with_server(() => {
    cy = sign_up("cy", :curator)
    _ = send(cy, identification("B1", "Aus bus"))
    keyed = ["declare", "reverse", "typify"].map(key => cy.with_header("idempotency-key", key))
    for _ in 0..2 {
      for reply in [
        send(keyed[0], synonym("Aus bus", "Aus cus")),
        send(keyed[1], reversal("Aus bus")),
        send(keyed[2], holotype("Aus bus", "B1")),
      ] {
        expect reply.status() == 201 and reply.text_at("date") == "2027-03-01"
      }

      move_clock(16h)
    }

    expect cy.get("/names/Aus%20bus").int_at("rulings.size") == 2
  })
}

// There's no limit on a caller's keys, so this keeps a stranger from filling memory with them.
test "no request that a stranger or a reader may make stores its idempotency key" {
  with_server(() => {
    _ = send(sign_up("cy", :curator), identification("B1", "Aus bus"))
    move_clock(day * 2)
    stranger = anonymous().with_header("idempotency-key", "same")

    // A key that had been stored would get 409 for the next request, since no two are the same.
    for (name, date) in [("ann", "2027-03-01"), ("bo", "2027-03-02")] {
      expect stranger.post("/join", credentials(name), :form).status() == 200
      expect stranger.post("/login", credentials(name), :form).status() == 200

      reader = log_in("ann").with_header("idempotency-key", "same")
      expect send(reader, identification("B1", "Aus cus")).status() == 403
      expect cite(reader, "specimen", "B1", date).status() == 200
      expect reader.post("/logout?from={name}", "").status() == 204

      unchanged = `{"old_password":"ann password","new_password":"ann password"}`
      again = log_in("ann").with_header("idempotency-key", "same")
      expect again.post("/password?from={name}", unchanged).status() == 200
    }
  })
}
