// The histories of specimens and names.
import server/scenarios { anonymous, day, move_clock }
import ./clients { holotype, identification, reversal, send, sign_up, synonym, with_server }

with scenarios

test "a disputed specimen keeps every opinion, under any spelling of its number" {
  with_server(() => {
    (ann, bo) = (sign_up("ann", :assistant), sign_up("bo", :assistant))
    _ = send(ann, identification("ENT 1921/44", "aus BUS"))
    _ = bo.post("/identifications", `{"specimen":"ent 1921/44","name":"Aus cus","note":"wings"}`)

    history = sign_up("rae", :reader).get("/specimens/Ent%201921%2F44")
    expect history.text_at("specimen") == "ENT 1921/44"
    expect history.int_at("identifications.size") == 2
    expect history.json_at("identifications.0")
      == `{"name":"Aus bus","date":"2027-03-01","recorded_by":"ann","note":""}`
    expect history.json_at("identifications.1")
      == `{"name":"Aus cus","date":"2027-03-01","recorded_by":"bo","note":"wings"}`
    expect ann.get("/specimens/B2").status() == 404
  })
}

test "a specimen's history can be read whatever its number holds" {
  with_server(() => {
    ann = sign_up("ann", :assistant)
    fit_a_path: List<Text> = ["/A", "A/", "A//B", "A%2FB", "A%", "A?B#C", "A+B&C", `A\B`, `A;"B`]
    for number in fit_a_path + ["A/../B", "../A", "A/.", `A\..\B`] {
      expect send(ann, identification(number, "Aus bus")).status() == 201
      history = ann.get("/specimens?number={number.percent_encode()}")
      expect history.text_at("specimen") == number and history.int_at("identifications.size") == 1
      if fit_a_path.has(number) {
        expect ann.get("/specimens/{number.percent_encode()}").body == history.body
      }
    }

    expect ann.get("/specimens?number=B2").status() == 404
    expect anonymous().get("/specimens?number=A%25").status() == 401
  })
}

test "a name's history is since the first record that mentions it" {
  with_server(() => {
    cy = sign_up("cy", :curator)
    _ = send(cy, identification("B1", "Aus bus"))
    move_clock(day)
    _ = send(cy, synonym("Aus bus", "Aus cus"))
    expect send(cy, synonym("Aus dus", "Aus dus")).text_at("error") == "synonym_loop"
    move_clock(day)
    _ = send(cy, synonym("Aus dus", "Aus bus"))
    _ = send(cy, identification("B1", "Aus cus"))
    _ = send(cy, holotype("Aus bus", "B1"))
    _ = send(cy, reversal("Aus bus"))

    expect cy.get("/names/Aus%20bus").text_at("since") == "2027-03-01"
    expect cy.get("/names/Aus%20cus").text_at("since") == "2027-03-02"
    expect cy.get("/names/Aus%20dus").text_at("since") == "2027-03-03"
  })
}
