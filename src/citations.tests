// What a cited name or specimen meant then, and means now.
import server/scenarios { anonymous, day, move_clock }
import ./clients { cite, identification, reversal, send, sign_up, synonym, with_server }

with scenarios

test "a cited name resolves through the rulings of its date, whatever came later" {
  with_server(() => {
    (cy, rae) = (sign_up("cy", :curator), sign_up("rae", :reader))
    _ = send(cy, synonym("Aus bus", "Aus cus"))
    move_clock(day)
    _ = send(cy, synonym("Aus cus", "Aus dus"))
    move_clock(day)
    expect cite(rae, "name", "Aus bus", "2027-03-01").body
      == [
        `{"then":{"accepted_name":"Aus cus","chain":["Aus bus","Aus cus"]},`,
        `"now":{"accepted_name":"Aus dus","chain":["Aus bus","Aus cus","Aus dus"]},`,
        `"is_final":true}`,
      ].join("")

    _ = send(cy, reversal("Aus bus"))
    answer = cite(rae, "name", "Aus bus", "2027-03-02")
    expect answer.text_at("then.accepted_name") == "Aus dus"
    expect answer.text_at("now.accepted_name") == "Aus bus"
    expect cite(rae, "name", "Aus dus", "2027-03-01").json_at("then") == "null"
  })
}

test "a cited specimen resolves through the identification of its date" {
  with_server(() => {
    cy = sign_up("cy", :curator)
    _ = send(cy, identification("B1", "Aus bus"))
    _ = send(cy, synonym("Aus bus", "Aus cus"))
    move_clock(day)
    _ = send(cy, identification("B1", "Xus yus"))

    answer = cite(cy, "specimen", "b1", "2027-03-01")
    expect answer.json_at("then.chain") == `["Aus bus","Aus cus"]`
    expect answer.text_at("now.accepted_name") == "Xus yus"
    expect cite(cy, "specimen", "B1", "2027-02-28").json_at("then") == "null"
  })
}

test "today's answer isn't final, and tomorrow has none" {
  with_server(() => {
    cy = sign_up("cy", :curator)
    _ = send(cy, identification("B1", "Aus bus"))
    expect cite(cy, "specimen", "B1", "2027-03-01").json_at("is_final") == "false"
    future = each("2027-03-02", "9999-12-31")
    expect cite(cy, "specimen", "B1", future).text_at("error") == "future_date"
    expect send(cy, identification("B1", "Aus cus")).status() == 201
  })
}

test "a citation needs one known subject and a real date" {
  with_server(() => {
    rae = sign_up("rae", :reader)
    expect cite(anonymous(), "name", "Aus bus", "2027-02-28").status() == 401
    expect cite(rae, each("name", "specimen"), "Aus bus", "2027-02-28").status() == 404
    expect cite(rae, "name", "Aus bus", "2027-02-29").status() == 400
    expect rae.post("/citations", `{"date":"2027-02-28"}`).status() == 400
    both = `{"name":"Aus bus","specimen":"B1","date":"2027-02-28"}`
    expect rae.post("/citations", both).status() == 400
  })
}
