// When a day is closed, and that its answers then stand, whatever the clock or the disk does.
import tasks
import time
import server/scenarios { checkpoint, day, move_clock, power_loss, set_disk_fault, start, wait }
import ./clients {
  cite, go_live, identification, log_in, restart_after_power_loss, send, sign_up, synonym,
  with_new_server, with_server,
}

with scenarios

test "a clock that was set back can't put records out of order" {
  with_server(() => {
    ann = sign_up("ann", :assistant)
    expect send(ann, identification("B1", "Aus bus")).status() == 201
    move_clock(-10h)
    expect send(ann, identification("B1", "Aus cus")).text_at("error") == "date_closed"
    move_clock(10h)
    expect send(ann, identification("B1", "Aus cus")).status() == 201
  })
}

test "a clock that's set back can't add to the earlier history once the catalog is live" {
  with_new_server(() => {
    _ = send(sign_up("cy", :curator), identification("B1", "Aus bus", "1980-01-01"))
    go_live()

    // The machine starts again with its clock wrong, before anything else is recorded or cited.
    power_loss()
    error = day * each(1, 3_650)
    move_clock(-error)
    start([])
    record = send(log_in("cy"), identification("B1", "Aus cus"))
    move_clock(error)

    cy = log_in("cy")
    expect cite(cy, "specimen", "B1", "2027-02-28").text_at("then.accepted_name") == "Aus bus"
    expect record.text_at("error") == "date_closed"
    expect send(cy, identification("B1", "Aus cus")).text_at("date") == "2027-03-01"
  })
}

test "citing a day closes no later one" {
  with_server(() => {
    cy = sign_up("cy", :curator)
    _ = send(cy, identification("B1", "Aus bus"))
    move_clock(day * 2)
    expect cite(cy, "specimen", "B1", "2027-03-01").json_at("is_final") == "true"
    move_clock(-day)
    expect send(cy, identification("B1", "Aus cus")).text_at("date") == "2027-03-02"
  })
}

test "a final answer outlasts a power failure and a clock that's set back" {
  with_server(() => {
    cy = sign_up("cy", :curator)
    _ = send(cy, identification("B1", "Aus bus"))
    move_clock(day)
    answer = cite(cy, "specimen", "B1", "2027-03-01")
    expect answer.json_at("is_final") == "true"

    restart_after_power_loss()
    move_clock(-day)
    expect send(cy, synonym("Aus bus", "Aus cus")).text_at("error") == "date_closed"
    expect cite(cy, "specimen", "B1", "2027-03-01").body == answer.body
  })
}

test "whatever fails as a past day is first cited, an answer that was given stands" {
  with_server(() => {
    (cy, rae) = (sign_up("cy", :curator), sign_up("rae", :reader))
    _ = send(cy, identification("B1", "Aus bus"))
    move_clock(day)
    replies = simulate(() => tasks.map_index(2, _ => cite(rae, "specimen", "B1", "2027-03-01")))

    restart_after_power_loss()
    move_clock(-day)
    ruling = send(cy, synonym("Aus bus", "Aus cus"))
    for reply in replies {
      if reply.end is :status(200) {
        expect reply.json_at("is_final") == "true" and ruling.text_at("error") == "date_closed"
        expect cite(rae, "specimen", "B1", "2027-03-01").body == reply.body
      }
    }
  })
}

test "a record that's still being saved at midnight is part of that day's answer" {
  with_server(() => {
    (cy, rae) = (sign_up("cy", :curator), sign_up("rae", :reader))
    _ = send(cy, identification("B1", "Aus bus"))
    move_clock(
      (time.parse("2027-03-01T23:59:59Z") else panic("a real time"))
        - Moment.from_ms(checkpoint().at)
    )
    set_disk_fault(:slow(3s))
    (ruling, answer) = tasks.all(
      () => send(cy, synonym("Aus bus", "Aus cus")),
      () => {
        wait(2s)
        cite(rae, "specimen", "B1", "2027-03-01")
      },
    )

    expect ruling.text_at("date") == "2027-03-01"
    expect answer.text_at("then.accepted_name") == "Aus cus"
    expect answer.json_at("is_final") == "true"
  })
}
