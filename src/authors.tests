// A name's author mustn't be taken for a subspecies.
import server/scenarios
import ./clients { cite, declare_on, identify_on, log_in, sign_up, with_new_server }

with scenarios

const date = "1960-01-01"

test "a record whose name has an author is refused" {
  with_new_server(() => {
    cy = sign_up("cy", :curator)
    for author in ["Linnaeus", "LINNAEUS", "L", "L.", "deGeer", "(Linnaeus, 1758)"] {
      reply = identify_on(cy, date, "ENT 3", "Apis mellifica {author}")
      expect reply.status() == 400
      expect reply.contains("leave out the author") and reply.contains("subspecies in lower case")
    }

    expect cy.get("/specimens/ENT%203").status() == 404
    expect declare_on(cy, date, "Apis indica", "Apis cerana Fabricius").status() == 400
  })
}

test "a subspecies may be in a name that's all capitals, and is read in any case" {
  with_new_server(() => {
    cy = sign_up("cy", :curator)
    for i, typed in ["APIS MELLIFERA CARNICA", "apis Mellifera carnica"] {
      expect identify_on(cy, date, "ENT 3", typed).status() == 201
      expect cy.get("/specimens/ENT%203").text_at("identifications.{i}.name")
        == "Apis mellifera carnica"
    }

    expect log_in("root").post("/go-live", "").status() == 204
    expect cite(cy, "name", "Apis mellifera Carnica", date).text_at("then.accepted_name")
      == "Apis mellifera carnica"
    expect cy.get("/names/Apis%20mellifera%20Carnica").text_at("name") == "Apis mellifera carnica"
  })
}
