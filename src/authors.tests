// A name's author mustn't be taken for a subspecies.
import server/scenarios
import ./clients { cite, go_live, identification, log_in, send, sign_up, synonym, with_new_server }

with scenarios

const date = "1960-01-01"

test "a record whose name has an author is refused" {
  with_new_server(() => {
    cy = sign_up("cy", :curator)
    for author in ["Linnaeus", "LINNAEUS", "L", "L.", "deGeer", "(Linnaeus, 1758)"] {
      reply = send(cy, identification("ENT 3", "Apis mellifica {author}", date))
      expect reply.status() == 400
      expect reply.contains("leave out the author") and reply.contains("subspecies in lower case")
    }

    expect cy.get("/specimens/ENT%203").status() == 404
    expect send(cy, synonym("Apis indica", "Apis cerana Fabricius", date)).status() == 400
  })
}

test "a malformed name gets the same message in a record as in a citation" {
  with_new_server(() => {
    root = log_in("root")
    for reply in [
      send(root, identification("ENT 3", "Apis", date)),
      cite(root, "name", "Apis", date),
    ] {
      expect reply.text_at("message")
        == "name: must be a genus, a species and perhaps a subspecies, in up to 200 unaccented letters"
    }
  })
}

test "a subspecies may be in a name that's all capitals, and is read in any case" {
  with_new_server(() => {
    cy = sign_up("cy", :curator)
    for i, typed in ["APIS MELLIFERA CARNICA", "apis Mellifera carnica"] {
      expect send(cy, identification("ENT 3", typed, date)).status() == 201
      expect cy.get("/specimens/ENT%203").text_at("identifications.{i}.name")
        == "Apis mellifera carnica"
    }

    go_live()
    expect cite(cy, "name", "Apis mellifera Carnica", date).text_at("then.accepted_name")
      == "Apis mellifera carnica"
    expect cy.get("/names/Apis%20mellifera%20Carnica").text_at("name") == "Apis mellifera carnica"
  })
}

test "a subgenus without its brackets, or cf or sp without its dot, makes another name" {
  with_new_server(() => {
    root = log_in("root")
    for typed in ["Bombus (Pyrobombus) pratorum", "Apis cf. mellifera"] {
      expect send(root, identification("E1", typed, "1900-01-01")).status() == 400
    }

    for typed in ["Bombus Pyrobombus pratorum", "Apis cf mellifera", "Apis sp"] {
      expect send(root, identification("E1", typed, "1900-01-01")).status() == 201
    }

    history = root.get("/specimens/E1")
    expect history.int_at("identifications.size") == 3
    for i, name in ["Bombus pyrobombus pratorum", "Apis cf mellifera", "Apis sp"] {
      expect history.text_at("identifications.{i}.name") == name
    }

    expect root.get("/names/Bombus%20pratorum").status() == 404
    expect root.get("/names/Apis%20mellifera").status() == 404
  })
}

// How a word is typed.
type Case = lower | initial | inner | upper

fn typed(word: Str, case: Case) -> Text {
  match case {
    :lower => word
    :initial => word[..1].upper_ascii() + word[1..]
    :inner => word[..1] + word[1..].upper_ascii()
    :upper => word.upper_ascii()
  }
}

test "every name in every kind of record is saved just if its third word can't be an author" {
  // Each is accepted in this order, with the name in place of the %.
  records = [
    ("/identifications", "name", `"specimen":"B1","name":"%"`),
    ("/holotypes", "name", `"specimen":"B1","name":"%"`),
    ("/synonyms", "name", `"name":"%","synonym_of":"Xus yus"`),
    ("/reversals", "name", `"name":"%"`),
    ("/synonyms", "synonym_of", `"name":"Xus yus","synonym_of":"%"`),
  ]

  (genus, species, third) = (each(Case.all), each(Case.all), each(Case.all))
  words = [typed("aus", genus), typed("bus", species), typed("cus", third)]
  is_subspecies = third == :lower or [genus, species, third].all(case => case == :upper)
  with_new_server(() => {
    root = log_in("root")
    for (path, field, fields) in records {
      body = "\{{fields},\"date\":\"{date}\"}"
      reply = root.post(path, body.replace("%", " {words.join("  ")}"))
      if is_subspecies {
        expect reply.status() == 201
      } else {
        expect reply.status() == 400 and reply.text_at("field") == field
        expect reply.contains("leave out the author")
        expect root.post(path, body.replace("%", "Aus bus cus")).status() == 201
      }
    }

    expect root.get("/names/Aus%20bus%20cus").int_at("rulings.size") == 2
  })
}
