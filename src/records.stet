// The routes that add a record to the catalog.
import json { Json }
import time { Date }
import server/http { Created, Request, Response }
import server/saved_state { Tx }
import server/verbs { Verbs }
import ./catalog { Note, Stamp }
import ./labels { Name, SpecimenId }
import ./refusals { refused }
import ./roles { Assistant, Curator }
import ./state { database }

pub fn add_routes(edit router: http.Router<Text>) {
  router.write("POST /identifications", identify)
  router.write("POST /synonyms", declare_synonym)
  router.write("POST /reversals", reverse_synonym)
  router.write("POST /holotypes", record_holotype)
}

data NewIdentification is Json { specimen: SpecimenId, name: Name, note: Note = "" }

fn identify(by: Assistant, request: Request, new: NewIdentification) -> Response {
  database.write(request, by.caller, (state, tx) => {
    stamp = stamp_for(tx, new.note)
    state.catalog.identify(new.specimen, new.name, stamp) catch e { fail refused(e) }
    recorded(stamp)
  })
}

data NewSynonym is Json { name: Name, synonym_of: Name, note: Note = "" }

fn declare_synonym(by: Curator, request: Request, new: NewSynonym) -> Response {
  database.write(request, by.caller, (state, tx) => {
    stamp = stamp_for(tx, new.note)
    state.catalog.declare_synonym(new.name, new.synonym_of, stamp) catch e { fail refused(e) }
    recorded(stamp)
  })
}

data NewReversal is Json { name: Name, note: Note = "" }

fn reverse_synonym(by: Curator, request: Request, new: NewReversal) -> Response {
  database.write(request, by.caller, (state, tx) => {
    stamp = stamp_for(tx, new.note)
    state.catalog.reverse_synonym(new.name, stamp) catch e { fail refused(e) }
    recorded(stamp)
  })
}

data NewHolotype is Json { name: Name, specimen: SpecimenId, note: Note = "" }

fn record_holotype(by: Curator, request: Request, new: NewHolotype) -> Response {
  database.write(request, by.caller, (state, tx) => {
    stamp = stamp_for(tx, new.note)
    state.catalog.record_holotype(new.name, new.specimen, stamp) catch e { fail refused(e) }
    recorded(stamp)
  })
}

fn stamp_for(tx: Tx, note: Note) -> Stamp {
  member = tx.members.get(tx.user_id) else panic("no route removes a member")
  Stamp { date: time.date(tx.now), recorded_by: member.name, note }
}

// The day on which the record takes effect.
data Recorded is Json { date: Date }

fn recorded(stamp: Stamp) -> Response { Created(Recorded { date: stamp.date }).respond() }
